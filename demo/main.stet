// Splits three source files into tokens, side by side, and then merges their words. The keywords
// are in a base that the jobs share, and the words of comments are temporary.
import interner { Layer, Symbol, Table }
import parallel

const keywords: List<Text> = ["let", "print", "=", "*", "+"]

const sources: List<Text> = [
  "let area = width * height # in meters",
  "let edge = width + height",
  "print area # check the edge too",
]

fn tokenize(edit layer: Layer, source: Str) -> List<Symbol> {
  (code, comment) = source.cut('#')
  var tokens = code.words().map(word => layer.intern(word))
  if comment is some(remark) {
    for word in remark.words() { tokens.push(layer.intern_temporary(word)) }
  }

  tokens
}

fn main() {
  var names = Table.new()
  for keyword in keywords { _ = names.intern(keyword) }
  base = names.freeze()

  // Each job edits only its own layer, so none of them takes a lock.
  var layers = sources.map(_ => base.new_layer()), tokens = sources.map(_ => List<Symbol>())
  parallel.each_index(sources.size, job => {
    tokens[job] = tokenize(edit layers[job], sources[job])
  })

  Console.print("Each job has its own numbers:")
  for job, layer in layers {
    Console.print("  " + tokens[job].map(token => "{layer.text(token)}{token}").join(" "))
  }

  merged = base.merge(layers)
  Console.print("After the merge they agree, and the comments are gone:")
  for job, translation in merged.translations {
    kept = tokens[job].filter_map(token => translation.translate(token))
    Console.print("  " + kept.map(token => "{merged.base.text(token)}{token}").join(" "))
  }
}
