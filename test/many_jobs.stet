// Runs jobs on real threads, which other tests don't get, with enough words for many chunks.
import interner { Base, Layer, Symbol, Table }
import parallel
import ./support/rules { ensure }

const job_count = 8
const words_per_job = 100_000

// Each job shares half of its words with the next, and the first shares half with the base.
const overlap = words_per_job / 2
const word_count = (job_count + 1) * overlap

fn word_for(n: Int) -> Text {
  if n % 70_001 == 0 { "{n}".repeat(200_000) } else { "word {n}" }
}

fn is_temporary(n: Int) -> Bool { n >= overlap and n % 5 == 0 }

fn run_job(edit layer: Layer, job: Int) -> List<Symbol> {
  List.filled_by(words_per_job, i => {
    n = job * overlap + i
    if is_temporary(n) { layer.intern_temporary(word_for(n)) } else { layer.intern(word_for(n)) }
  })
}

fn main() {
  var names = Table.new()
  for n in 0..overlap { _ = names.intern(word_for(n)) }
  base = names.freeze()

  var layers = List.filled_by(job_count, _ => base.new_layer())
  var symbols = List.filled(job_count, List<Symbol>())
  parallel.each_index(job_count, job => { symbols[job] = run_job(edit layers[job], job) })

  merged = base.merge(layers)
  for job, translation in merged.translations {
    for i, symbol in symbols[job] {
      n = job * overlap + i
      translated = translation.translate(symbol)
      number = translation.translate_number(symbol.number)
      ensure(number == translated?.number, "a bare number translates as its symbol does")
      match translated {
        some(kept) => ensure(merged.base.text(kept) == word_for(n), "a translation keeps the word")
        none => ensure(is_temporary(n), "no kept word is lost")
      }
    }
  }

  layers.reverse()
  reversed = base.merge(layers).base
  for n in 0..word_count {
    found = merged.base.find(word_for(n))
    ensure((found is none) == is_temporary(n), "just the temporary words are left out")
    ensure(found == reversed.find(word_for(n)), "the order of the layers makes no difference")
    if n < overlap {
      ensure(found == base.symbol_at(n), "base symbols keep their numbers")
    }
  }
}
