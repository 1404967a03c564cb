// Cuts large layers back again and again on real threads.
import interner { Table }
import parallel
import ./support/rules { ensure }

const job_count = 4
const word_count = 1_000_000

fn main() {
  var names = Table.new()
  for word in ["let", "if"] { _ = names.intern(word) }
  base = names.freeze()

  var layers = List.filled_by(job_count, _ => base.new_layer())
  parallel.each_index(job_count, job => {
    edit layer = layers[job]
    symbols = List.filled_by(word_count, n => layer.intern("{n}"))
    for record in 0..100_000 {
      size = layer.size()
      dropped = ["a", "b", "c"].map(field => layer.intern("{field}{record}"))
      layer.cut_back(size)
      ensure(not dropped.any(symbol => layer.has(symbol)), "dropped symbols are rejected")
    }

    ensure(layer.size() == 1_000_002, "a layer has the size that it was cut to")
    for n, symbol in symbols {
      ensure(layer.find("{n}") == symbol, "the words that stay keep their symbols")
    }
  })

  ensure(base.merge(layers).base.size() == 1_000_002, "no dropped word is merged")
}
