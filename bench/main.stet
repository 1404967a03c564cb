// Times each operation on a million distinct words, with a Map for comparison.
import interner { Table }
import parallel
import random

const word_count = 1_000_000
const job_count = 4

fn timed<T, E>(label: Str, work: fn() -> T fails E) -> T fails E {
  start = Clock.monotonic()
  answer = work()
  Console.print("{label.pad_end(44)}{(Clock.monotonic() - start).ms()} ms")
  answer
}

fn random_words(seed: u64) -> List<Text> {
  var rng = random.new(seed)
  List.filled_by(word_count, _ => rng.below(1 << 60).to_radix(36))
}

fn main() {
  words = random_words(0)
  var map = Map<Text, Int>(), names = Table.new()
  _ = timed("Map: new words", () => words.map(word => map.get_or_insert(word, map.size)))
  _ = timed("Map: the same words again", () => words.map(word => map.get_or_insert(word, map.size)))
  symbols = timed("Table: new words", () => words.map(word => names.intern(word)))
  _ = timed("Table: the same words again", () => words.map(word => names.intern(word)))
  bytes = timed("Table: reading them back", () => symbols.sum(symbol => names.word(symbol).size))

  base = names.freeze()
  inputs = List.filled_by(job_count, job => random_words(u64(job + 1)))
  var layers = inputs.map(_ => base.new_layer())
  timed("Layers: as many new words in each of {job_count}", () => {
    parallel.each_index(job_count, job => {
      for word in inputs[job] { _ = layers[job].intern(word) }
    })
  })

  merged = timed("Merge: those layers", () => base.merge(layers).base)
  var small = [merged.new_layer()]
  _ = small[0].intern("one more")
  last = timed("Merge: one more word", () => merged.merge(small).base)
  Console.print("{bytes} bytes were read, and the last base has {last.size()} words")
}
