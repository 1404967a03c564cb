// Words that were chosen by reading a saved base mustn't cost more than any others.
import bytes { Bytes }
import interner { Base, Layer, Table }
import siphash
import ./timing { best_time, compare }

// A saved base, as someone who only wants its stamp key would read it.
data SavedKey is Bytes { key: [u8; 16], rest: bytes.Unknown }

// If words were found by their hash with the stamp key, these would all crowd into 8,192 slots.
fn chosen_words(saved: [u8], count: Int) -> List<Text> {
  body = bytes.try_decode<SavedKey>(saved[5..saved.size - 8]) else panic("a saved base has a key")
  var words = List<Text>(), n = 0
  while words.size < count {
    word = "w{n}"
    if siphash.siphash13(body.key, 0, word) % (1 << 19) < 8192 { words.push(word) }
    n += 1
  }

  words
}

fn layer_with(base: Base, words: [Text]) -> Layer {
  var layer = base.new_layer()
  for at, word in words {
    if layer.intern(word).number != base.size() + at { panic("a word got the wrong number") }
  }

  layer
}

// A loaded copy is the yardstick, since it finds words with a hash key that it drew itself.
fn expect_usual_cost_on(base: Base, chosen: [Text]) {
  ordinary = List.filled_by(chosen.size, n => "w{n}")
  compare(
    "interning chosen words",
    best_time(() => { _ = layer_with(base, chosen) }),
    best_time(() => { _ = layer_with(base, ordinary) }),
  )

  loaded = Base.load(base.save())
  saved = layer_with(loaded, chosen).save()
  compare(
    "loading chosen words",
    best_time(() => { _ = base.load_layer(saved) }),
    best_time(() => { _ = loaded.load_layer(saved) }),
  )

  ours = [base.load_layer(saved)]
  theirs = [loaded.load_layer(saved)]
  compare(
    "merging chosen words",
    best_time(() => { _ = base.merge(ours) }),
    best_time(() => { _ = loaded.merge(theirs) }),
  )

  merged = base.merge(ours).base
  if merged.size() != base.size() + chosen.size { panic("a merge lost a word") }
  if merged.save() != loaded.merge(theirs).base.save() { panic("the two merges differ") }
}

pub fn check() {
  var names = Table.new()
  for word in ["let", "if"] { _ = names.intern(word) }
  base = names.freeze()
  merged = base.merge([layer_with(base, ["width"])]).base

  // If the words do collide, the first count says so in seconds, and the second would take minutes.
  for count in [19_000, 190_000] {
    chosen = chosen_words(base.save(), count)
    expect_usual_cost_on(base, chosen)
    expect_usual_cost_on(merged, chosen)
  }
}
