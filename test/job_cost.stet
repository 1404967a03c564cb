// A job mustn't cost more because its base is large or has a long history, nor a cut because its
// layer is or has. Nor may words that were chosen by reading a saved base. Time is simulated in
// other tests, so this is a script. It compares timings, which keeps the machine's speed out of it.
import bytes { Bytes }
import interner { Base, Layer, Table }
import siphash

const job_count = 20_000

// The timings should be about equal, and this leaves room for a busy machine.
const allowed_ratio = 5

data TooSlow { work: Text, took: Duration, usual: Duration }

fn base_of_size(word_count: Int) -> Base {
  var names = Table.new()
  for n in 0..word_count { _ = names.intern("{n}") }
  names.freeze()
}

fn base_after_merges(merge_count: Int) -> Base {
  var base = Table.new().freeze()
  for n in 0..merge_count {
    var layer = base.new_layer()
    _ = layer.intern("{n}")
    base = base.merge([layer]).base
  }

  base
}

// Takes each job from its start to its translation, with a base word, a new one and a temporary.
fn run_jobs(base: Base) {
  var layers = List.filled_by(job_count, _ => base.new_layer())
  symbols = List.filled_by(job_count, job => {
    edit layer = layers[job]
    [layer.intern("{base.size() / 2}"), layer.intern("new"), layer.intern_temporary("scratch")]
  })

  merged = base.merge(layers)
  for job, translation in merged.translations {
    for symbol in symbols[job] {
      word = layers[job].word(symbol)
      translated = translation.translate(symbol)
      if translated != merged.base.find(word) { panic("a symbol was translated wrongly") }
    }
  }
}

fn retry_job(base: Base) {
  var layer = base.new_layer()
  _ = layer.intern("new")
  for _ in 0..job_count { layer = base.load_layer(layer.save()) }
}

// Returns the best of several runs, since other programs can only slow one down.
fn best_time<E>(work: fn() fails E) -> Duration fails E {
  times = List.filled_by(7, _ => {
    start = Clock.monotonic()
    work()
    Clock.monotonic() - start
  })

  times.sorted()[0]
}

fn compare(work: Str, took: Duration, usual: Duration) {
  if took > usual * allowed_ratio { fail TooSlow { work, took, usual } }
}

fn expect_usual_cost(base_has: Str, base: Base) {
  small = base_of_size(1)
  compare("jobs on {base_has}", best_time(() => run_jobs(base)), best_time(() => run_jobs(small)))
  compare(
    "retries on {base_has}",
    best_time(() => retry_job(base)),
    best_time(() => retry_job(small)),
  )
}

// `large` has a hundred times as many merges behind it.
fn expect_linear_loading(small: Base, large: Base) {
  usual = best_time(() => {
    for _ in 0..100 { _ = Base.load(small.save()) }
  })

  compare("loading a long history", best_time(() => { _ = Base.load(large.save()) }), usual)
}

// Its words have 8 bytes each, so 8,192 of them fill a chunk.
fn layer_of_size(word_count: Int, cuts_after_each: Bool = false) -> Layer {
  var layer = Table.new().freeze().new_layer()
  for n in 0..word_count {
    _ = layer.intern(n.zero_pad(8))
    if cuts_after_each { drop_record(edit layer) }
  }

  layer
}

fn drop_record(edit layer: Layer) {
  size = layer.size()
  for word in ["first", "second", "third"] { _ = layer.intern(word) }
  layer.cut_back(size)
}

fn time_to_drop_records(take layer: Layer) -> Duration {
  best_time(() => {
    for _ in 0..job_count { drop_record(edit layer) }
  })
}

fn expect_usual_cost_of_cuts() {
  usual = time_to_drop_records(layer_of_size(1))
  compare("cuts after many words", time_to_drop_records(layer_of_size(200_000)), usual)
  much_cut = layer_of_size(200_000, cuts_after_each: true)
  compare("cuts after many cuts", time_to_drop_records(much_cut), usual)
  for size in 8190..=8192 {
    compare("cuts at the end of a chunk", time_to_drop_records(layer_of_size(size)), usual)
  }
}

// A saved base, as someone who only wants its stamp key would read it.
data SavedKey is Bytes { key: [u8; 16], rest: bytes.Unknown }

// If words were found by their hash with the stamp key, these would all crowd into 8,192 slots.
fn chosen_words(saved: [u8], count: Int) -> List<Text> {
  body = bytes.try_decode<SavedKey>(saved[5..saved.size - 8]) else panic("a saved base has a key")
  var words = List<Text>(), n = 0
  while words.size < count {
    word = "w{n}"
    if siphash.siphash13(body.key, 0, word) % (1 << 19) < 8192 { words.push(word) }
    n += 1
  }

  words
}

fn layer_with(base: Base, words: [Text]) -> Layer {
  var layer = base.new_layer()
  for at, word in words {
    if layer.intern(word).number != base.size() + at { panic("a word got the wrong number") }
  }

  layer
}

// A loaded copy is the yardstick, since it finds words with a hash key that it drew itself.
fn expect_usual_cost_on(base: Base, chosen: [Text]) {
  ordinary = List.filled_by(chosen.size, n => "w{n}")
  compare(
    "interning chosen words",
    best_time(() => { _ = layer_with(base, chosen) }),
    best_time(() => { _ = layer_with(base, ordinary) }),
  )

  loaded = Base.load(base.save())
  saved = layer_with(loaded, chosen).save()
  compare(
    "loading chosen words",
    best_time(() => { _ = base.load_layer(saved) }),
    best_time(() => { _ = loaded.load_layer(saved) }),
  )

  ours = [base.load_layer(saved)]
  theirs = [loaded.load_layer(saved)]
  compare(
    "merging chosen words",
    best_time(() => { _ = base.merge(ours) }),
    best_time(() => { _ = loaded.merge(theirs) }),
  )

  merged = base.merge(ours).base
  if merged.size() != base.size() + chosen.size { panic("a merge lost a word") }
  if merged.save() != loaded.merge(theirs).base.save() { panic("the two merges differ") }
}

fn expect_usual_cost_of_chosen_words() {
  var names = Table.new()
  for word in ["let", "if"] { _ = names.intern(word) }
  base = names.freeze()
  merged = base.merge([layer_with(base, ["width"])]).base

  // If the words do collide, the first count says so in seconds, and the second would take minutes.
  for count in [19_000, 190_000] {
    chosen = chosen_words(base.save(), count)
    expect_usual_cost_on(base, chosen)
    expect_usual_cost_on(merged, chosen)
  }
}

fn main() {
  expect_usual_cost("many words", base_of_size(200_000))
  much_merged = base_after_merges(20_000)
  expect_usual_cost("many merges", much_merged)
  expect_linear_loading(base_after_merges(200), much_merged)
  expect_usual_cost_of_cuts()
  expect_usual_cost_of_chosen_words()
}
