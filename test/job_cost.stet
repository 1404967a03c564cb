// A job mustn't cost more because its base is large or has a long history, nor a cut because its
// layer is or has. Time is simulated in other tests, so this is a script. It compares timings,
// which keeps the machine's speed out of it.
import interner { Base, Layer, Table }

const job_count = 20_000

// The timings should be about equal, and this leaves room for a busy machine.
const allowed_ratio = 5

data TooSlow { work: Text, took: Duration, usual: Duration }

fn base_of_size(word_count: Int) -> Base {
  var names = Table.new()
  for n in 0..word_count { _ = names.intern("{n}") }
  names.freeze()
}

fn base_after_merges(merge_count: Int) -> Base {
  var base = Table.new().freeze()
  for n in 0..merge_count {
    var layer = base.new_layer()
    _ = layer.intern("{n}")
    base = base.merge([layer]).base
  }

  base
}

// Takes each job from its start to its translation, with a base word, a new one and a temporary.
fn run_jobs(base: Base) {
  var layers = List.filled_by(job_count, _ => base.new_layer())
  symbols = List.filled_by(job_count, job => {
    edit layer = layers[job]
    [layer.intern("{base.size() / 2}"), layer.intern("new"), layer.intern_temporary("scratch")]
  })

  merged = base.merge(layers)
  for job, translation in merged.translations {
    for symbol in symbols[job] {
      word = layers[job].word(symbol)
      translated = translation.translate(symbol)
      if translated != merged.base.find(word) { panic("a symbol was translated wrongly") }
    }
  }
}

fn retry_job(base: Base) {
  var layer = base.new_layer()
  _ = layer.intern("new")
  for _ in 0..job_count { layer = base.load_layer(layer.save()) }
}

// Returns the best of several runs, since other programs can only slow one down.
fn best_time<E>(work: fn() fails E) -> Duration fails E {
  times = List.filled_by(7, _ => {
    start = Clock.monotonic()
    work()
    Clock.monotonic() - start
  })

  times.sorted()[0]
}

fn compare(work: Str, took: Duration, usual: Duration) {
  if took > usual * allowed_ratio { fail TooSlow { work, took, usual } }
}

fn expect_usual_cost(base_has: Str, base: Base) {
  small = base_of_size(1)
  compare("jobs on {base_has}", best_time(() => run_jobs(base)), best_time(() => run_jobs(small)))
  compare(
    "retries on {base_has}",
    best_time(() => retry_job(base)),
    best_time(() => retry_job(small)),
  )
}

// `large` has a hundred times as many merges behind it.
fn expect_linear_loading(small: Base, large: Base) {
  usual = best_time(() => {
    for _ in 0..100 { _ = Base.load(small.save()) }
  })

  compare("loading a long history", best_time(() => { _ = Base.load(large.save()) }), usual)
}

// Its words have 8 bytes each, so 8,192 of them fill a chunk.
fn layer_of_size(word_count: Int, cuts_after_each: Bool = false) -> Layer {
  var layer = Table.new().freeze().new_layer()
  for n in 0..word_count {
    _ = layer.intern(n.zero_pad(8))
    if cuts_after_each { drop_record(edit layer) }
  }

  layer
}

fn drop_record(edit layer: Layer) {
  size = layer.size()
  for word in ["first", "second", "third"] { _ = layer.intern(word) }
  layer.cut_back(size)
}

fn time_to_drop_records(take layer: Layer) -> Duration {
  best_time(() => {
    for _ in 0..job_count { drop_record(edit layer) }
  })
}

fn expect_usual_cost_of_cuts() {
  usual = time_to_drop_records(layer_of_size(1))
  compare("cuts after many words", time_to_drop_records(layer_of_size(200_000)), usual)
  much_cut = layer_of_size(200_000, cuts_after_each: true)
  compare("cuts after many cuts", time_to_drop_records(much_cut), usual)
  for size in 8190..=8192 {
    compare("cuts at the end of a chunk", time_to_drop_records(layer_of_size(size)), usual)
  }
}

fn main() {
  expect_usual_cost("many words", base_of_size(200_000))
  much_merged = base_after_merges(20_000)
  expect_usual_cost("many merges", much_merged)
  expect_linear_loading(base_after_merges(200), much_merged)
  expect_usual_cost_of_cuts()
}
