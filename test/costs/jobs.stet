// A job mustn't cost more because its base is large or has a long history.
import interner { Base }
import ./bases { base_after_merges, base_of_size }
import ./timing { best_time, compare }

const job_count = 20_000

// Takes each job from its start to its translation, with a base word, a new one and a temporary.
fn run_jobs(base: Base) {
  var layers = List.filled_by(job_count, _ => base.new_layer())
  symbols = List.filled_by(job_count, job => {
    edit layer = layers[job]
    [layer.intern("{base.size() / 2}"), layer.intern("new"), layer.intern_temporary("scratch")]
  })

  merged = base.merge(layers)
  for job, translation in merged.translations {
    for symbol in symbols[job] {
      word = layers[job].word(symbol)
      translated = translation.translate(symbol)
      if translated != merged.base.find(word) { panic("a symbol was translated wrongly") }
    }
  }
}

fn retry_job(base: Base) {
  var layer = base.new_layer()
  _ = layer.intern("new")
  for _ in 0..job_count { layer = base.load_layer(layer.save()) }
}

fn expect_usual_cost(base_has: Str, base: Base) {
  small = base_of_size(1)
  compare("jobs on {base_has}", best_time(() => run_jobs(base)), best_time(() => run_jobs(small)))
  compare(
    "retries on {base_has}",
    best_time(() => retry_job(base)),
    best_time(() => retry_job(small)),
  )
}

pub fn check() {
  expect_usual_cost("many words", base_of_size(200_000))
  expect_usual_cost("many merges", base_after_merges(20_000))
}
