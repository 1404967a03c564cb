// A job mustn't cost more because its base has a long history. Time is simulated in other tests, so
// this is a script. It compares two timings, which keeps the machine's speed out of the verdict.
import interner { Base, Table }

const job_count = 20_000
const merge_count = 10_000

// The timings should be about equal, and this leaves room for a busy machine.
const allowed_ratio = 5

data TooSlow { took: Duration, usual: Duration }

fn base_after_many_merges() -> Base {
  var base = Table.new().freeze()
  for n in 0..merge_count {
    var layer = base.new_layer()
    _ = layer.intern("{n}")
    base = base.merge([layer]).base
  }

  base
}

// Returns the best of several runs, since other programs can only slow one down.
fn time_jobs(base: Base) -> Duration {
  layers = List.filled_by(job_count, _ => base.new_layer())
  times = List.filled_by(7, _ => {
    start = Clock.monotonic()
    _ = base.merge(layers)
    Clock.monotonic() - start
  })

  times.sorted()[0]
}

fn main() {
  usual = time_jobs(Table.new().freeze())
  took = time_jobs(base_after_many_merges())
  if took > usual * allowed_ratio { fail TooSlow { took, usual } }
}
