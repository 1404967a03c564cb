// Compares one timing with another, which keeps the machine's speed out of the result.

// The timings should be about equal, and this leaves room for a busy machine.
const allowed_ratio = 5

data TooSlow { work: Text, took: Duration, usual: Duration }

// Returns the best of several runs, since other programs can only slow one down.
pub fn best_time<E>(work: fn() fails E) -> Duration fails E {
  times = List.filled_by(7, _ => {
    start = Clock.monotonic()
    work()
    Clock.monotonic() - start
  })

  times.sorted()[0]
}

pub fn compare(work: Str, took: Duration, usual: Duration) {
  if took > usual * allowed_ratio { fail TooSlow { work, took, usual } }
}
