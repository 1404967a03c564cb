// Saving and loading a base's history must take time in proportion to its length.
import interner { Base }
import ./bases { base_after_merges }
import ./timing { best_time, compare }

pub fn check() {
  small = base_after_merges(200)
  large = base_after_merges(100 * 200)
  usual = best_time(() => {
    for _ in 0..100 { _ = Base.load(small.save()) }
  })

  compare("loading a long history", best_time(() => { _ = Base.load(large.save()) }), usual)
}
