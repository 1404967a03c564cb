// Runs the checks in costs/, which need a script since time is simulated in other tests. Separate
// scripts would run side by side, and disturb each other's timings.
import ./costs/chosen_words
import ./costs/cuts
import ./costs/history
import ./costs/jobs

fn main() {
  jobs.check()
  history.check()
  cuts.check()
  chosen_words.check()
}
