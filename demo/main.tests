import system { FakeLog, FakeStdout }

test "the jobs' numbers differ before the merge, and agree after it" {
  var stdout = FakeStdout.new()
  code = with Console = edit stdout, Log = FakeLog.new() { main() }
  expect code == 0
  expect stdout.out.utf8_lossy().lines() == [
    "Each job has its own numbers:",
    "  let#0 area#5 =#2 width#6 *#3 height#7 in#8 meters#9",
    "  let#0 edge#5 =#2 width#6 +#4 height#7",
    "  print#1 area#5 check#6 the#7 edge#8 too#9",
    "After the merge they agree, and the comments are gone:",
    "  let#0 area#5 =#2 width#8 *#3 height#7",
    "  let#0 edge#6 =#2 width#8 +#4 height#7",
    "  print#1 area#5",
  ]
}
