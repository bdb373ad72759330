import system { FakeLog, FakeStdout }

test "the battery takes a spare slot, and the shock sensor is turned away" {
  var stdout = FakeStdout.new()
  code = with Console = edit stdout, Log = FakeLog.new() { main() }
  printed = stdout.out.utf8_lossy()
  expect code == 0
  expect printed.contains("spare     .....#..#..#  3 of 12\n")
  expect printed.contains("battery   ........#...............  every 24, allowed 30\n")
  expect printed.ends_with(
    "shock can't join: no spare turn in this cycle's series is frequent enough; if the spare slots are scattered, moving members may make room\n"
  )
}
