import system { FakeLog, FakeStdout }

test "the buffers get most of the pages by day, and the sorts by night" {
  var stdout = FakeStdout.new()
  code = with Console = edit stdout, Log = FakeLog.new() { main() }
  lines = stdout.out.utf8_lossy().lines().map(line => "{line}")
  expect code == 0 and lines.size == 25
  expect lines[8] == "   day 8     734      80     186   912ms  30 sorts -> buffers"
  expect lines[15] == "night 15     620     330      50  2059ms  80 buffers -> sorts"
  expect lines[24] == "night 24     364     586      50  1015ms  12 buffers -> sorts"
}
