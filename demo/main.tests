import system { FakeLog, FakeStdout }

test "five medals share three gradients and one clip" {
  var stdout = FakeStdout.new()
  code = with Console = edit stdout, Log = FakeLog.new() { main() }
  expect code == 0
  svg = stdout.out.utf8_lossy()
  expect svg.count("<linearGradient") == 3 and svg.count(`fill="url(`) == 5
  expect svg.count("<clipPath") == 1 and svg.count("clip-path=") == 5
}
