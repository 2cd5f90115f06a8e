import system { FakeLog, FakeStdout }

test "five medals share three gradients and one clip" {
  var stdout = FakeStdout.new()
  code = with Console = edit stdout, Log = FakeLog.new() { main() }
  expect code == 0
  svg = stdout.out.utf8_lossy()
  expect svg.count("<linearGradient") == 3 and svg.count(`fill="url(`) == 5
  expect svg.count("<clipPath") == 1 and svg.count("clip-path=") == 5
}

test "the medals are named, and the plaque has every character" {
  var stdout = FakeStdout.new()
  _ = with Console = edit stdout, Log = FakeLog.new() { main() }
  svg = stdout.out.utf8_lossy()
  expect svg.count("aria-label=") == 11 and svg.count(`aria-label="Silver"`) == 2
  expect Set.of(characters.replace("\n", "").char_list()).size == 167
}
