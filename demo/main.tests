import system { FakeLog, FakeStdout }

test "the demo decides both messages without the slowest test" {
  var stdout = FakeStdout.new()
  code = with Console = edit stdout, Log = FakeLog.new() { main() }
  expect code == 0
  expect stdout.out.utf8_lossy().lines().last_items(3) == [
    "expected 61.5 ms, worst 163.5 ms",
    `"Lunch at one?" is fine: ran shouts, has link, new sender`,
    `"Claim your prize" is spam: ran shouts, has link, link is listed`,
  ]
}
