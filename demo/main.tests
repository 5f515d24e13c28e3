import system { FakeLog, FakeStdout }

test "the demo builds, is blocked, and finds its first road complete" {
  var stdout = FakeStdout.new()
  code = with Console = edit stdout, Log = FakeLog.new() { main() }
  expect code == 0

  printed = stdout.out.utf8_lossy()
  expect printed.lines().filter(line => line.starts_with("Laid") or line.starts_with("Not")) == [
    "Laid 13 pieces for 190.",
    "Laid 8 pieces for 83.",
    "Not built: something prevents building this run.",
    "Laid 9 pieces for 25.",
    "Laid 0 pieces for 0.",
  ]

  expect printed.contains(".D──┼─╞~~╡──┐...")
}
