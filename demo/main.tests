import system { FakeLog, FakeStdout }
import track { Piece }

test "the demo builds, is blocked, and finds its first road complete" {
  var stdout = FakeStdout.new()
  code = with Console = edit stdout, Log = FakeLog.new() { main() }
  expect code == 0

  printed = stdout.out.utf8_lossy()
  expect printed.lines().filter(line => line.starts_with("Laid") or line.starts_with("Not")) == [
    "Laid 13 pieces for 190.",
    "Laid 8 pieces for 83.",
    "Not built: something prevents building this run.",
    "Laid 9 pieces for 25.",
    "Laid 0 pieces for 0.",
  ]

  expect printed.contains(".D──┼─╞~~╡──┐...")
}

test "an unknown mark is refused, even if the catalog has pieces that aren't the sample's" {
  sink = Piece { name: "sink", network: "belt", price: 1, north: :inlet }
  expect sample.board_from("?", [sink]) fails sample.UnknownMark { mark: '?' }
}
