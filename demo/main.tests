import system { FakeLog, FakeStdout }

test "the picture shows just two links as too short" {
  var stdout = FakeStdout.new()
  code = with Console = edit stdout, Log = FakeLog.new() { main() }
  picture = stdout.out.utf8_lossy()
  expect code == 0 and picture.starts_with("<svg") and picture.ends_with("</svg>\n")
  expect picture.count("#e5484d") == 2
}
