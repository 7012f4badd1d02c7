import system { FakeLog, FakeStdout }

test "the picture shows just two links as too short" {
  var stdout = FakeStdout.new()
  code = with Console = edit stdout, Log = FakeLog.new() { main() }
  picture = stdout.out.utf8_lossy()
  expect code == 0 and picture.starts_with("<svg") and picture.ends_with("</svg>\n")
  expect picture.count("#e5484d") == 2
}

test "the picture shows three merged junctions, and one of them has a hole" {
  picture = crowded_junctions().draw_merged().text()
  expect picture.count("#f0a04b") == 3 and picture.count(" Z M ") == 1
}
