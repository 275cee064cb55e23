import system { FakeLog, FakeStdout }

test "the demo resumes a shelf, lands beside the deleted film, and follows its edges" {
  var stdout = FakeStdout.new()
  code = with Console = edit stdout, Log = FakeLog.new() { main() }
  expect code == 0
  expect stdout.out.utf8_lossy().lines() == [
    "start           link(films)",
    "right           tile(films, 1)",
    "right           tile(films, 2)",
    "down            tile(series, 2)",
    "right           tile(series, 3)",
    "up              tile(films, 2)",
    "open a dialog   keep",
    "tab             delete",
    "delete the film tile(films, 3)",
    "right           tile(films, 1)",
    "left            link(films)",
    "down            link(series)",
    "down            link(series)",
    "right           tile(films, 1)",
  ]
}
