import system { FakeLog, FakeStdout }

test "the river has a mouth, two channels around its island, and two sources" {
  var stdout = FakeStdout.new()
  code = with Console = edit stdout, Log = FakeLog.new() { main() }
  expect code == 0
  expect stdout.out.utf8_lossy().lines().last_items(6) == [
    "end (69, 1) to junction (50, 10): 22.7 long, 1.9 wide",
    "end (0, 10) to junction (17, 10): 17.8 long, 6.5 wide",
    "junction (17, 10) to junction (39, 10): 27.0 long, 4.4 wide",
    "junction (17, 10) to junction (39, 10): 27.6 long, 3.5 wide",
    "junction (39, 10) to junction (50, 10): 11.8 long, 5.5 wide",
    "junction (50, 10) to end (67, 18): 20.3 long, 2.4 wide",
  ]
}
