import system { FakeLog, FakeStdout }

test "an orange ink brings pumpkin into reach, and the ship is wrapped tightly" {
  var stdout = FakeStdout.new()
  code = with Console = edit stdout, Log = FakeLog.new() { main() }
  expect code == 0
  expect stdout.out.utf8_lossy() == """
    The gamut is a solid with 6 faces: cyan, black, magenta, paper, yellow.
    Pumpkin is outside it.
    With an orange ink, pumpkin is inside it.
    The reddest swatch is orange.

    The ship's 23 pixels have 5 corners:
    ..###..........   ..ooo..........
    ...####........   ..o+++++o......
    ....#########..   ..o+++++++++o..
    ...####........   ..o+++++o......
    ..###..........   ..ooo..........

    """
}
