import system { FakeLog, FakeStdout }

test "an orange ink brings pumpkin into reach, and the ship is wrapped and hits a wall" {
  var stdout = FakeStdout.new()
  code = with Console = edit stdout, Log = FakeLog.new() { main() }
  expect code == 0
  expect stdout.out.utf8_lossy() == """
    The gamut is a solid with 6 faces: cyan, black, magenta, paper, yellow.
    Pumpkin is outside it.
    It comes into reach 11641/58502 of the way to gray.
    That takes 4 whole steps of (-6, 1, 7).
    With an orange ink, pumpkin is inside it.
    The reddest swatch is orange.

    The ship's 23 pixels have 5 corners:
    ..###..........   ..ooo..........
    ...####........   ..o+++++o......
    ....#########..   ..o+++++++++o..
    ...####........   ..o+++++o......
    ..###..........   ..ooo..........

    At x = 7, the ship is clear of the wall.
    At x = 8, the ship touches the wall.
    At x = 9, the ship overlaps the wall.
    At full speed, it's in the wall from time 2/25 to 9/50.
    It bounces off along (-1, 0).
    At 3 pixels a tick, it hits on tick 3.
    At 100 pixels a tick, it hits on tick 1.

    """
}
