import system { FakeLog, FakeStdout }

test "the demo explains its system of equations" {
  var stdout = FakeStdout.new()
  code = with Console = edit stdout, Log = FakeLog.new() { main() }
  expect code == 0
  expect stdout.out.utf8_lossy() == """
    5 of 6 equations get an unknown
    Shortage: [t = 3, t * t = 9] mention only [t]
    Shortage: [u, v] appear only in [u + v = x]
    Block 0 needs blocks [], and gets [z] from [z = 2t]
    Block 1 needs blocks [0], and gets [x, y] from [x + y = z, x - y = 1]
    Solving x + y = z for x is optional
    Solving x + y = z for y is optional
    Solving x + y = z for z is unusable
    Solving x - y = 1 for x is optional
    Solving x - y = 1 for y is optional
    Solving z = 2t for z is forced
    Solving z = 2t for t is unusable
    Solving t = 3 for t is optional
    Solving t * t = 9 for t is optional
    Solving u + v = x for u is optional
    Solving u + v = x for v is optional
    Solving u + v = x for x is unusable

    """
}
