import system { FakeLog, FakeStdout }

test "each gesture finds its handle" {
  var stdout = FakeStdout.new()
  code = with Console = edit stdout, Log = FakeLog.new() { main() }
  expect code == 0
  picture = stdout.out.utf8_lossy()
  for readout in ["x 1.5, y 0, z 0", "75°", "480°", "x 1.9×, y 1×, z 1×", "x -1, y 0, z 0"] {
    expect picture.contains(">{readout}<")
  }

  // The crate, the door and the chairs are turned by the same gesture.
  expect picture.count(">75°<") == 3

  // The wall goes three steps, as the crate does, but with the grid it stops at x = 1.
  expect picture.count(">x 1.5, y 0, z 0<") == 2 and picture.count(">x 1.25, y 0, z 0<") == 1
}
