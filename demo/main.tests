import system { FakeLog, FakeStdout }

test "floats shrink the beam, and exact turns don't" {
  var stdout = FakeStdout.new()
  code = with Console = edit stdout, Log = FakeLog.new() { main() }
  expect code == 0
  expect stdout.out.utf8_lossy().lines() == [
    "Squared length at the start: 250000",
    "After 1000 turns with floats: 249999.99999997418",
    "7°, to a millionth of a degree: cos 31332015/31567313, sin 3847088/31567313",
    "After 1000 exact turns: 250000",
    "The chain has 64 bits, and is at 160.0005°",
    "Shortening moved it by under 1e-15 radians: true",
    "The inverse restores the beam: true",
  ]
}
