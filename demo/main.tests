import system { FakeLog, FakeStdout }

test "the scooter that's ridden away isn't found until it's parked again" {
  var stdout = FakeStdout.new()
  with Console = edit stdout, Log = FakeLog.new() { main() }
  expect stdout.out.utf8_lossy().lines().filter(line => line.starts_with("The nearest")) == [
    "The nearest scooter is #4576, 105 m away.",
    "The nearest scooter is #2246, 147 m away.",
    "The nearest scooter is #4576, 5 m away.",
  ]
}
