import system { FakeLog, FakeStdout }

test "only bookings that don't clash are made" {
  var stdout = FakeStdout.new()
  code = with Console = edit stdout, Log = FakeLog.new() { main() }
  expect code == 0
  expect stdout.out.utf8_lossy().lines() == [
    "Cleaning is booked",
    "Choir is booked",
    "Chess is booked",
    "Yoga clashes with Choir and Chess",
    "Choir is canceled",
    "Yoga is booked",
    "Drama is refused: the range ends before it starts",
    "At 10:00 the room has Yoga",
    "At 23:00 the room has Cleaning",
  ]
}
