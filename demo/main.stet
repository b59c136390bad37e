// A program that uses the package. It books a room by the hour, and turns down bookings that clash.
import intervaltree { Handle, IntervalTree, Range }

type Hour = Int
type Bookings = IntervalTree<Hour, Text>

// Naming the ordering once makes it easy to pass the same one to every call.
fn earlier(a: Hour, b: Hour) -> Bool { a < b }

// Returns the handle that cancels the booking, or none if the room is taken.
fn book(edit bookings: Bookings, name: Str, hours: Range<Hour>) -> Handle<Hour>? {
  clashes = bookings.overlapping(hours, earlier).map(booking => booking.value)
  if not clashes.is_empty() {
    Console.print("{name} clashes with {clashes.join(" and ")}")
    return none
  }

  handle = bookings.insert(hours, name, earlier)
  Console.print("{name} is booked")
  handle
}

fn main() {
  var bookings = Bookings.new()
  _ = book(edit bookings, "Cleaning", Range { lower: :closed(18), upper: :unbounded })
  choir = book(edit bookings, "Choir", Range.half_open(9, 11))

  // A half-open range leaves out its upper end, so Chess can start as Choir finishes.
  _ = book(edit bookings, "Chess", Range.half_open(11, 13))
  _ = book(edit bookings, "Yoga", Range.half_open(10, 12))

  if choir is some(handle) and bookings.remove(handle, earlier) is some(name) {
    Console.print("{name} is canceled")
  }

  _ = book(edit bookings, "Yoga", Range.half_open(10, 11))
  _ = book(edit bookings, "Drama", Range.half_open(16, 14)) catch e {
    Console.print("Drama is refused: {e}")
  }

  for hour in [10, 23] {
    for booking in bookings.covering(hour, earlier) {
      Console.print("At {hour}:00 the room has {booking.value}")
    }
  }
}
