// How many calls the desk can hold on this machine, and how many of those may be normal ones.
import ./desk { Priority }

pub const full_line = 5000

pub type CallsPerAddress = Int where it >= 1

// If customers could take every connection, no agent could sign in to serve them. An eighth is kept
// spare for those who are being greeted or turned away, and because the listener refuses an office
// behind one address once only that's left.
pub fn call_limit(connections: Size, staff: Size) -> Int {
  // The whole staff fits beside a full line, if they need no more than a third of the connections.
  claim if staff <= connections / 3 { result + staff <= connections - connections / 8 }

  // Customers always get a fair part, and a machine with room for everyone gets the full line.
  claim min(connections / 3, 5000) <= result <= 5000
  claim if 7 * connections >= 8 * (5000 + staff) { result == 5000 }

  usable = connections - connections / 8
  min(usable - min(staff, usable / 2), full_line)
}

// A call is refused once the desk has this many, of both priorities. The last fiftieth of its
// places is kept for high priority.
pub table places_open_to(priority: Priority, max_calls: Size) -> Int {
  :high   | _ => max_calls
  :normal | _ => max_calls - max_calls / 50
}
