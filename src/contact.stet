// Sweeps two shapes side by side, to tell those that overlap from those that only meet.

part of scan

// Says whether two shapes share any area in a box. Those that only meet don't. `scanners_in`
// returns a new scanner for each.
pub fn share_area(x: Span, y: Span, scanners_in: fn(Frame) -> (Scanner, Scanner)) -> Bool {
  match contact_of(scanners_in(Frame(0)), y) {
    :apart => false
    :overlap => true
    // Seen from the side, a nearly level edge is steep, and leaves no doubt.
    :unsure => contact_of(scanners_in(Frame(90)), spans.between(-x.start, -x.end)) is :overlap
  }
}

type Contact = apart | unsure | overlap

fn contact_of(take scanners: (Scanner, Scanner), across: Span) -> Contact {
  var one = take scanners.0, other = take scanners.1
  var bottom = F64(across.start) + noise, found = Contact.apart
  while bottom < F64(across.end) {
    one.advance_to(bottom)
    other.advance_to(bottom)
    top = other.next_change(bottom, one.next_change(bottom, F64(across.end)))
    middle = (bottom + top) / 2.0
    (these, those) = (one.trapezoids(middle), other.trapezoids(middle))

    // Both lists run from left to right. If neither of a pair keeps to its side, they overlap.
    var i = 0, j = 0
    while i < these.size and j < those.size {
      on_left = these[i].1.contact_with(those[j].0, bottom, top)
      on_right = those[j].1.contact_with(these[i].0, bottom, top)
      if on_left is :overlap and on_right is :overlap { return :overlap }
      if on_left is not :apart and on_right is not :apart { found = :unsure }
      if on_left is :apart or on_right is :overlap { i += 1 } else { j += 1 }
    }

    bottom = top + noise
  }

  found
}

// The least width that a machine's thread may have, in micrometers.
const finest_thread = 100.0

// Says how an edge that should be on the left lies with another. A corner that's drawn on a slanted
// edge is rounded to one side of it, which isn't a crossing. If the edge is nearly level, the room
// for that is more than the finest thread's width, and a hairline could fit in it.
fn Edge.contact_with(self, other: Edge, bottom: F64, top: F64) -> Contact {
  slant = max(@slope.abs(), other.slope.abs())
  room = if slant == 0.0 { noise } else { 1.0 + slant }
  past = max(@u_at(bottom) - other.u_at(bottom), @u_at(top) - other.u_at(top))
  if past > room { :overlap } else if past > finest_thread { :unsure } else { :apart }
}
