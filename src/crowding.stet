// Rows end past their own shape's edge. This judges whether they would spoil a shape beside them
// that's left to the cloth, and not just take a border from it.

import ./coverage
import ./design { Fabric, Shape }
import ./machine { Machine }
import ./mask { Mask }
import ./patch { Patch }

// The next three measures are the owner's. README.md and NOTES.md state them.

// Cloth that's any nearer to a thread is too little to be seen, as it is between the ends of rows.
fn clear_margin(machine: Machine) -> Size { machine.thread_width / 4 }

// This much of a tip may close, which lets a corner be about as sharp as a five-pointed star's.
fn tip_length(fabric: Fabric, machine: Machine) -> Size { 4 * (fabric.pull + machine.thread_width) }

// Any smaller patch of clear cloth is a speck, such as the ends of rows pinch off at a tip.
fn speck_area(machine: Machine) -> Size { machine.thread_width * machine.thread_width / 2 }

// `neighbors` has indexes into `patches`, and `threads` has the masks that were made for those so
// far.
pub fn is_spoiled_by(
  shape: Shape,
  neighbors: [Size],
  patches: [List<Patch>],
  fabric: Fabric,
  machine: Machine,
  edit threads: Map<Size, Mask>,
) -> Bool {
  claim if result { not neighbors.is_empty() }

  if neighbors.is_empty() { return false }
  places = Mask.around(shape)
  var clear = copy places
  for i in neighbors {
    edit thread = threads.get_or_insert_by(i, () => {
      coverage.around_rows_and_turns(patches[i], clear_margin(machine))
    })

    clear.remove(thread)
  }

  tip = tip_length(fabric, machine)
  if is_closed_over(places, clear, tip) { return true }
  (specks, body) = clear.split_off_specks(speck_area(machine))
  places.is_broken_in(body) or has_trail_of_specks(specks, body, tip)
}

// Says whether thread would take a fine line, or a longer tip than it may.
fn is_closed_over(places: Mask, clear: Mask, tip: Size) -> Bool {
  not places.beyond(clear, tip).is_empty()
}

// Specks that go on for longer than a tip are what's left of a line.
fn has_trail_of_specks(specks: Mask, body: Mask, tip: Size) -> Bool {
  not specks.beyond(body, tip).is_empty()
}
