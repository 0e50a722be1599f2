// A patch is one connected piece of a shape, as rows of thread and the links between them.

import graph { UnionFind }

import ./design { Fabric, Shape, Spacing, Texture }
import ./frame { Frame, Place }
import ./lines { Line }
import ./machine { Machine, Point, StitchLength, ThreadWidth }
import ./spans { Side, Span }

pub data Row {
  v: Int,
  // The part that's in the shape.
  drawn: Span,
  // The part that's sewn, which is longer by the allowance for pull.
  sewn: Span,
  links: List<Size> = [],
} where sewn.start <= drawn.start and drawn.end <= sewn.end

// The two ends of the stitch that turns from one row to the next.
pub data Turn { on_lower: Int, on_upper: Int }

pub data Link {
  lower: Size,
  upper: Size,
  // Where a thread can cross and be covered by the two rows.
  lane: Span?,
  turn_at_start: Turn,
  turn_at_end: Turn,
}

pub fn Link.other(self, row: Size) -> Size {
  if row == @lower { @upper } else { @lower }
}

// The rows are in order of v and then u, and the links are in order of their lower rows.
pub data Patch {
  color: u32,
  frame: Frame,
  spacing: Int,
  stitch_length: StitchLength,
  texture: Texture,
  rows: List<Row> = [],
  links: List<Link> = [],
}

// A position on one of a patch's rows.
pub data Spot { row: Size, u: Int }

pub fn Patch.place(self, spot: Spot) -> Place { Place { u: spot.u, v: @rows[spot.row].v } }

pub fn Patch.point(self, spot: Spot) -> Point { @frame.point(@place(spot)) }

pub fn patches_of(shape: Shape, fabric: Fabric, machine: Machine) -> List<Patch> {
  frame = Frame(shape.angle)
  laid = lines.lay(shape, frame, machine)
  is_dense = shape.spacing <= machine.thread_width
  var rows = List<Row>(), gates = List<Gate>()
  for i, line in laid {
    if laid.get(i + 1) is some(next) {
      gates.append(gates_between(line, next, rows.size, is_dense))
    }

    for span in line.spans { rows.push(Row { v: line.v, drawn: span, sewn: span }) }
  }

  widen(edit rows, rooms_for(laid, shape.spacing, frame, machine), gates, fabric, machine)
  empty = Patch {
    color: shape.color,
    frame,
    spacing: shape.spacing,
    stitch_length: min(shape.stitch_length, machine.max_stitch),
    texture: shape.texture,
  }

  separate(empty, rows, gates.map(gate => link_through(gate, rows, machine.thread_width)))
}

// What's known of a link before its rows have been widened. The door is where the shape runs from
// one row to the other.
type Gate { lower: Size, upper: Size, door: Span, seam: List<Span> }

// `first` is the number of the first row on the lower line.
fn gates_between(lower: Line, upper: Line, first: Size, is_dense: Bool) -> List<Gate> {
  var gates = List<Gate>()
  for i, span in lower.spans {
    for j in upper.spans.partition_point(each => each.end < span.start)..upper.spans.size {
      shared = span.overlap(upper.spans[j]) else break

      // Rows that touch hide whatever is between them. Others might have a hole there.
      door = if is_dense { shared } else { widest_way(lower, shared) else continue }
      seam = spans.within(lower.seam, span.joined(upper.spans[j]))
      gates.push(Gate { lower: first + i, upper: first + lower.spans.size + j, door, seam })
    }
  }

  gates
}

// A thin, slanted stroke has no solid way from one line to the next, so it's crossed at its seam.
fn widest_way(line: Line, window: Span) -> Span? {
  spans.within(line.solid, window).max_by(span => span.length())
    else spans.within(line.seam, window).max_by(span => span.length())
}

// Adds the allowance for pull. Narrow places get a thread's width too, since a shorter stitch would
// fall into its own needle hole.
fn widen(edit rows: [Row], rooms: [Span], gates: [Gate], fabric: Fabric, machine: Machine) {
  neck_width = machine.thread_width.round_up(2)
  var wanted = rows.map(row => row.drawn.outset(fabric.pull).grown_to(neck_width))
  for gate in gates {
    // The neck is moved along if there's only room for it on one side of the door.
    middles = rooms[gate.lower].overlap(rooms[gate.upper])?.inset(neck_width / 2) else continue
    middle = middles.nearest(gate.door.middle())
    neck = spans.between(middle, middle).outset(neck_width / 2)
    for row in [gate.lower, gate.upper] { wanted[row] = wanted[row].joined(neck) }
  }

  for i in 0..rows.size {
    rows[i].sewn = wanted[i].overlap(rooms[i]) else panic("both hold the drawn row")
  }
}

// Returns the most that each row can be widened to, given the hoop and the gaps beside it.
fn rooms_for(laid: [Line], spacing: Spacing, frame: Frame, machine: Machine) -> List<Span> {
  opening = lines.min_opening(machine)

  // Where this many lines lie over every point, cloth is bare only if they all have a gap. In a
  // slanted slit, those gaps are staggered, so the part that they share needs room of its own.
  depth = machine.thread_width / spacing
  stacks = List.filled_by(if depth > 1 { laid.size } else { 0 }, first => {
    spans.union(laid[first..].first_items(depth).flat_map(line => line.spans))
  })

  var rooms = List<Span>()
  for i, line in laid {
    if line.spans.is_empty() { continue }
    reach = frame.reach(line.v, machine) else panic("rows are laid in the hoop")
    for index, span in line.spans {
      var room = room_among(line.spans, index, opening, reach)
      for stack in stacks.first_items(i + 1).last_items(depth) {
        room = room_among(stack, stack.partition_point(each => each.end < span.end), opening, room)
      }

      rooms.push(room)
    }
  }

  rooms
}

// Narrows `limit` to what one of the spans can take from the gaps on each side of it.
fn room_among(all: [Span], index: Size, opening: Size, limit: Span) -> Span {
  span = all[index]
  var room = limit
  if all.get(index - 1) is some(before) {
    room.start = max(room.start, span.start - share_of_gap(span.start - before.end, opening))
  }

  if all.get(index + 1) is some(after) {
    room.end = min(room.end, span.end + share_of_gap(after.start - span.end, opening))
  }

  room
}

// Returns the distance to the next row on the same line, if there is one.
fn gap_beside(rows: [Row], index: Size, side: Side) -> Size? {
  left = if side is :start { index - 1 } else { index }
  (before, after) = (try rows.get(left), try rows.get(left + 1))
  if before.v == after.v { after.sewn.start - before.sewn.end } else { none }
}

// Returns how far the row on each side of a gap may be widened into it.
fn share_of_gap(gap: Size, opening: Size) -> Size {
  // With both sides widened, the gap keeps half of its width, and enough to be seen.
  claim 2 * (gap - 2 * result) >= gap
  claim gap - 2 * result >= min(gap, opening)

  // A row gets all that it can have.
  claim gap - 2 * (result + 1) < opening or 2 * (gap - 2 * (result + 1)) < gap

  min(gap / 4, max(gap - opening, 0) / 2)
}

fn link_through(gate: Gate, rows: [Row], thread_width: ThreadWidth) -> Link {
  Link {
    lower: gate.lower,
    upper: gate.upper,
    lane: lane_between(rows[gate.lower], rows[gate.upper], thread_width),
    turn_at_start: turn_at(:start, gate, rows, thread_width),
    turn_at_end: turn_at(:end, gate, rows, thread_width),
  }
}

fn lane_between(lower: Row, upper: Row, thread_width: ThreadWidth) -> Span? {
  // The two rows leave no cloth between them, and each reaches past the whole of a crossing thread.
  claim if result is some(lane) {
    upper.v - lower.v <= thread_width and every row in [lower, upper] {
      2 * (lane.start - row.sewn.start) >= thread_width
        and 2 * (row.sewn.end - lane.end) >= thread_width
    }
  }

  if upper.v - lower.v > thread_width { return none }

  // Pull takes the allowance back, so that's only relied on where the shape itself is too narrow.
  radius = thread_width.ceil_div(2)
  drawn = try lower.drawn.overlap(upper.drawn)
  drawn.inset(radius) else (try lower.sewn.overlap(upper.sewn)).inset(radius)
}

// A turn joins the ends of the two rows if it can, and otherwise goes straight across.
fn turn_at(side: Side, gate: Gate, rows: [Row], thread_width: Int) -> Turn {
  (lower, upper) = (rows[gate.lower], rows[gate.upper])
  drawn = lower.drawn.overlap(upper.drawn) else panic("linked rows overlap")
  if (drawn.at(side) - gate.door.at(side)).abs() > thread_width {
    // There's a hole between the rows, so the turn is made before it, and clear of it.
    u = gate.door.core(thread_width).at(side)
    return Turn { on_lower: u, on_upper: u }
  }

  if can_join_ends(side, gate, rows, thread_width) and not passes_a_row(side, gate, rows) {
    return Turn { on_lower: lower.sewn.at(side), on_upper: upper.sewn.at(side) }
  }

  sewn = lower.sewn.overlap(upper.sewn) else panic("linked rows overlap")
  Turn { on_lower: sewn.at(side), on_upper: sewn.at(side) }
}

// A turn that's any shallower would look like a stray row.
const max_turn_slope = 3

// The stitch has to follow the shape's edge, without cutting a corner or closing a slanted slit.
fn can_join_ends(side: Side, gate: Gate, rows: [Row], thread_width: Int) -> Bool {
  chord = spans.between(rows[gate.lower].drawn.at(side), rows[gate.upper].drawn.at(side))
  rise = rows[gate.upper].v - rows[gate.lower].v
  steepness = F64(rise) / F64(rise).hypot(F64(chord.length()))
  gaps = [gate.lower, gate.upper].filter_map(row => gap_beside(rows, row, side))
  chord.length() <= max_turn_slope * rise
    and gate.seam.any(span => span.distance_to(chord.middle()) <= thread_width / 2)
    and gaps.all(gap => F64(gap) * steepness >= 1.5 * F64(thread_width))
}

// Where a shape forks, a stitch from the end of one arm to the end of the row that they share would
// cut across the other arm.
fn passes_a_row(side: Side, gate: Gate, rows: [Row]) -> Bool {
  chord = spans.between(rows[gate.lower].drawn.at(side), rows[gate.upper].drawn.at(side))
  [gate.lower, gate.upper].any(row => {
    rows.get(if side is :start { row - 1 } else { row + 1 }) is some(next)
      and next.v == rows[row].v
      and next.drawn.overlap(chord) is not none
  })
}

// Deals rows and links out to copies of `empty`, one for each connected piece.
fn separate(empty: Patch, rows: [Row], links: [Link]) -> List<Patch> {
  var pieces = UnionFind()
  for link in links { _ = pieces.union(link.lower, link.upper) }

  var patches = Map<Size, Patch>(), renumbered = List<Size>()
  for i, row in rows {
    edit patch = patches.get_or_insert(pieces.find(i), empty)
    renumbered.push(patch.rows.size)
    patch.rows.push(row)
  }

  for link in links {
    edit patch = patches.get(pieces.find(link.lower)) else panic("every row is in a patch")
    (lower, upper) = (renumbered[link.lower], renumbered[link.upper])
    for row in [lower, upper] { patch.rows[row].links.push(patch.links.size) }
    patch.links.push(Link { ..link, lower, upper })
  }

  patches.values()
}
