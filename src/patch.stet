// A patch is one connected piece of a shape, as rows of thread and the links between them.

import graph { UnionFind }

import ./design { Fabric, Shape, Texture }
import ./frame { Frame, Place }
import ./lines { Line }
import ./machine { Machine, Point, StitchLength }
import ./spans { Span }

pub data Row {
  v: Int,
  // The part that's in the shape.
  drawn: Span,
  // The part that's sewn, which is longer by the allowance for pull.
  sewn: Span,
  links: List<Size> = [],
}

// The two ends of the stitch that turns from one row to the next.
pub data Turn { on_lower: Int, on_upper: Int }

pub data Link {
  lower: Size,
  upper: Size,
  // Where the shape runs from one row to the other.
  door: Span,
  turn_at_start: Turn,
  turn_at_end: Turn,
}

pub fn Link.other(self, row: Size) -> Size {
  if row == @lower { @upper } else { @lower }
}

// The rows are in order of v and then u, and the links are in order of their lower rows.
pub data Patch {
  color: u32,
  frame: Frame,
  spacing: Int,
  stitch_length: StitchLength,
  texture: Texture,
  rows: List<Row> = [],
  links: List<Link> = [],
}

// A position on one of a patch's rows.
pub data Spot { row: Size, u: Int }

pub fn Patch.place(self, spot: Spot) -> Place { Place { u: spot.u, v: @rows[spot.row].v } }

pub fn Patch.point(self, spot: Spot) -> Point { @frame.point(@place(spot)) }

pub fn patches_of(shape: Shape, fabric: Fabric, machine: Machine) -> List<Patch> {
  frame = Frame(shape.angle)
  laid = lines.lay(shape, frame, machine)
  is_dense = shape.spacing <= machine.thread_width
  var rows = List<Row>(), gates = List<Gate>()
  for i, line in laid {
    if laid.get(i + 1) is some(next) {
      gates.append(gates_between(line, next, rows.size, is_dense))
    }

    for span in line.spans { rows.push(Row { v: line.v, drawn: span, sewn: span }) }
  }

  widen(edit rows, gates, fabric, frame, machine)
  empty = Patch {
    color: shape.color,
    frame,
    spacing: shape.spacing,
    stitch_length: min(shape.stitch_length, machine.max_stitch),
    texture: shape.texture,
  }

  separate(empty, rows, gates.map(gate => link_through(gate, rows, machine.thread_width)))
}

// What's known of a link before its rows have been widened.
type Gate { lower: Size, upper: Size, door: Span, seam: List<Span> }

// `first` is the number of the first row on the lower line.
fn gates_between(lower: Line, upper: Line, first: Size, is_dense: Bool) -> List<Gate> {
  var gates = List<Gate>()
  for i, span in lower.spans {
    for j in upper.spans.partition_point(each => each.end < span.start)..upper.spans.size {
      shared = span.overlap(upper.spans[j]) else break

      // Rows that touch hide whatever is between them. Others might have a hole there.
      door = if is_dense { shared } else { widest_way(lower, shared) else continue }
      seam = spans.within(lower.seam, span.joined(upper.spans[j]))
      gates.push(Gate { lower: first + i, upper: first + lower.spans.size + j, door, seam })
    }
  }

  gates
}

// A thin, slanted stroke has no solid way from one line to the next, so it's crossed at its seam.
fn widest_way(line: Line, window: Span) -> Span? {
  spans.within(line.solid, window).max_by(span => span.length())
    else spans.within(line.seam, window).max_by(span => span.length())
}

// Adds the allowance for pull. Narrow places get a thread's width too, since a shorter stitch would
// fall into its own needle hole.
fn widen(edit rows: [Row], gates: [Gate], fabric: Fabric, frame: Frame, machine: Machine) {
  var wanted = rows.map(row => {
    row.drawn.grown_to(max(row.drawn.length() + 2 * fabric.pull, machine.thread_width))
  })

  for gate in gates {
    neck = gate.door.grown_to(machine.thread_width.round_up(2))
    for row in [gate.lower, gate.upper] { wanted[row] = wanted[row].joined(neck) }
  }

  opening = lines.min_opening(machine)
  for i in 0..rows.size {
    (v, drawn) = (rows[i].v, rows[i].drawn)
    var start = wanted[i].start, end = wanted[i].end
    if rows.get(i - 1) is some(left) and left.v == v {
      start = max(start, drawn.start - share_of_gap(drawn.start - left.drawn.end, opening))
    }

    if rows.get(i + 1) is some(right) and right.v == v {
      end = min(end, drawn.end + share_of_gap(right.drawn.start - drawn.end, opening))
    }

    reach = frame.reach(v, machine) else panic("rows are laid in the hoop")
    rows[i].sewn = Span { start: max(start, reach.start), end: min(end, reach.end) }
  }
}

// Returns how far the row on each side of a gap may be widened into it.
fn share_of_gap(gap: Size, opening: Size) -> Size {
  // With both sides widened, the gap keeps half of its width, and enough to be seen.
  claim 2 * (gap - 2 * result) >= gap
  claim gap - 2 * result >= min(gap, opening)

  // A row gets all that it can have.
  claim gap - 2 * (result + 1) < opening or 2 * (gap - 2 * (result + 1)) < gap

  min(gap / 4, max(gap - opening, 0) / 2)
}

fn link_through(gate: Gate, rows: [Row], thread_width: Int) -> Link {
  (lower, upper) = (rows[gate.lower], rows[gate.upper])
  Link {
    lower: gate.lower,
    upper: gate.upper,
    door: gate.door,
    turn_at_start: turn_at(span => span.start, gate, lower, upper, thread_width),
    turn_at_end: turn_at(span => span.end, gate, lower, upper, thread_width),
  }
}

// A turn that's any shallower would look like a stray row.
const max_turn_slope = 3

// A turn joins the ends of the two rows if that follows the shape's edge. Otherwise it would cut a
// corner, so it goes straight across at the side of the door.
fn turn_at(side: fn(Span) -> Int, gate: Gate, lower: Row, upper: Row, thread_width: Int) -> Turn {
  drawn = lower.drawn.overlap(upper.drawn) else panic("linked rows overlap")
  if (side(drawn) - side(gate.door)).abs() > thread_width {
    return Turn { on_lower: side(gate.door), on_upper: side(gate.door) }
  }

  chord = spans.between(side(lower.drawn), side(upper.drawn))
  follows_edge = chord.length() <= max_turn_slope * (upper.v - lower.v)
    and gate.seam.any(
      span => (span.nearest(chord.middle()) - chord.middle()).abs() <= thread_width / 2
    )
  if follows_edge {
    return Turn { on_lower: side(lower.sewn), on_upper: side(upper.sewn) }
  }

  sewn = lower.sewn.overlap(upper.sewn) else panic("linked rows overlap")
  Turn { on_lower: side(sewn), on_upper: side(sewn) }
}

// Deals rows and links out to copies of `empty`, one for each connected piece.
fn separate(empty: Patch, rows: [Row], links: [Link]) -> List<Patch> {
  var pieces = UnionFind()
  for link in links { _ = pieces.union(link.lower, link.upper) }

  var patches = Map<Size, Patch>(), renumbered = List<Size>()
  for i, row in rows {
    edit patch = patches.get_or_insert(pieces.find(i), empty)
    renumbered.push(patch.rows.size)
    patch.rows.push(row)
  }

  for link in links {
    edit patch = patches.get(pieces.find(link.lower)) else panic("every row is in a patch")
    (lower, upper) = (renumbered[link.lower], renumbered[link.upper])
    for row in [lower, upper] { patch.rows[row].links.push(patch.links.size) }
    patch.links.push(Link { ..link, lower, upper })
  }

  patches.values()
}
