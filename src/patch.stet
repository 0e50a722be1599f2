// A patch is one connected piece of a shape, as rows of thread and the links between them.

part remains, lemmas/patch

import ./design { Fabric, Shape, Spacing, Texture }
import ./doubling { Doubling }
import ./frame { Frame, Place }
import ./lines { Line }
import ./machine { Command, Machine, Point, has_ends, is_in_hoop }
import ./needle { Needle }
import ./pieces { is_connected, is_like, lists_links }
import ./spans { Span, are_in_order, covers }
import ./survey { Density, Survey }
import ./turns { Turn, turn_at }

pub data Row {
  v: Int,
  // The part that's in the shape.
  drawn: Span,
  // The part that's sewn, which is longer by the allowance for pull.
  sewn: Span,
  links: List<Size> = [],
} where sewn.start <= drawn.start and drawn.end <= sewn.end

pub data Link {
  lower: Size,
  upper: Size,
  // Where a thread can cross and be covered by the two rows.
  lane: Span?,
  turn_at_start: Turn,
  turn_at_end: Turn,
}

pub fn Link.other(self, row: Size) -> Size {
  if row == @lower { @upper } else { @lower }
}

// A stitch length, less any room for rounding.
pub type RowStitchLength = Int where 998 <= it <= 100_000

// The rows are in order of v and then u, and the links are in order of their lower rows.
pub type Patch {
  pub readonly machine: Machine,
  pub readonly color: u32,
  pub readonly frame: Frame,
  pub readonly spacing: Spacing,
  pub readonly stitch_length: RowStitchLength,
  pub readonly texture: Texture,
  pub readonly rows: List<Row>,
  pub readonly links: List<Link>,
  pub readonly doubling: Doubling,
}
  claim every row in @rows { @frame.row_fits(row.v, row.sewn, @machine) }
  claim every link in @links { link.is_sound(@rows, @spacing, @machine.thread_width) }
  claim lists_links(@rows, @links) and is_connected(@rows.size, @links)

// A position on one of a patch's rows.
pub data Spot { row: Size, u: Int }

pub fn Patch.is_dense(self) -> Bool { @machine.rows_touch(@spacing) }

pub fn Patch.place(self, spot: Spot) -> Place { Place { u: spot.u, v: @rows[spot.row].v } }

pub fn Patch.point(self, spot: Spot) -> Point {
  claim result == @point_at(spot)
  claim if @has(spot) { is_in_hoop(result, @machine) }

  @frame.point(@place(spot))
}

pub fn patches_of(shape: Shape, fabric: Fabric, machine: Machine) -> List<Patch> {
  spec laid = lines.lay(shape, Frame(shape.angle), machine)
  claim every patch in result {
    patch.has_settings(shape, Frame(shape.angle), stitch_length_for(shape, machine), machine)
  }

  // Each span of each line becomes a row. There are no other rows, and pull closes no gap.
  claim every line in laid {
    every span in line.spans {
      any patch in result {
        any row in patch.rows { row.v == line.v and row.drawn == span }
      }
    }
  }

  claim every patch in result {
    every row in patch.rows { is_laid(row.v, row.drawn, row.sewn, laid, machine) }
  }

  draft_of(shape, fabric, machine).patches(shape, machine)
}

// All of a shape's rows, before they're linked and dealt out to patches.
type Draft { rows: List<Row>, gates: List<Gate>, density: Density }

fn draft_of(shape: Shape, fabric: Fabric, machine: Machine) -> Draft {
  spec laid = lines.lay(shape, Frame(shape.angle), machine)
  claim result.is_sound(Frame(shape.angle), shape.spacing, machine)
  claim every line in laid {
    every span in line.spans {
      any row in result.rows { row.v == line.v and row.drawn == span }
    }
  }

  claim every row in result.rows { is_laid(row.v, row.drawn, row.sewn, laid, machine) }

  frame = Frame(shape.angle)
  all_lines = lines.lay(shape, frame, machine)
  density = survey.density_of(shape, frame, all_lines, machine)
  (slots, gates) = lay_out(all_lines, density, shape.spacing, frame, machine)
  Draft { rows: widen(slots, gates, fabric, machine), gates, density }
}

fn Draft.patches(self, shape: Shape, machine: Machine) -> List<Patch> {
  proved require @is_sound(Frame(shape.angle), shape.spacing, machine)
  claim every patch in result {
    patch.has_settings(shape, Frame(shape.angle), stitch_length_for(shape, machine), machine)
  }

  // No row is lost, and none is made up.
  claim every row in @rows {
    any patch in result {
      any each in patch.rows { is_like(each, row) }
    }
  }

  claim every patch in result {
    every each in patch.rows {
      any row in @rows { is_like(each, row) }
    }
  }

  frame = Frame(shape.angle)
  links = @gates.map(gate => link_through(gate, @rows, @density, machine))
  prove every link in links { link.is_sound(@rows, shape.spacing, machine.thread_width) }

  found = pieces.separate(@rows, links)
  var doublings = doubling.for_pieces(found, @rows, shape, machine)
  spec given = found
  var patches = List<Patch>()
  for at, piece in take found {
    invariant patches.size == at and every i, patch in patches {
      patch.has_settings(shape, frame, stitch_length_for(shape, machine), machine)
        and patch.rows == given[i].rows
    }

    patches.push(Patch {
      machine,
      color: shape.color,
      frame,
      spacing: shape.spacing,
      stitch_length: stitch_length_for(shape, machine),
      texture: shape.texture,
      doubling: replace(edit doublings[at], :anywhere),
      rows: take piece.rows,
      links: take piece.links,
    })
  }

  patches
}

// On slanted rows, rounding both ends of a stitch can lengthen it by nearly 2 micrometers. That
// mustn't take it over the limit, or it would be sewn in two halves.
fn stitch_length_for(shape: Shape, machine: Machine) -> RowStitchLength {
  claim min(shape.stitch_length, machine.max_stitch - 2) <= result <= shape.stitch_length

  min(shape.stitch_length, machine.max_stitch - if shape.angle % 90 == 0 { 0 } else { 2 })
}

// What's known of a row before it's been widened. The room is the most that it can be widened to.
type Slot { v: Int, drawn: Span, room: Span }

// What's known of a link before its rows have been widened. The door is where the shape runs from
// one row to the other.
pub data Gate { lower: Size, upper: Size, door: Span, seam: List<Span> }

fn lay_out(
  laid: [Line],
  density: Density,
  spacing: Spacing,
  frame: Frame,
  machine: Machine,
) -> (List<Slot>, List<Gate>) {
  proved require every line in laid { line.is_sound(frame, machine) }
  proved require every i in 1..laid.size { laid[i].v == laid[i - 1].v + spacing }
  claim has_slots(laid, result.0) and are_sound(result.0, laid, frame, machine)
  claim every gate in result.1 { gate.is_sound(result.0, spacing) }

  // Where this many lines lie over every point, cloth is bare only if they all have a gap. In a
  // slanted slit, those gaps are staggered, so the part that they share needs room of its own.
  depth = machine.thread_width / spacing
  stacks = List.filled_by(if depth > 1 { laid.size } else { 0 }, first => {
    spans.union(laid[first..].first_items(depth).flat_map(line => line.spans))
  })

  var slots = List<Slot>(), gates = List<Gate>()
  for i, line in laid {
    invariant i == 0 or are_on(slots, slots.size - laid[i - 1].spans.size, laid[i - 1])

    first = slots.size
    slots.append(slots_on(line, stacks.first_items(i + 1).last_items(depth), frame, machine))
    if laid.get(i - 1) is some(lower) {
      gates.append(gates_between(lower, line, first - lower.spans.size, density))
    }
  }

  (slots, gates)
}

// `stacks` has the spans of each run of overlapping lines that this one is in.
fn slots_on(line: Line, stacks: [List<Span>], frame: Frame, machine: Machine) -> List<Slot> {
  proved require line.is_sound(frame, machine)
  claim result.size == line.spans.size and are_on(result, 0, line)
  claim every slot in result {
    frame.row_fits(slot.v, slot.room, machine)
      and leaves_gaps(slot.drawn, slot.room, line.spans, machine)
  }

  if line.spans.is_empty() { return [] }
  opening = lines.min_opening(machine)
  reach = frame.reach(line.v, machine) else panic("rows are laid in the hoop")
  var slots = List<Slot>()
  for index, drawn in line.spans {
    invariant slots.size == index
      and every i, slot in slots { slot.v == line.v and slot.drawn == line.spans[i] }

    var room = room_among(line.spans, index, opening, reach)
    spec widest = room
    for stack in stacks {
      invariant widest.holds(room)

      room = room_among(stack, stack.partition_point(each => each.end < drawn.end), opening, room)
    }

    slots.push(Slot { v: line.v, drawn, room })
  }

  slots
}

// `first` is the number of the first row on the lower line.
fn gates_between(lower: Line, upper: Line, first: Size, density: Density) -> List<Gate> {
  claim every gate in result {
    (i, j) = (gate.lower - first, gate.upper - first - lower.spans.size)
    0 <= i < lower.spans.size
      and lower.spans[i].holds(gate.door)
      and 0 <= j < upper.spans.size
      and upper.spans[j].holds(gate.door)
  }

  var gates = List<Gate>()
  for i, span in lower.spans {
    for j in upper.spans.partition_point(each => each.end < span.start)..upper.spans.size {
      shared = span.overlap(upper.spans[j]) else break

      // Rows that touch hide whatever is between them. Others might have a hole there.
      door = match density {
        :dense => shared
        :open(survey) => widest_way(lower, upper, shared, survey) else continue
      }

      seam = spans.within(lower.seam, span.joined(upper.spans[j]))
      gates.push(Gate { lower: first + i, upper: first + lower.spans.size + j, door, seam })
    }
  }

  gates
}

// A thin, slanted stroke has no solid way from one line to the next, so it's crossed at the middle
// of its seam.
fn widest_way(lower: Line, upper: Line, window: Span, survey: Survey) -> Span? {
  claim if result is some(way) { window.holds(way) }

  if spans.within(lower.solid, window).max_by(span => span.length()) is some(way) { return way }
  seams = spans.within(lower.seam, window).filter(span => {
    u = span.middle()
    not survey.crosses_gap(Place { u, v: lower.v }, Place { u, v: upper.v })
  })

  middle = (try seams.max_by(span => span.length())).middle()
  spans.between(middle, middle)
}

// Adds the allowance for pull. Narrow places get a thread's width too, since a shorter stitch would
// fall into its own needle hole.
fn widen(slots: [Slot], gates: [Gate], fabric: Fabric, machine: Machine) -> List<Row> {
  claim result.size == slots.size
  claim every i, row in result {
    slot = slots[i]
    row.v == slot.v
      and row.drawn == slot.drawn
      and row.links.is_empty()
      and slot.room.holds(row.sewn)
      and row.sewn.start <= max(slot.drawn.start - fabric.pull, slot.room.start)
      and row.sewn.end >= min(slot.drawn.end + fabric.pull, slot.room.end)
  }

  radius = machine.outer_radius()
  var wanted = slots.map(slot => slot.drawn.outset(fabric.pull).grown_to(2 * radius))
  for gate in gates {
    invariant wanted.size == slots.size and every i, slot in slots {
      wanted[i].start <= slot.drawn.start - fabric.pull
        and wanted[i].end >= slot.drawn.end + fabric.pull
    }

    // The neck is moved along if there's only room for it on one side of the door.
    middles = slots[gate.lower].room.overlap(slots[gate.upper].room)?.inset(radius) else continue
    middle = middles.nearest(gate.door.middle())
    neck = spans.between(middle, middle).outset(radius)
    wanted[gate.lower] = wanted[gate.lower].joined(neck)
    wanted[gate.upper] = wanted[gate.upper].joined(neck)
  }

  List.filled_by(slots.size, i => {
    sewn = wanted[i].overlap(slots[i].room) else panic("both hold the drawn row")
    Row { v: slots[i].v, drawn: slots[i].drawn, sewn }
  })
}

// Narrows `limit` to what one of the spans can take from the gaps on each side of it.
fn room_among(all: [Span], index: Size, opening: Size, limit: Span) -> Span {
  claim limit.holds(result)
  claim if are_in_order(all) and every each in all { each.start < each.end } {
    every other in all { leaves_gap(all[index], result, other, opening) }
  }

  span = all[index]
  var room = limit
  if all.get(index - 1) is some(before) {
    room.start = max(room.start, span.start - share_of_gap(span.start - before.end, opening))
  }

  if all.get(index + 1) is some(after) {
    room.end = min(room.end, span.end + share_of_gap(after.start - span.end, opening))
  }

  room
}

// Returns how far the row on each side of a gap may be widened into it.
fn share_of_gap(gap: Size, opening: Size) -> Size {
  // With both sides widened, the gap keeps half of its width, and enough to be seen.
  claim 2 * (gap - 2 * result) >= gap
  claim gap - 2 * result >= min(gap, opening)

  // A row gets all that it can have.
  claim gap - 2 * (result + 1) < opening or 2 * (gap - 2 * (result + 1)) < gap

  min(gap / 4, max(gap - opening, 0) / 2)
}

fn link_through(gate: Gate, rows: [Row], density: Density, machine: Machine) -> Link {
  claim result.lower == gate.lower and result.upper == gate.upper
  claim if rows[gate.lower].drawn.holds(gate.door) and rows[gate.upper].drawn.holds(gate.door) {
    result.is_sound(rows, rows[gate.upper].v - rows[gate.lower].v, machine.thread_width)
  }

  Link {
    lower: gate.lower,
    upper: gate.upper,
    lane: lane_between(rows[gate.lower], rows[gate.upper], machine),
    turn_at_start: turn_at(:start, gate, rows, density, machine),
    turn_at_end: turn_at(:end, gate, rows, density, machine),
  }
}

fn lane_between(lower: Row, upper: Row, machine: Machine) -> Span? {
  claim if result is some(lane) { is_covered(lane, lower, upper, machine.thread_width) }

  if not machine.rows_touch(upper.v - lower.v) { return none }

  // Pull takes the allowance back, so that's only relied on where the shape itself is too narrow.
  radius = machine.outer_radius()
  drawn = try lower.drawn.overlap(upper.drawn)
  drawn.inset(radius) else (try lower.sewn.overlap(upper.sewn)).inset(radius)
}

pub spec fn Patch.has_settings(
  self,
  shape: Shape,
  frame: Frame,
  stitch_length: Int,
  machine: Machine,
) -> Bool {
  @machine == machine
    and @color == shape.color
    and identical(@frame, frame)
    and @spacing == shape.spacing
    and @texture == shape.texture
    and @stitch_length == stitch_length
}

pub spec fn Patch.point_at(self, spot: Spot) -> Point {
  @frame.point_at(Place { u: spot.u, v: @rows.get(spot.row)?.v else 0 })
}

pub spec fn Patch.has(self, spot: Spot) -> Bool {
  spot.row < @rows.size and @rows[spot.row].sewn.has(spot.u)
}

// Says that the run has a stitch of the patch's color at each end of the row.
pub spec fn Patch.has_row_in(self, run: [Command], row: Size) -> Bool {
  row < @rows.size
    and has_ends(
      run,
      @color,
      @point_at(Spot { row, u: @rows[row].sewn.start }),
      @point_at(Spot { row, u: @rows[row].sewn.end }),
    )
}

pub spec fn Patch.is_sewn_in(self, run: [Command]) -> Bool {
  every row in 0..@rows.size { @has_row_in(run, row) }
}

pub spec fn Patch.touches(self, link: Int, row: Int) -> Bool {
  0 <= link < @links.size and (@links[link].lower == row or @links[link].upper == row)
}

// The needle may also be nowhere on the patch, with no spot to say where.
pub spec fn Patch.may_have_needle(self, needle: Needle, spot: Spot?) -> Bool {
  needle.machine == @machine and if spot is some(known) { @has_needle(needle, known) } else { true }
}

pub spec fn Patch.has_needle(self, needle: Needle, spot: Spot) -> Bool {
  needle.machine == @machine and @has(spot) and needle.position() == @point_at(spot)
}

pub spec fn Link.is_sound(self, rows: [Row], spacing: Int, thread_width: Int) -> Bool {
  if @lower >= rows.size or @upper >= rows.size { return false }
  (lower, upper) = (rows[@lower], rows[@upper])
  upper.v == lower.v + spacing
    and @turn_at_start.is_on(lower, upper)
    and @turn_at_end.is_on(lower, upper)
    and if @lane is some(lane) { is_covered(lane, lower, upper, thread_width) } else { true }
}

// The two rows leave no cloth between them, and each reaches past the whole of a crossing thread.
pub spec fn is_covered(lane: Span, lower: Row, upper: Row, thread_width: Int) -> Bool {
  upper.v - lower.v <= thread_width
    and 2 * (lane.start - max(lower.sewn.start, upper.sewn.start)) >= thread_width
    and 2 * (min(lower.sewn.end, upper.sewn.end) - lane.end) >= thread_width
}

// Says that a row is a span of one of the lines, and that widening it leaves that line's gaps open.
pub spec fn is_laid(v: Int, drawn: Span, widened: Span, laid: [Line], machine: Machine) -> Bool {
  any line in laid {
    line.v == v and line.spans.has(drawn) and leaves_gaps(drawn, widened, line.spans, machine)
  }
}

pub spec fn leaves_gaps(drawn: Span, widened: Span, others: [Span], machine: Machine) -> Bool {
  every other in others { leaves_gap(drawn, widened, other, 2 * machine.thread_width) }
}

// If the other span took as much, the gap would keep half of its width, and enough to be seen.
pub spec fn leaves_gap(drawn: Span, widened: Span, other: Span, opening: Int) -> Bool {
  if other == drawn { return true }
  (gap, taken) = if drawn.end <= other.start {
    (other.start - drawn.end, widened.end - drawn.end)
  } else {
    (drawn.start - other.end, drawn.start - widened.start)
  }

  gap >= 0 and 2 * (gap - 2 * taken) >= gap and gap - 2 * taken >= min(gap, opening)
}
