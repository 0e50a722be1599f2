// Makes rows of a shape's lines, finds where each leads to the next, and widens them for the pull.

part lemmas/layout

import ./design { Fabric, Spacing }
import ./frame { Frame, Place }
import ./lines { Line }
import ./machine { Machine }
import ./patch { Row }
import ./spans { Span, are_in_order }
import ./survey { Density, Survey }

// What's known of a row before it's been widened. The room is the most that it can be widened to.
pub type Slot { v: Int, drawn: Span, room: Span }

// What's known of a link before its rows have been widened. The door is where the shape runs from
// one row to the other.
pub data Gate { lower: Size, upper: Size, door: Span, seam: List<Span> }

pub fn lay_out(
  laid: [Line],
  density: Density,
  spacing: Spacing,
  frame: Frame,
  machine: Machine,
) -> (List<Slot>, List<Gate>) {
  proved require every line in laid { line.is_sound(frame, machine) }
  proved require every i in 1..laid.size { laid[i].v == laid[i - 1].v + spacing }
  claim has_slots(laid, result.0) and are_sound(result.0, laid, frame, machine)
  claim every gate in result.1 { gate.is_sound(result.0, spacing) }

  // Where this many lines lie over every point, cloth is bare only if they all have a gap. In a
  // slanted slit, those gaps are staggered, so the part that they share needs room of its own.
  depth = machine.thread_width / spacing
  stacks = List.filled_by(if depth > 1 { laid.size } else { 0 }, first => {
    spans.union(laid[first..].first_items(depth).flat_map(line => line.spans))
  })

  var slots = List<Slot>(), gates = List<Gate>()
  for i, line in laid {
    invariant i == 0 or are_on(slots, slots.size - laid[i - 1].spans.size, laid[i - 1])

    first = slots.size
    slots.append(slots_on(line, stacks.first_items(i + 1).last_items(depth), frame, machine))
    if laid.get(i - 1) is some(lower) {
      gates.append(gates_between(lower, line, first - lower.spans.size, density))
    }
  }

  (slots, gates)
}

// `stacks` has the spans of each run of overlapping lines that this one is in.
fn slots_on(line: Line, stacks: [List<Span>], frame: Frame, machine: Machine) -> List<Slot> {
  proved require line.is_sound(frame, machine)
  claim result.size == line.spans.size and are_on(result, 0, line)
  claim every slot in result {
    frame.row_fits(slot.v, slot.room, machine)
      and leaves_gaps(slot.drawn, slot.room, line.spans, machine)
  }

  if line.spans.is_empty() { return [] }
  opening = lines.min_opening(machine)
  reach = frame.reach(line.v, machine) else panic("rows are laid in the hoop")
  var slots = List<Slot>()
  for index, drawn in line.spans {
    invariant slots.size == index
      and every i, slot in slots { slot.v == line.v and slot.drawn == line.spans[i] }

    var room = room_among(line.spans, index, opening, reach)
    spec widest = room
    for stack in stacks {
      invariant widest.holds(room)

      room = room_among(stack, stack.partition_point(each => each.end < drawn.end), opening, room)
    }

    slots.push(Slot { v: line.v, drawn, room })
  }

  slots
}

// `first` is the number of the first row on the lower line.
fn gates_between(lower: Line, upper: Line, first: Size, density: Density) -> List<Gate> {
  claim every gate in result {
    (i, j) = (gate.lower - first, gate.upper - first - lower.spans.size)
    0 <= i < lower.spans.size
      and lower.spans[i].holds(gate.door)
      and 0 <= j < upper.spans.size
      and upper.spans[j].holds(gate.door)
  }

  var gates = List<Gate>()
  for i, span in lower.spans {
    for j in upper.spans.partition_point(each => each.end < span.start)..upper.spans.size {
      shared = span.overlap(upper.spans[j]) else break

      // Rows that touch hide whatever is between them. Others might have a hole there.
      door = match density {
        :dense => shared
        :open(survey) => widest_way(lower, upper, shared, survey) else continue
      }

      seam = spans.within(lower.seam, span.joined(upper.spans[j]))
      gates.push(Gate { lower: first + i, upper: first + lower.spans.size + j, door, seam })
    }
  }

  gates
}

// A thin, slanted stroke has no solid way from one line to the next, so it's crossed at the middle
// of its seam.
fn widest_way(lower: Line, upper: Line, window: Span, survey: Survey) -> Span? {
  claim if result is some(way) { window.holds(way) }

  if spans.within(lower.solid, window).max_by(span => span.length()) is some(way) { return way }
  seams = spans.within(lower.seam, window).filter(span => {
    u = span.middle()
    not survey.crosses_gap(Place { u, v: lower.v }, Place { u, v: upper.v })
  })

  middle = (try seams.max_by(span => span.length())).middle()
  spans.between(middle, middle)
}

// Adds the allowance for pull. Narrow places get a thread's width too, since a shorter stitch would
// fall into its own needle hole.
pub fn widen(slots: [Slot], gates: [Gate], fabric: Fabric, machine: Machine) -> List<Row> {
  claim result.size == slots.size
  claim every i, row in result {
    slot = slots[i]
    row.v == slot.v
      and row.drawn == slot.drawn
      and row.links.is_empty()
      and slot.room.holds(row.sewn)
      and row.sewn.start <= max(slot.drawn.start - fabric.pull, slot.room.start)
      and row.sewn.end >= min(slot.drawn.end + fabric.pull, slot.room.end)
  }

  radius = machine.outer_radius()
  var wanted = slots.map(slot => slot.drawn.outset(fabric.pull).grown_to(2 * radius))
  for gate in gates {
    invariant wanted.size == slots.size and every i, slot in slots {
      wanted[i].start <= slot.drawn.start - fabric.pull
        and wanted[i].end >= slot.drawn.end + fabric.pull
    }

    // The neck is moved along if there's only room for it on one side of the door.
    middles = slots[gate.lower].room.overlap(slots[gate.upper].room)?.inset(radius) else continue
    middle = middles.nearest(gate.door.middle())
    neck = spans.between(middle, middle).outset(radius)
    wanted[gate.lower] = wanted[gate.lower].joined(neck)
    wanted[gate.upper] = wanted[gate.upper].joined(neck)
  }

  List.filled_by(slots.size, i => {
    sewn = wanted[i].overlap(slots[i].room) else panic("both hold the drawn row")
    Row { v: slots[i].v, drawn: slots[i].drawn, sewn }
  })
}

// Narrows `limit` to what one of the spans can take from the gaps on each side of it.
fn room_among(all: [Span], index: Size, opening: Size, limit: Span) -> Span {
  claim limit.holds(result)
  claim if are_in_order(all) and every each in all { each.start < each.end } {
    every other in all { leaves_gap(all[index], result, other, opening) }
  }

  span = all[index]
  var room = limit
  if all.get(index - 1) is some(before) {
    room.start = max(room.start, span.start - share_of_gap(span.start - before.end, opening))
  }

  if all.get(index + 1) is some(after) {
    room.end = min(room.end, span.end + share_of_gap(after.start - span.end, opening))
  }

  room
}

// Returns how far the row on each side of a gap may be widened into it.
fn share_of_gap(gap: Size, opening: Size) -> Size {
  // With both sides widened, the gap keeps half of its width, and enough to be seen.
  claim 2 * (gap - 2 * result) >= gap
  claim gap - 2 * result >= min(gap, opening)

  // A row gets all that it can have.
  claim gap - 2 * (result + 1) < opening or 2 * (gap - 2 * (result + 1)) < gap

  min(gap / 4, max(gap - opening, 0) / 2)
}

// Says that a row is a span of one of the lines, and that widening it leaves that line's gaps open.
pub spec fn is_laid(v: Int, drawn: Span, widened: Span, laid: [Line], machine: Machine) -> Bool {
  any line in laid {
    line.v == v and line.spans.has(drawn) and leaves_gaps(drawn, widened, line.spans, machine)
  }
}

pub spec fn leaves_gaps(drawn: Span, widened: Span, others: [Span], machine: Machine) -> Bool {
  every other in others { leaves_gap(drawn, widened, other, 2 * machine.thread_width) }
}

// If the other span took as much, the gap would keep half of its width, and enough to be seen.
pub spec fn leaves_gap(drawn: Span, widened: Span, other: Span, opening: Int) -> Bool {
  if other == drawn { return true }
  (gap, taken) = if drawn.end <= other.start {
    (other.start - drawn.end, widened.end - drawn.end)
  } else {
    (drawn.start - other.end, drawn.start - widened.start)
  }

  gap >= 0 and 2 * (gap - 2 * taken) >= gap and gap - 2 * taken >= min(gap, opening)
}

pub spec fn Gate.is_between(self, rows: [Row], spacing: Int) -> Bool {
  @lower < rows.size
    and @upper < rows.size
    and rows[@upper].v == rows[@lower].v + spacing
    and rows[@lower].drawn.holds(@door)
    and rows[@upper].drawn.holds(@door)
}
