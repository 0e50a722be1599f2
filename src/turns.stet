// Chooses the stitch that turns from the end of one row to the next.

import ./frame { Place }
import ./layout { Gate }
import ./machine { Machine }
import ./patch { Row }
import ./spans { Side }
import ./survey { Density }

// The two ends of the stitch that turns from one row to the next.
pub data Turn { on_lower: Int, on_upper: Int }

// A turn joins the ends of the two rows if it can, and otherwise goes straight across.
pub fn turn_at(side: Side, gate: Gate, rows: [Row], density: Density, machine: Machine) -> Turn {
  claim if rows[gate.lower].drawn.holds(gate.door) and rows[gate.upper].drawn.holds(gate.door) {
    result.is_on(rows[gate.lower], rows[gate.upper])
  }

  (lower, upper) = (rows[gate.lower], rows[gate.upper])
  drawn = lower.drawn.overlap(upper.drawn) else panic("linked rows overlap")
  if (drawn.at(side) - gate.door.at(side)).abs() <= machine.thread_width {
    // Pull takes the rows' ends back to where they're drawn, so that turn has to be clear too.
    joining = Turn { on_lower: lower.sewn.at(side), on_upper: upper.sewn.at(side) }
    pulled = Turn { on_lower: lower.drawn.at(side), on_upper: upper.drawn.at(side) }
    if can_join_ends(side, gate, rows, machine)
        and not passes_a_row(side, gate, rows)
        and joining.is_clear(lower, upper, density)
        and pulled.is_clear(lower, upper, density) {
      return joining
    }

    sewn = lower.sewn.overlap(upper.sewn) else panic("linked rows overlap")
    straight = Turn { on_lower: sewn.at(side), on_upper: sewn.at(side) }
    if straight.is_clear(lower, upper, density) { return straight }
  }

  // There's a hole between the rows, so the turn is made before it, and clear of it.
  u = gate.door.core(machine.thread_width).at(side)
  Turn { on_lower: u, on_upper: u }
}

fn Turn.is_clear(self, lower: Row, upper: Row, density: Density) -> Bool {
  :open(survey) = density else return true
  not survey.crosses_gap(Place { u: @on_lower, v: lower.v }, Place { u: @on_upper, v: upper.v })
}

// A turn that's any shallower would look like a stray row.
const max_turn_slope = 3

// The stitch has to follow the shape's edge, without cutting a corner or closing a slanted slit.
fn can_join_ends(side: Side, gate: Gate, rows: [Row], machine: Machine) -> Bool {
  chord = spans.between(rows[gate.lower].drawn.at(side), rows[gate.upper].drawn.at(side))
  rise = rows[gate.upper].v - rows[gate.lower].v
  steepness = F64(rise) / F64(rise).hypot(F64(chord.length()))
  gaps = [gate.lower, gate.upper].filter_map(row => gap_beside(rows, row, side))
  chord.length() <= max_turn_slope * rise
    and gate.seam.any(span => span.distance_to(chord.middle()) <= machine.inner_radius())
    and gaps.all(gap => F64(gap) * steepness >= 1.5 * F64(machine.thread_width))
}

// Where a shape forks, a stitch from the end of one arm to the end of the row that they share would
// cut across the other arm.
fn passes_a_row(side: Side, gate: Gate, rows: [Row]) -> Bool {
  chord = spans.between(rows[gate.lower].drawn.at(side), rows[gate.upper].drawn.at(side))
  [gate.lower, gate.upper].any(row => {
    rows.get(if side is :start { row - 1 } else { row + 1 }) is some(next)
      and next.v == rows[row].v
      and next.drawn.overlap(chord) is not none
  })
}

// Returns the distance to the next row on the same line, if there is one.
fn gap_beside(rows: [Row], index: Size, side: Side) -> Size? {
  left = if side is :start { index - 1 } else { index }
  (before, after) = (try rows.get(left), try rows.get(left + 1))
  if before.v == after.v { after.sewn.start - before.sewn.end } else { none }
}

pub spec fn Turn.is_on(self, lower: Row, upper: Row) -> Bool {
  lower.sewn.has(@on_lower) and upper.sewn.has(@on_upper)
}
