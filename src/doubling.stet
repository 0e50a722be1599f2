// Decides where the needle may go over a row twice. In an open fill, a second thread shows as a
// heavier line, so that's only allowed near an edge, a hole or a cut.

import ./design { Shape, Spacing }
import ./geometry { half_chord }
import ./interior { Interior }
import ./lines
import ./machine { Machine }
import ./patch { Row }
import ./pieces { Piece }
import ./spans { Span }

// An open fill has a list for each row of its patch, with the spans that mustn't be doubled.
pub type Doubling = anywhere | except_in(List<List<Span>>)

pub fn Doubling.allows(self, row: Size, stretch: Span) -> Bool {
  match self {
    :anywhere => true
    :except_in(barred) => spans.intersection([stretch], barred[row]).is_empty()
  }
}

// Returns one for each piece of a shape. `rows` has those of all the pieces, in order.
pub fn for_pieces(pieces: [Piece], rows: [Row], shape: Shape, machine: Machine) -> List<Doubling> {
  if shape.is_dense(machine) { return pieces.map(_ => Doubling.anywhere) }
  interior = far_from_edges(rows, shape, machine)
  pieces.map(piece => {
    Doubling.except_in(piece.rows.map(row => barred_parts(row, interior, shape.spacing)))
  })
}

// A row may be doubled this far from an edge.
fn limit_for(spacing: Spacing) -> Size { 1_000 + 2 * spacing }

// Returns all that could be past that limit, inside the shape.
fn far_from_edges(rows: [Row], shape: Shape, machine: Machine) -> Interior {
  // The distance is measured from where the rows end. They stop short of a hole that's enlarged, so
  // that much of the limit is used up already.
  has_thin_hole = shape.holes.any(hole => lines.is_thin(hole, machine))
  radius = limit_for(shape.spacing) - if has_thin_hole { lines.max_enlargement(machine) } else { 0 }
  margins = List.filled_by(radius / shape.spacing + 1, n => half_chord(radius, n * shape.spacing))
  Interior(rows, shape.spacing, margins)
}

// A great allowance for pull can pass the limit on the outside, from a row that's up to a spacing
// off the shape already.
fn barred_parts(row: Row, interior: Interior, spacing: Spacing) -> List<Span> {
  outside = spans.difference([row.sewn], [row.drawn.outset(limit_for(spacing) - spacing)])
  spans.union(interior.parts_of(row) + outside)
}
