// Sweeps across an outline and its holes, and says which parts of each band are inside the shape.
// Outlines may wind either way and cross themselves, and holes may overlap each other or the edge.

part contact

import ./frame { Frame, rounded }
import ./geometry
import ./machine { Point }
import ./spans { Span, are_in_order }

// What a shape has between two values of v.
pub data Band {
  // Where it crosses the band's lower edge.
  base: List<Span>,
  // Where it has anything at all in the band, however thin.
  touched: List<Span>,
  // Where it fills the band from edge to edge.
  solid: List<Span>,
}

// Ring 0 is the outline, and the others are holes.
type Edge { low: F64, high: F64, u_at_low: F64, slope: F64, winding: Int, ring: Size }

fn Edge.u_at(self, v: F64) -> F64 { @u_at_low + (v - @low) * @slope }

// Anything thinner than this many micrometers is rounding error, such as the sliver between a hole
// and an edge that it shares with the outline.
const noise = 0.001

pub type Scanner {
  // The edges that the sweep hasn't come to, with the lowest last.
  waiting: List<Edge>,
  active: List<Edge> = [],
  // How many times each ring winds around the place that's being looked at.
  windings: List<Int>,
}

pub fn Scanner.new(frame: Frame, outline: [Point], holes: [List<Point>]) -> Scanner {
  var edges = edges_of(frame, outline, 0)
  for index, hole in holes { edges.append(edges_of(frame, hole, index + 1)) }
  edges.sort_by(edge => -edge.low)
  Scanner { waiting: edges, windings: List.filled(holes.size + 1, 0) }
}

fn edges_of(frame: Frame, points: [Point], ring: Size) -> List<Edge> {
  var edges = List<Edge>()
  for (start, end) in geometry.edges_of(points) {
    (from, to) = (frame.turn(start), frame.turn(end))
    if from.1 == to.1 { continue }
    (low, high, winding) = if from.1 < to.1 { (from, to, 1) } else { (to, from, -1) }
    slope = (high.0 - low.0) / (high.1 - low.1)
    edges.push(Edge { low: low.1, high: high.1, u_at_low: low.0, slope, winding, ring })
  }

  edges
}

// Each band has to be above the one before.
pub fn Scanner.band(edit self, low: Int, high: Int) -> Band {
  require low < high
  claim are_in_order(result.base) and are_in_order(result.touched)

  var bottom = F64(low) + noise
  var band = @slab(edit bottom, F64(high))
  while bottom < F64(high) {
    slab = @slab(edit bottom, F64(high))
    band.touched = spans.union(band.touched + slab.touched)
    band.solid = spans.intersection(band.solid, slab.solid)
  }

  band
}

// Scans up to the next corner or crossing, and moves `bottom` past it. In between, the shape is a
// row of trapezoids.
fn Scanner.slab(edit self, edit bottom: F64, limit: F64) -> Band {
  claim are_in_order(result.base) and are_in_order(result.touched)

  @advance_to(bottom)
  top = @next_change(bottom, limit)
  var base = List<Span>(), touched = List<Span>(), solid = List<Span>()
  for (left, right) in @trapezoids((bottom + top) / 2.0) {
    starts = spans.between(rounded(left.u_at(bottom)), rounded(left.u_at(top)))
    ends = spans.between(rounded(right.u_at(bottom)), rounded(right.u_at(top)))
    add_span(edit base, rounded(left.u_at(bottom)), rounded(right.u_at(bottom)))
    add_span(edit touched, starts.start, max(ends.end, starts.start + 1))
    add_span(edit solid, starts.end, ends.start)
  }

  bottom = top + noise
  Band { base: spans.union(base), touched: spans.union(touched), solid: spans.union(solid) }
}

fn add_span(edit list: List<Span>, start: Int, end: Int) {
  if start < end { list.push(Span { start, end }) }
}

fn Scanner.advance_to(edit self, v: F64) {
  while @waiting.last() is some(edge) and edge.low <= v {
    @active.push(edge)
    _ = @waiting.pop()
  }

  @active.retain(edge => edge.high > v)
  @active.sort_by(edge => edge.u_at(v))
}

fn Scanner.next_change(self, v: F64, limit: F64) -> F64 {
  var top = limit
  if @waiting.last() is some(edge) { top = min(top, edge.low) }
  for edge in @active { top = min(top, edge.high) }

  // The first edges to cross are neighbors.
  for i in 1..@active.size {
    (left, right) = (@active[i - 1], @active[i])
    if left.u_at(top) - right.u_at(top) > noise {
      top = min(top, v + (right.u_at(v) - left.u_at(v)) / (left.slope - right.slope))
    }
  }

  top
}

// Returns the left and right edge of each part of the shape at this level.
fn Scanner.trapezoids(edit self, v: F64) -> List<(Edge, Edge)> {
  var found = List<(Edge, Edge)>(), opened: Edge? = none, holes_around = 0
  for i in 0..@active.size {
    edge = @active[i]
    if edge.ring > 0 and @windings[edge.ring] == 0 { holes_around += 1 }
    @windings[edge.ring] += edge.winding
    if edge.ring > 0 and @windings[edge.ring] == 0 { holes_around -= 1 }

    // Edges that lie on each other are crossed together.
    if @active.get(i + 1) is some(next) and next.u_at(v) - edge.u_at(v) <= noise { continue }
    is_inside = @windings[0] != 0 and holes_around == 0
    if is_inside and opened is none { opened = edge }
    if not is_inside and opened.take() is some(left) { found.push((left, edge)) }
  }

  found
}
