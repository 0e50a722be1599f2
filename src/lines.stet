// Lays evenly spaced lines over a shape, and decides which parts of them get thread. Sampling the
// shape along each line would lose any tip or hole that falls between two, so those are put back.

import ./design { Shape }
import ./frame { Frame, rounded }
import ./machine { Machine, Point }
import ./scan { Band, Scanner }
import ./spans { Span }

pub data Line {
  v: Int,
  spans: List<Span>,
  // Where the shape reaches without a break from this line to the next.
  solid: List<Span>,
  // Where the shape is, halfway to the next line.
  seam: List<Span>,
}

fn Line.add(edit self, more: [Span]) { @spans = spans.union(copy @spans + more) }

fn Line.remove(edit self, cut: [Span]) { @spans = spans.difference(@spans, cut) }

// A hole has to be this wide to be seen between the threads on its edges.
pub fn min_opening(machine: Machine) -> Int { 2 * machine.thread_width }

pub fn lay(shape: Shape, frame: Frame, machine: Machine) -> List<Line> {
  extent = extent_across(shape.outline, frame) else return []
  levels = levels_over(extent, shape.spacing)
  (rise, drop) = (shape.spacing / 2, shape.spacing.ceil_div(2))
  var scanner = Scanner(frame, shape.outline, shape.holes)
  var below = List<Band>(), above = List<Band>()
  for v in levels {
    below.push(scanner.band(v - drop, v))
    above.push(scanner.band(v, v + rise))
  }

  var lines = List<Line>()
  for i, v in levels {
    lines.push(Line { v, spans: above[i].base, solid: [], seam: [] })
  }

  for i in 0..lines.size - 1 {
    add_tips(edit lines, above[i].touched, above, i, i + 1, frame, machine)
    add_tips(edit lines, below[i + 1].touched, above, i + 1, i, frame, machine)
    lines[i].solid = spans.intersection(above[i].solid, below[i + 1].solid)
    lines[i].seam = below[i + 1].base
  }

  for edit line in lines {
    line.spans = spans.intersection(line.spans, reach(line, frame, machine))
  }

  // This comes last, so that a cut never counts on a wall that the hoop then takes away.
  for hole in shape.holes {
    if is_thin(hole, machine) { keep_open(edit lines, hole, frame, shape.spacing, machine) }
  }

  lines
}

fn extent_across(ring: [Point], frame: Frame) -> Span? {
  spans.around(ring.map(point => rounded(frame.turn(point).1)))
}

// The lines are centered, so that both sides of a symmetrical shape come out alike. There's a spare
// one on each side, for a tip that the hoop keeps the outermost line from reaching.
fn levels_over(extent: Span, spacing: design.Spacing) -> List<Int> {
  count = max(extent.length().ceil_div(spacing), 1)
  first = extent.start + (extent.length() - (count - 1) * spacing) / 2
  List.filled_by(count + 2, i => first + (i - 1) * spacing)
}

fn reach(line: Line, frame: Frame, machine: Machine) -> List<Span> {
  if frame.reach(line.v, machine) is some(span) { [span] } else { [] }
}

// What neither of two lines crosses is a tip. `half` is what's in the half of the band between them
// that's beside the nearer line.
fn add_tips(
  edit lines: [Line],
  half: [Span],
  crossings: [Band],
  nearer: Size,
  farther: Size,
  frame: Frame,
  machine: Machine,
) {
  var for_nearer = List<Span>(), for_farther = List<Span>()
  for tip in spans.difference(half, crossings[farther].base) {
    // A corner that only just sticks out past the farther line isn't worth a row of its own.
    is_stub = tip.length() <= machine.thread_width / 2
      and spans.within(crossings[nearer].base, tip).is_empty()
      and not spans.within(crossings[farther].base, tip).is_empty()
    if is_stub { for_farther.push(tip) } else { for_nearer.push(tip) }
  }

  // Beside the hoop's edge, the nearer line may be out of reach.
  for_farther.append(spans.difference(for_nearer, reach(lines[nearer], frame, machine)))
  lines[nearer].add(for_nearer)
  lines[farther].add(for_farther)
}

// Says whether the thread on a hole's edges would close it. Twice the area over the perimeter is
// the width of a slit, and the radius of a round hole.
fn is_thin(hole: [Point], machine: Machine) -> Bool {
  var double_area = 0.0, perimeter = 0.0
  for i, from in hole {
    to = hole[(i + 1) % hole.size]
    double_area += F64(from.x * to.y - from.y * to.x)
    perimeter += F64(from.squared_distance(to)).sqrt()
  }

  double_area.abs() < 1.5 * F64(machine.thread_width) * perimeter
}

// Cuts back each line whose thread would touch the hole, unless that would lose a wall or a tip.
fn keep_open(edit lines: [Line], hole: [Point], frame: Frame, spacing: Int, machine: Machine) {
  width = machine.thread_width
  cuts = cuts_for(lines, hole, frame, machine)

  // A tip between two arms of the hole could be cut away whole, so each cut has to be beside
  // something that stays.
  var anchored = List<(Int, List<Span>)>()
  for i, cut in cuts {
    var anchors = List<Span>()
    for j in lines_over(lines, spans.between(lines[i].v, lines[i].v).outset(max(spacing, width))) {
      staying = spans.difference(lines[j].spans, cuts.get(j) else [])
      anchors.append(staying.map(span => span.outset(width)))
    }

    anchored.push((i, spans.intersection(cut, spans.union(anchors))))
  }

  for (i, cut) in anchored { lines[i].remove(cut) }
}

// Returns what to clear from each line, by the line's index. It always leaves a wall.
fn cuts_for(lines: [Line], hole: [Point], frame: Frame, machine: Machine) -> Map<Int, List<Span>> {
  radius = machine.thread_width / 2
  extent = extent_across(hole, frame) else return Map()
  var shadows = Map<Int, List<Span>>()
  for i in lines_over(lines, extent.outset(radius)) {
    // These bands may overlap, so they can't share a scanner.
    var scanner = Scanner(frame, hole, [])
    shadows[i] = scanner.band(lines[i].v - radius, lines[i].v + radius).touched
  }

  var cuts = Map<Int, List<Span>>()
  for i, shadow in shadows {
    inner = refilled(lines, shadows, i).filter_map(span => span.inset(radius))
    flanked = spans.intersection(refilled(lines, shadows, i - 1), refilled(lines, shadows, i + 1))
    wanted = shadow.map(span => span.outset(radius).grown_to(min_opening(machine)))
    cuts[i] = spans.intersection(spans.union(wanted), spans.intersection(inner, flanked))
  }

  cuts
}

// Returns what a line would have without the hole.
fn refilled(lines: [Line], shadows: Map<Int, List<Span>>, index: Int) -> List<Span> {
  spans.union((lines.get(index)?.spans else []) + (shadows.get(index) else []))
}

fn lines_over(lines: [Line], extent: Span) -> List<Int> {
  first = lines.partition_point(line => line.v < extent.start)
  List.filled_by(lines[first..].partition_point(line => line.v <= extent.end), i => first + i)
}
