// Lays evenly spaced lines over a shape, and decides which parts of them get thread. Sampling the
// shape along each line would lose any tip or hole that falls between two, so those are put back.

import ./design { Shape }
import ./frame { Frame, rounded }
import ./machine { Machine, Point }
import ./scan { Band, Scanner }
import ./spans { Span }

pub data Line {
  v: Int,
  spans: List<Span>,
  // Where the shape reaches without a break from this line to the next.
  solid: List<Span>,
  // Where the shape is, halfway to the next line.
  seam: List<Span>,
}

fn Line.add(edit self, more: [Span]) { @spans = spans.union(copy @spans + more) }

// A hole has to be this wide to be seen between the threads on its edges.
pub fn min_opening(machine: Machine) -> Int { 2 * machine.thread_width }

pub fn lay(shape: Shape, frame: Frame, machine: Machine) -> List<Line> {
  extent = extent_across(shape.outline, frame) else return []
  levels = levels_over(extent, shape.spacing)
  (rise, drop) = (shape.spacing / 2, shape.spacing.ceil_div(2))
  var scanner = Scanner(frame, shape.outline, shape.holes)
  var below = List<Band>(), above = List<Band>()
  for v in levels {
    below.push(scanner.band(v - drop, v))
    above.push(scanner.band(v, v + rise))
  }

  var lines = List<Line>()
  for i, v in levels {
    lines.push(Line { v, spans: above[i].base, solid: [], seam: [] })
  }

  for i in 0..lines.size {
    // What neither of two lines crosses is a tip, and goes to the nearer line.
    lower_tips = spans.difference(below[i].touched, above.get(i - 1)?.base else [])
    upper_tips = spans.difference(above[i].touched, above.get(i + 1)?.base else [])
    add_in_hoop(edit lines, lower_tips, i, i - 1, frame, machine)
    add_in_hoop(edit lines, upper_tips, i, i + 1, frame, machine)
    if below.get(i + 1) is some(next) {
      lines[i].solid = spans.intersection(above[i].solid, next.solid)
      lines[i].seam = next.base
    }
  }

  for hole in shape.holes { keep_open(edit lines, hole, frame, shape.spacing, machine) }
  for edit line in lines {
    line.spans = spans.intersection(line.spans, reach(line, frame, machine))
  }

  lines
}

fn extent_across(ring: [Point], frame: Frame) -> Span? {
  levels = ring.map(point => rounded(frame.turn(point).1))
  spans.between(try levels.min(), try levels.max())
}

// The lines are centered, so that both sides of a symmetrical shape come out alike.
fn levels_over(extent: Span, spacing: design.Spacing) -> List<Int> {
  count = max(extent.length().ceil_div(spacing), 1)
  first = extent.start + (extent.length() - (count - 1) * spacing) / 2
  List.filled_by(count, i => first + i * spacing)
}

fn reach(line: Line, frame: Frame, machine: Machine) -> List<Span> {
  if frame.reach(line.v, machine) is some(span) { [span] } else { [] }
}

// Beside the hoop's edge the nearer line may be out of reach, and then the farther one is used.
fn add_in_hoop(
  edit lines: [Line],
  tips: [Span],
  nearer: Size,
  farther: Int,
  frame: Frame,
  machine: Machine,
) {
  lines[nearer].add(tips)
  if 0 <= farther < lines.size {
    out_of_reach = spans.difference(tips, reach(lines[nearer], frame, machine))
    lines[farther].add(out_of_reach)
  }
}

// Enlarges a hole that the thread would otherwise close.
fn keep_open(edit lines: [Line], hole: [Point], frame: Frame, spacing: Int, machine: Machine) {
  extent = extent_across(hole, frame) else return
  opening = min_opening(machine)
  var scanner = Scanner(frame, hole, [])
  var cuts = List<(Size, List<Span>)>()
  if extent.length() < 2 * max(spacing, machine.thread_width) {
    // It's low, so it's cut from each line whose thread would lie over its middle.
    middle = extent.middle()
    crossing = scanner.band(middle, middle + 1).base
    start = middle - machine.thread_width / 2
    for i in first_from(lines, start)..first_from(lines, start + machine.thread_width) {
      cuts.push((i, crossing))
    }
  } else {
    for i in first_from(lines, extent.start)..first_from(lines, extent.end) {
      crossing = scanner.band(lines[i].v, lines[i].v + 1).base
      if crossing.any(span => span.length() >= opening) { return }
      cuts.push((i, crossing))
    }
  }

  for (i, crossing) in cuts {
    cut = spans.union(crossing.map(span => span.grown_to(opening)))
    lines[i].spans = spans.difference(lines[i].spans, cut)
  }
}

fn first_from(lines: [Line], v: Int) -> Size { lines.partition_point(line => line.v < v) }
