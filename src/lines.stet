// Lays evenly spaced lines over a shape, and decides which parts of them get thread. Sampling the
// shape along each line would lose any tip or hole that falls between two, so those are put back.

part lemmas/lines

import ./design { Shape }
import ./frame { Frame }
import ./geometry
import ./machine { Machine, Point }
import ./scan { Band, Scanner }
import ./spans { Span, are_in_order, covers }

pub data Line {
  v: Int,
  spans: List<Span>,
  // Where the shape reaches without a break from this line to the next.
  solid: List<Span>,
  // Where the shape is, halfway to the next line.
  seam: List<Span>,
}

// What the scan finds in the half of a spacing on each side of a line, and the part of the line
// that's in the hoop.
data Level { v: Int, below: Band, above: Band, reach: List<Span> }

// A hole has to be this wide to be seen between the threads on its edges.
pub fn min_opening(machine: Machine) -> Int { 2 * machine.thread_width }

// Enlarging a thin hole clears no thread that's farther from it than this: half of the opening
// along a line, and half a thread's width across the lines. That comes to one and a half threads.
pub fn max_enlargement(machine: Machine) -> Size {
  min_opening(machine) / 2 + machine.inner_radius()
}

pub fn lay(shape: Shape, frame: Frame, machine: Machine) -> List<Line> {
  claim every line in result { line.is_sound(frame, machine) }
  claim every i in 1..result.size { result[i].v == result[i - 1].v + shape.spacing }

  spec levels = scan_levels(shape, frame, machine)
  claim result.size == levels.size

  // Holes stay open: a line has thread only where some of the shape is within one spacing of it.
  claim keeps_to_shape(result, levels)

  // Tips are filled, and whatever the thin holes then take away is beside thread that stays.
  claim stays_beside(result, lines_on(levels, frame, machine), shape.spacing, machine.thread_width)
  claim if not shape.holes.any(hole => is_thin(hole, machine)) {
    fills_bands(result, levels, result.size - 1)
  }

  var lines = lines_on(scan_levels(shape, frame, machine), frame, machine)

  // This comes last, so that a cut never counts on a wall that the hoop then takes away.
  thin_holes = shape.holes.filter(hole => is_thin(hole, machine))
  keep_open(edit lines, thin_holes, frame, shape.spacing, machine)

  lines
}

fn scan_levels(shape: Shape, frame: Frame, machine: Machine) -> List<Level> {
  claim every level in result { level.is_sound(frame, machine) }
  claim every j in 0..result.size {
    every i in 0..j { result[i].v < result[j].v }
  }

  claim every i in 1..result.size { result[i].v == result[i - 1].v + shape.spacing }

  extent = frame.extent_across(shape.outline) else return []
  (rise, drop) = (shape.spacing / 2, shape.spacing.ceil_div(2))
  var scanner = Scanner(frame, shape.outline, shape.holes), levels = List<Level>()
  heights = levels_over(extent, shape.spacing)
  for at, v in heights {
    invariant levels.size == at
      and every i, level in levels { level.v == heights[i] and level.is_sound(frame, machine) }

    below = scanner.band(v - drop, v)
    levels.push(Level {
      v,
      below,
      above: scanner.band(v, v + rise),
      reach: reach(v, frame, machine),
    })
  }

  levels
}

fn lines_on(levels: [Level], frame: Frame, machine: Machine) -> List<Line> {
  proved require every level in levels { level.is_sound(frame, machine) }
  claim result.size == levels.size
  claim every i, line in result { line.v == levels[i].v and line.is_sound(frame, machine) }
  claim keeps_to_shape(result, levels)

  claim fills_bands(result, levels, result.size - 1)

  var lines = levels.map(level => Line { v: level.v, spans: level.above.base, solid: [], seam: [] })
  for i in 0..lines.size - 1 {
    invariant has_bases(lines, levels) and keeps_to_shape(lines, levels)
    invariant fills_bands(lines, levels, i)

    lines[i].solid = spans.intersection(levels[i].above.solid, levels[i + 1].below.solid)
    lines[i].seam = levels[i + 1].below.base
    add_tips(edit lines, levels, i, i + 1, machine)
    add_tips(edit lines, levels, i + 1, i, machine)
  }

  for i in 0..lines.size {
    lines[i].spans = spans.intersection(lines[i].spans, levels[i].reach)
  }

  lines
}

// The lines are centered, so that both sides of a symmetrical shape come out alike. There's a spare
// one on each side, for a tip that the hoop keeps the outermost line from reaching.
fn levels_over(extent: Span, spacing: design.Spacing) -> List<Int> {
  claim every i in 1..result.size { result[i] == result[i - 1] + spacing }
  claim every j in 0..result.size {
    every i in 0..j { result[i] < result[j] }
  }

  count = max(extent.length().ceil_div(spacing), 1)
  first = extent.start + (extent.length() - (count - 1) * spacing) / 2
  List.filled_by(count + 2, i => first + (i - 1) * spacing)
}

fn reach(v: Int, frame: Frame, machine: Machine) -> List<Span> {
  claim result.size <= 1 and every span in result { frame.row_fits(v, span, machine) }

  if frame.reach(v, machine) is some(span) { [span] } else { [] }
}

// What neither of two lines crosses is a tip. This adds those in the half of the band between them
// that's beside the nearer line.
fn add_tips(edit lines: [Line], levels: [Level], nearer: Size, farther: Size, machine: Machine) {
  proved require has_bases(lines, levels) and keeps_to_shape(lines, levels)
  proved require nearer < lines.size and farther < lines.size and (nearer - farther).abs() == 1
  proved require every level in levels { level.is_in_order() }
  claim has_bases(lines, levels) and keeps_to_shape(lines, levels)
  claim has_no_more(old lines, lines)
  claim fills_half(lines, levels, nearer, farther)

  (near, far) = (levels[nearer], levels[farther])
  tips = spans.difference(near.half(nearer < farther), far.above.base)
  (for_nearer, for_farther) = share_tips(tips, near, far, machine)
  lines[nearer].add(for_nearer)
  lines[farther].add(for_farther)
}

fn Level.half(self, is_upper: Bool) -> [Span] {
  if is_upper { @above.touched } else { @below.touched }
}

// Returns the tips for the nearer line, and those for the farther one.
fn share_tips(tips: [Span], near: Level, far: Level, machine: Machine) -> (List<Span>, List<Span>) {
  proved require are_in_order(near.reach)
  claim every cell: Int {
    covers(tips, cell) == (covers(result.0, cell) or covers(result.1, cell))
  }

  claim every cell: Int {
    if covers(result.0, cell) { covers(near.reach, cell) or covers(result.1, cell) }
  }

  var for_nearer = List<Span>(), for_farther = List<Span>()
  for tip in tips {
    // A corner that only just sticks out past the farther line isn't worth a row of its own.
    is_stub = tip.length() <= machine.inner_radius()
      and spans.within(near.above.base, tip).is_empty()
      and not spans.within(far.above.base, tip).is_empty()
    if is_stub { for_farther.push(tip) } else { for_nearer.push(tip) }
  }

  // Beside the hoop's edge, the nearer line may be out of reach.
  for_farther.append(spans.difference(for_nearer, near.reach))
  (for_nearer, for_farther)
}

fn Line.add(edit self, more: [Span]) {
  claim @v == old @v and are_in_order(@spans)
  claim every cell: Int {
    covers(@spans, cell) == (covers(old @spans, cell) or covers(more, cell))
  }

  @spans = spans.union(copy @spans + more)
}

// Says whether the thread on a hole's edges would close it. Twice the area over the perimeter is
// the width of a slit, and the radius of a round hole.
pub fn is_thin(hole: [Point], machine: Machine) -> Bool {
  var double_area = 0.0, perimeter = 0.0
  for (from, to) in geometry.edges_of(hole) {
    double_area += F64(from.x * to.y - from.y * to.x)
    perimeter += F64(from.squared_distance(to)).sqrt()
  }

  double_area.abs() < 1.5 * F64(machine.thread_width) * perimeter
}

// Cuts back each line whose thread would touch a hole, unless that would lose a wall or a tip.
fn keep_open(
  edit lines: [Line],
  holes: [List<Point>],
  frame: Frame,
  spacing: Int,
  machine: Machine,
) {
  proved require are_rising(lines) and every line in lines { line.is_sound(frame, machine) }
  claim every line in lines { line.is_sound(frame, machine) }
  claim has_no_more(lines, old lines)
  claim if holes.is_empty() { lines == old lines }

  // Whatever is cut away is beside thread that stays.
  claim stays_beside(lines, old lines, spacing, machine.thread_width)

  width = machine.thread_width
  var cuts = Map<Int, List<Span>>()
  for hole in holes {
    for (i, cut) in cuts_for(lines, cuts, hole, frame, machine) {
      cuts[i] = spans.union(copy (cuts.get(i) else []) + cut)
    }
  }

  // A tip between two arms of a hole could be cut away whole, so each cut has to be beside
  // something that no hole takes.
  var anchored = List<(Int, List<Span>)>()
  for i, cut in cuts {
    invariant every each in anchored {
      is_anchored(old lines, cuts, each.0, each.1, max(spacing, width), width)
    }

    anchors = anchors_near(lines, cuts, lines[i].v, max(spacing, width), width)
    anchored.push((i, spans.intersection(cut, anchors)))
  }

  for (i, cut) in anchored {
    invariant every j, line in old lines {
      every cell: Int {
        if covers(line.spans, cell) and not covers(lines[j].spans, cell) {
          is_cut(cuts, j, cell)
            and stays_near(old lines, cuts, line.v, cell, max(spacing, width), width)
        }
      }
    }

    lines[i].spans = spans.difference(lines[i].spans, cut)
  }
}

// Returns where a line at `v` has thread near it that none of the cuts would take.
fn anchors_near(
  lines: [Line],
  cuts: Map<Int, List<Span>>,
  v: Int,
  across: Size,
  along: Size,
) -> List<Span> {
  proved require are_rising(lines) and every _, cut in cuts { are_in_order(cut) }
  claim are_in_order(result)
  claim every cell: Int {
    if covers(result, cell) { stays_near(lines, cuts, v, cell, across, along) }
  }

  var anchors = List<Span>()
  for j in lines_over(lines, spans.between(v, v).outset(across)) {
    for span in spans.difference(lines[j].spans, cuts.get(j) else []) {
      prove every cell in span.start - along..span.end + along {
        stays_near(lines, cuts, v, cell, across, along)
      } by {
        spec nearest = cell.clamp(span.start, span.end - 1)
        prove covers(lines[j].spans, nearest) and not is_cut(cuts, j, nearest)
      }

      anchors.push(span.outset(along))
    }
  }

  spans.union(anchors)
}

// Returns what to clear from each line, by the line's index. It always leaves a wall, of the thread
// that the earlier cuts have left.
fn cuts_for(
  lines: [Line],
  earlier: Map<Int, List<Span>>,
  hole: [Point],
  frame: Frame,
  machine: Machine,
) -> List<(Int, List<Span>)> {
  radius = machine.inner_radius()
  extent = frame.extent_across(hole) else return []
  near = lines_over(lines, extent.outset(radius))
  (first, last) = (near.first() else return [], near[near.size - 1])

  // This is where each line still has thread, or is bare for this hole alone.
  var refilled = Map<Int, List<Span>>(), scanner = Scanner(frame, hole, [])
  for i in first - 1..=last + 1 {
    line = lines.get(i) else continue
    inside = scanner.band(line.v, line.v + 1).base
    refilled[i] = spans.difference(spans.union(inside + line.spans), earlier.get(i) else [])
  }

  near.map(i => {
    shadow = shadow_on(lines[i].v, hole, frame, radius)
    wanted = spans.union(shadow.map(span => span.outset(radius).grown_to(min_opening(machine))))
    thread = spans.difference(lines[i].spans, earlier.get(i) else [])

    // Outside these, the line is the last thread between the hole and other bare cloth.
    inner = spans.union(shadow + thread).filter_map(span => span.inset(radius))
    flanked = spans.intersection(refilled.get(i - 1) else [], refilled.get(i + 1) else [])
    (i, spans.intersection(spans.intersection(wanted, thread), spans.intersection(inner, flanked)))
  })
}

// Returns where a hole comes within `radius` of a line. Two lines' bands may overlap, so they can't
// share a scanner.
fn shadow_on(v: Int, hole: [Point], frame: Frame, radius: Int) -> List<Span> {
  var scanner = Scanner(frame, hole, [])
  scanner.band(v - radius, v + radius).touched
}

fn lines_over(lines: [Line], extent: Span) -> List<Int> {
  claim if are_rising(lines) {
    every i in result { 0 <= i < lines.size and extent.has(lines[i].v) }
  }

  first = lines.partition_point(line => line.v < extent.start)
  List.filled_by(lines[first..].partition_point(line => line.v <= extent.end), i => first + i)
}

pub spec fn Line.is_sound(self, frame: Frame, machine: Machine) -> Bool {
  are_in_order(@spans)
    and every span in @spans { span.start < span.end and frame.row_fits(@v, span, machine) }
}
