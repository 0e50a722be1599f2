// A mask is an area of the cloth, held as thin slices along a frame's rows. An edge seldom falls
// between two slices, so each function says which way it errs.

part regions

import graph { UnionFind }

import ./design { Shape }
import ./frame { Frame, Place }
import ./geometry { half_chord }
import ./scan { Band, Scanner }
import ./spans { Span }

// Slice n is from `bottom + n * step` to the next one. All their spans lie in `along`.
pub type Mask { frame: Frame, bottom: Int, step: Size, along: Span, slices: List<List<Span>> }

pub fn Mask.new(frame: Frame, bottom: Int, step: Size, take slices: List<List<Span>>) -> Mask {
  ends = slices.flat_map(slice => slice.flat_map(span => [span.start, span.end]))
  Mask { frame, bottom, step, along: spans.around(ends) else spans.between(0, 0), slices }
}

// How thick a shape's slices are. The errors of four of them, added up, are still within what's
// allowed for the finest thread and spacing.
pub const grain = 35
const slice_errors = 4 * grain

// Returns no less than an upright box. Its slices fall in the same places whatever its size, so
// that a design is cut alike in any hoop.
pub fn Mask.around_box(x: Span, y: Span) -> Mask {
  (first, end) = (y.start.floor_div(grain), y.end.ceil_div(grain))
  Mask(Frame(0), first * grain, grain, List.filled_by(end - first, _ => [x]))
}

// Returns no more than the shape. It has an empty slice below it, and another above.
pub fn Mask.inside(shape: Shape) -> Mask { sliced(shape, Frame(0), band => band.solid) }

// Returns no less than the shape.
pub fn Mask.around(shape: Shape) -> Mask { sliced(shape, Frame(shape.angle), band => band.touched) }

fn sliced(shape: Shape, frame: Frame, part_of: fn(Band) -> List<Span>) -> Mask {
  extent = frame.extent_across(shape.outline) else panic("it has something to sew")
  bottom = extent.start - grain
  var scanner = Scanner(frame, shape.outline, shape.holes)
  slices = List.filled_by(extent.length().ceil_div(grain) + 2, i => {
    part_of(scanner.band(bottom + i * grain, bottom + (i + 1) * grain))
  })

  Mask(frame, bottom, grain, slices)
}

// Adds a span to each slice that overlaps some values of v. `span_in` is given the slice's own.
pub fn Mask.add(edit self, across: Span, span_in: fn(Span) -> Span) {
  over = @slices_over(across)
  for i in over.start..over.end {
    span = span_in(@band(i))
    spans.add(edit @slices[i], span)
    @along = @along.joined(span)
  }
}

pub fn Mask.is_empty(self) -> Bool { @slices.all(slice => slice.is_empty()) }

// Says whether it's so thin that it could be nothing but the errors of its slices.
pub fn Mask.is_sliver(self) -> Bool { @shrunk(slice_errors).is_empty() }

// Returns no more than the places that have the mask all round them, out to `radius`.
pub fn Mask.shrunk(self, radius: Size) -> Mask {
  everywhere = spans.between(Int.min_value() / 4, Int.max_value() / 4)
  outside = @slices.map(slice => spans.difference([everywhere], slice))

  // Two slices are taken at their nearest, so those that touch are no distance apart.
  reaches = List.filled_by(if radius > 0 { radius.ceil_div(@step) + 1 } else { 0 }, apart => {
    half_chord(radius, max(apart - 1, 0) * @step) + 1
  })

  @clear_of(outside, reaches)
}

// Returns no more than the places that are in a circle of this radius that fits in the mask.
pub fn Mask.wide_parts(self, radius: Size) -> Mask {
  narrow = @beyond(@shrunk(radius), radius)
  @combined(narrow, (all, thin) => spans.difference(all, thin))
}

// Returns no less than the places that are farther than `radius` from all of another mask. The two
// have to be sliced alike.
pub fn Mask.beyond(self, other: Mask, radius: Size) -> Mask {
  reaches = List.filled_by(radius / @step + 1, apart => half_chord(radius, apart * @step))
  @clear_of(other.slices, reaches)
}

// The two have to be sliced alike.
pub fn Mask.intersection(self, other: Mask) -> Mask {
  @combined(other, (mine, its) => spans.intersection(mine, its))
}

fn Mask.combined(self, other: Mask, combine: fn([Span], [Span]) -> List<Span>) -> Mask {
  slices = List.filled_by(@slices.size, i => combine(@slices[i], other.slices[i]))
  Mask(@frame, @bottom, @step, slices)
}

// Takes away what's near some other slices. A span that's n slices away reaches `reaches[n]` past
// its ends.
fn Mask.clear_of(self, others: [List<Span>], reaches: [Int]) -> Mask {
  var slices = @slices
  for i in 0..slices.size {
    for apart, reach in reaches {
      if slices[i].is_empty() { break }
      for j in [i - apart, i + apart] {
        for span in others.get(j) else continue { spans.remove(edit slices[i], span.outset(reach)) }
      }
    }
  }

  Mask(@frame, @bottom, @step, slices)
}

// Returns where the mask has anything in a rectangle of its own frame, as spans along the rows.
pub fn Mask.shadow_in(self, along: Span, across: Span) -> List<Span> {
  over = @slices_over(across)
  spans.union(@slices[over.start..over.end].flat_map(slice => spans.within(slice, along)))
}

// Places are rounded to whole micrometers on the way from one frame to another.
pub const rounding = 2

// Takes away no more than what's under another mask, which may lie in any direction.
pub fn Mask.remove(edit self, cover: Mask) {
  (along, across) = cover.window_in(@frame)
  for part in @parts_off_rim(cover, along, @slices_over(across)) {
    if part.is_under { spans.remove(edit @slices[part.slice], part.span) }
  }
}

// Crops it to another mask, and keeps what that one's rim crosses. So what's left is no less than
// the part that they share. Says whether anything was taken away.
pub fn Mask.crop_keeping_rim(edit self, other: Mask) -> Bool {
  parts = @parts_off_rim(other, @along, spans.between(0, @slices.size))
  for part in parts {
    if not part.is_under { spans.remove(edit @slices[part.slice], part.span) }
  }

  parts.any(part => not part.is_under)
}

// The same crop, but it drops what the rim crosses. So what's left is no more than the part that
// they share.
pub fn Mask.crop_dropping_rim(edit self, other: Mask) {
  parts = @parts_off_rim(other, @along, spans.between(0, @slices.size))
  for edit slice in @slices { slice.clear() }
  for part in parts {
    if part.is_under { @slices[part.slice].push(part.span) }
  }
}

// What another mask's rim doesn't cross is all under it, or all clear of it.
type Part { slice: Size, span: Span, is_under: Bool }

// `over` has the indexes of the slices to look at.
fn Mask.parts_off_rim(self, other: Mask, along: Span, over: Span) -> List<Part> {
  var crossed = List.filled(over.length(), List<Span>())
  other.trace_rim(self, (start, end) => {
    (from, to) = (other.seen_in(@frame, start), other.seen_in(@frame, end))
    touched = @slices_over(spans.between(from.v, to.v).outset(rounding)).overlap(over) else return
    for i in touched.start..touched.end {
      part = geometry.part_of_line(from, to, @band(i).outset(rounding))
      crossed[i - over.start].push(part.outset(rounding))
    }
  })

  var parts = List<Part>()
  for i in over.start..over.end {
    rim = spans.union(crossed[i - over.start].take())
    for span in spans.difference(spans.within(@slices[i], along), rim) {
      middle = @seen_in(other.frame, Place { u: span.middle(), v: @band(i).middle() })
      parts.push(Part { slice: i, span, is_under: other.has(middle) })
    }
  }

  parts
}

// Visits each straight line of the mask's outline, as far as it could meet another mask.
fn Mask.trace_rim(self, other: Mask, visit: fn(Place, Place)) {
  (along, across) = other.window_in(@frame)
  over = @slices_over(across)
  var below = List<Span>()
  for i in over.start..=over.end {
    slice = if i < over.end { spans.within(@slices[i], along) } else { [] }
    (low, high) = (@band(i).start, @band(i).end)
    for step in spans.difference(slice, below) + spans.difference(below, slice) {
      visit(Place { u: step.start, v: low }, Place { u: step.end, v: low })
    }

    for span in slice {
      for u in [span.start, span.end] { visit(Place { u, v: low }, Place { u, v: high }) }
    }

    below = slice
  }
}

// Returns the values of u and of v that the mask takes in another frame, with enough to spare that
// an outline that's cropped to them gains no line beside the mask.
fn Mask.window_in(self, other: Frame) -> (Span, Span) {
  corners = [@along.start, @along.end].flat_map(u => {
    [@bottom, @band(@slices.size).start].map(v => @frame.point(Place { u, v }))
  })

  (along, across) = other.extents_of(corners) else panic("there are four corners")
  (along.outset(grain), across.outset(grain))
}

fn Mask.seen_in(self, other: Frame, place: Place) -> Place { other.place(@frame.point(place)) }

pub fn Mask.has(self, place: Place) -> Bool {
  slice = @slices.get((place.v - @bottom).floor_div(@step)) else return false
  slice.get(slice.partition_point(span => span.end < place.u)) is some(span) and span.has(place.u)
}

fn Mask.band(self, index: Int) -> Span {
  spans.between(@bottom + index * @step, @bottom + (index + 1) * @step)
}

// Returns the indexes of the slices that overlap some values of v. The end isn't one of them.
fn Mask.slices_over(self, across: Span) -> Span {
  all = spans.between(0, @slices.size)
  (first, end) = ((across.start - @bottom).floor_div(@step), (across.end - @bottom).ceil_div(@step))
  spans.between(all.nearest(first), all.nearest(end))
}
