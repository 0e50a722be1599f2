// A mask is an area of the cloth, held as thin slices along a frame's rows. An edge seldom falls
// between two slices, so each function says which way it errs.

import ./design { Shape }
import ./frame { Frame }
import ./lines
import ./scan { Band, Scanner }
import ./spans { Span }

// Slice n is from `bottom + n * step` to the next one.
pub type Mask { frame: Frame, bottom: Int, step: Size, slices: List<List<Span>> }

// How thick a shape's slices are. The errors of three of them, added up, are still within what's
// allowed for the finest thread and spacing.
const grain = 40

// Returns no more than the shape. It has an empty slice below it, and another above.
pub fn Mask.inside(shape: Shape) -> Mask { sliced(shape, Frame(0), band => band.solid) }

fn sliced(shape: Shape, frame: Frame, part_of: fn(Band) -> List<Span>) -> Mask {
  extent = lines.extent_across(shape.outline, frame) else panic("it has something to sew")
  bottom = extent.start - grain
  var scanner = Scanner(frame, shape.outline, shape.holes)
  slices = List.filled_by(extent.length().ceil_div(grain) + 2, i => {
    part_of(scanner.band(bottom + i * grain, bottom + (i + 1) * grain))
  })

  Mask { frame, bottom, step: grain, slices }
}

pub fn Mask.is_empty(self) -> Bool { @slices.all(slice => slice.is_empty()) }

// Returns no more than the places that have the mask all round them, out to `radius`.
pub fn Mask.shrunk(self, radius: Size) -> Mask {
  everywhere = spans.between(Int.min_value() / 4, Int.max_value() / 4)
  outside = @slices.map(slice => spans.difference([everywhere], slice))

  // Two slices are taken at their nearest, so those that touch are no distance apart.
  reaches = List.filled_by(if radius > 0 { radius.ceil_div(@step) + 1 } else { 0 }, apart => {
    half_chord(radius, max(apart - 1, 0) * @step) + 1
  })

  @clear_of(outside, reaches)
}

// Returns no more than the places that are in a circle of this radius that fits in the mask.
pub fn Mask.wide_parts(self, radius: Size) -> Mask {
  reaches = List.filled_by(radius / @step + 1, apart => half_chord(radius, apart * @step))
  narrow = @clear_of(@shrunk(radius).slices, reaches)
  @combined(narrow, (all, thin) => spans.difference(all, thin))
}

// The two have to be sliced alike.
pub fn Mask.intersection(self, other: Mask) -> Mask {
  @combined(other, (mine, its) => spans.intersection(mine, its))
}

fn Mask.combined(self, other: Mask, combine: fn([Span], [Span]) -> List<Span>) -> Mask {
  slices = List.filled_by(@slices.size, i => combine(@slices[i], other.slices[i]))
  Mask { frame: @frame, bottom: @bottom, step: @step, slices }
}

// Takes away what's near some other slices. A span that's n slices away reaches `reaches[n]` past
// its ends.
fn Mask.clear_of(self, others: [List<Span>], reaches: [Int]) -> Mask {
  var slices = @slices
  for i in 0..slices.size {
    for apart, reach in reaches {
      if slices[i].is_empty() { break }
      for j in [i - apart, i + apart] {
        for span in others.get(j) else continue { spans.remove(edit slices[i], span.outset(reach)) }
      }
    }
  }

  Mask { frame: @frame, bottom: @bottom, step: @step, slices }
}

// Returns half of a circle's width at this distance from its middle, rounded down.
fn half_chord(radius: Size, distance: Size) -> Size {
  (radius * radius - distance * distance).isqrt()
}

// Says whether a place, unrounded and in the mask's own frame, is in the mask.
fn Mask.has(self, u: F64, v: F64) -> Bool {
  slice = @slices.get(@slice_at(frame.rounded(v.floor()))) else return false
  at = frame.rounded(u)
  not spans.within(slice, spans.between(at, at)).is_empty()
}

fn Mask.slice_at(self, v: Int) -> Int { (v - @bottom).floor_div(@step) }
