// Decides which stitching later shapes hide. Part of a row is left out only if the shape is hidden
// for a spacing on each side of it, and later thread really covers all of its own.

import ./design { Cutting, Fabric, Shape }
import ./layers { Bounds }
import ./machine { Machine }
import ./mask { Mask }
import ./patch { Patch, Row }
import ./spans { Span }

// Takes each shape's patches, and returns what remains of them.
pub fn leave_out_hidden(
  shapes: [Shape],
  take patches: List<List<Patch>>,
  fabric: Fabric,
  machine: Machine,
  cutting: Cutting,
) -> List<List<Patch>> {
  all_bounds = shapes.map(shape => layers.bounds_of(shape.outline))
  var covers = List<Cover>()
  for index, shape in reverse shapes {
    bounds = all_bounds[index]

    // A cover is made from all of a shape's rows. Any that are then cut lie under later thread.
    cover = if may_hide(shape, bounds, machine, cutting)
        and all_bounds[..index].any(lower => lower.meets(bounds)) {
      cover_of(shape, bounds, patches[index], cutting)
    } else {
      none
    }

    if not shape.is_sewn_whole
        and exposure_of(shape, bounds, patches[index], covers) is some(exposure) {
      patches[index] = patch.remains_of(shape, fabric, machine, row => {
        exposure.needs(row, shape.spacing, machine.thread_width)
      })
    }

    if take cover is some(made) { covers.push(made) }
  }

  patches
}

// The places that one shape hides, and those that its thread covers.
type Cover { bounds: Bounds, hidden: Mask, thread: Mask }

fn may_hide(shape: Shape, bounds: Bounds, machine: Machine, cutting: Cutting) -> Bool {
  shape.spacing <= machine.thread_width
    and min(bounds.x.length(), bounds.y.length()) >= max(cutting.least_width, 2 * cutting.overlap)
}

fn cover_of(shape: Shape, bounds: Bounds, patches: [Patch], cutting: Cutting) -> Cover? {
  area = Mask.inside(shape)
  var hidden =
    area.shrunk(cutting.overlap).intersection(area.wide_parts(cutting.least_width.ceil_div(2)))

  // Thread can fall short of its shape, as it does round a hole that was enlarged.
  thread = Mask.inside_thread(patches)
  hidden.keep_under(thread)
  if hidden.is_empty() { none } else { Cover { bounds, hidden, thread } }
}

// The places in a shape that aren't hidden, and the part of its thread that no cover's is over.
type Exposure { places: Mask, thread: Mask }

// Returns none if nothing is hidden.
fn exposure_of(shape: Shape, bounds: Bounds, patches: [Patch], covers: [Cover]) -> Exposure? {
  first = try covers.find_where(cover => cover.bounds.meets(bounds))
  var places = Mask.around(shape), thread = Mask.around_thread(patches), is_any_hidden = false
  for cover in covers[first..] {
    if not cover.bounds.meets(bounds) { continue }
    if places.remove(cover.hidden) { is_any_hidden = true }
    _ = thread.remove(cover.thread)
  }

  if is_any_hidden { Exposure { places, thread } } else { none }
}

// Returns the spans of a row's line that still need its thread.
fn Exposure.needs(self, row: Row, spacing: Size, thread_width: Size) -> List<Span> {
  (line, radius) = (spans.between(row.v, row.v), thread_width.ceil_div(2))

  // A row stands for tips that are up to a spacing away.
  places = @places.shadow_in(row.drawn.outset(mask.rounding), line.outset(spacing))
  places.map(span => span.outset(mask.rounding))
    + @thread.shadow_in(row.sewn.outset(radius), line.outset(radius))
}
