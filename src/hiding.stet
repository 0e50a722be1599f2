// Decides which stitching later shapes hide. Part of a row is left out only if the shape is hidden
// for a spacing on each side of it, and later thread really covers all of its own.

import ./clearance
import ./coverage
import ./design { Cutting, Fabric, Shape }
import ./layers { Bounds }
import ./machine { Machine }
import ./mask { Mask }
import ./patch { Patch, Row }
import ./spans { Span }

// Takes each shape's patches, and returns what remains of them.
pub fn leave_out_hidden(
  shapes: [Shape],
  take patches: List<List<Patch>>,
  fabric: Fabric,
  machine: Machine,
  cutting: Cutting,
) -> List<List<Patch>> {
  proved require patches.size == shapes.size and are_for(patches, machine)
  claim result.size == shapes.size and are_for(result, machine)

  // Nothing is left out of a shape that's sewn whole, or that has only open fills after it.
  claim every i in 0..shapes.size {
    if is_kept_whole(shapes, i, machine) { identical(result[i], (old patches)[i]) }
  }

  all_bounds = shapes.map(shape => layers.bounds_of(shape.outline))
  var later = Covers(machine), wide_parts = Map<Size, Mask>()
  for index, shape in reverse shapes {
    // The shapes that are still to come haven't been touched, and nor have those that stay whole.
    invariant every i in 0..shapes.size {
      if i < index or is_kept_whole(shapes, i, machine) { identical(patches[i], (old patches)[i]) }
    }

    invariant later.bounds.is_empty()
      or any i in index..shapes.size { shapes[i].spacing <= machine.thread_width }

    bounds = all_bounds[index]
    exposure = later.exposure_of(shape, bounds, patches[index])

    // It covers with all of its rows. Any that are then cut lie under later thread.
    if may_hide(shape, bounds, machine, cutting)
        and all_bounds[..index].any(lower => lower.meets(bounds)) {
      later.add(shape, bounds, patches[index], cutting)
    }

    left = exposure else continue
    if left.is_sliver()
        and is_all_hidden(shapes, all_bounds, index, machine, cutting, edit wide_parts) {
      patches[index] = []
    } else {
      patches[index] =
        patch.remains_of(shape, fabric, machine, row => { left.needs(row, shape.spacing, machine) })
    }
  }

  patches
}

fn may_hide(shape: Shape, bounds: Bounds, machine: Machine, cutting: Cutting) -> Bool {
  shape.is_dense(machine)
    and min(bounds.x.length(), bounds.y.length()) >= max(cutting.least_width, 2 * cutting.overlap)
}

// Says whether one later shape hides all of this one, by an exact measure of the overlap. The
// masks' errors would leave slivers of a shape that's only just hidden, and those would cost a
// color change. `wide_parts` has the masks that were made so far, by each cover's index.
fn is_all_hidden(
  shapes: [Shape],
  bounds: [Bounds],
  index: Size,
  machine: Machine,
  cutting: Cutting,
  edit wide_parts: Map<Size, Mask>,
) -> Bool {
  for i in index + 1..shapes.size {
    if not bounds[i].meets(bounds[index])
        or not may_hide(shapes[i], bounds[i], machine, cutting)
        or not clearance.keeps_clear(
          shapes[index],
          shapes[i],
          max(cutting.overlap - mask.rounding, 0),
        ) {
      continue
    }

    var places = Mask.around(shapes[index])
    edit wide = wide_parts.get_or_insert_by(
      i,
      () => Mask.inside(shapes[i]).wide_parts(cutting.least_radius()),
    )
    places.remove(wide)
    if places.is_empty() { return true }
  }

  false
}

// The shapes that hide something. They share two masks, so that the time for each lower shape
// doesn't grow with the depth of the stack.
type Covers {
  bounds: List<Bounds> = [],
  // What none of them hides, and what none of their rows is over.
  exposed: Mask,
  bare: Mask,
}

fn Covers.new(machine: Machine) -> Covers {
  // A thread's side can be outside the hoop.
  (x, y) = (machine.hoop_width / 2, machine.hoop_height / 2)
  margin = 2 * machine.thread_width
  cloth = Mask.around_box(spans.between(-x, x).outset(margin), spans.between(-y, y).outset(margin))
  Covers { exposed: cloth, bare: cloth }
}

fn Covers.add(edit self, shape: Shape, bounds: Bounds, patches: [Patch], cutting: Cutting) {
  area = Mask.inside(shape)
  var hidden = area.shrunk(cutting.overlap).intersection(area.wide_parts(cutting.least_radius()))
  if hidden.is_empty() { return }

  // Rows can fall short of their shape, as they do round a hole that was enlarged.
  rows = coverage.inside_rows(patches)
  hidden.crop_dropping_rim(rows)

  @bounds.push(bounds)
  @exposed.remove(hidden)
  @bare.remove(rows)
}

// The places in a shape that aren't hidden, and the parts of its rows that no cover's are over.
type Exposure { places: Mask, rows: Mask }

// Returns none if nothing is to be left out.
fn Covers.exposure_of(self, shape: Shape, bounds: Bounds, patches: [Patch]) -> Exposure? {
  if shape.is_sewn_whole or not @bounds.any(each => each.meets(bounds)) { return none }
  var places = Mask.around(shape)
  if not places.crop_keeping_rim(@exposed) { return none }

  var rows = coverage.around_rows(patches)
  _ = rows.crop_keeping_rim(@bare)
  Exposure { places, rows }
}

// Says that nothing would show without the shape, and that next to nothing of it is exposed.
fn Exposure.is_sliver(self) -> Bool {
  @rows.is_empty() and not @places.is_empty() and @places.is_sliver()
}

// Returns the spans of a row's line that still need its thread.
fn Exposure.needs(self, row: Row, spacing: Size, machine: Machine) -> List<Span> {
  (line, radius) = (spans.between(row.v, row.v), machine.outer_radius())

  // A row stands for tips that are up to a spacing away.
  places = @places.shadow_in(row.drawn.outset(mask.rounding), line.outset(spacing))
  places.map(span => span.outset(mask.rounding))
    + @rows.shadow_in(row.sewn.outset(radius), line.outset(radius))
}

pub spec fn are_for(patches: [List<Patch>], machine: Machine) -> Bool {
  every pieces in patches {
    every piece in pieces { piece.machine == machine }
  }
}

pub spec fn is_kept_whole(shapes: [Shape], index: Int, machine: Machine) -> Bool {
  0 <= index < shapes.size
    and (shapes[index].is_sewn_whole
      or every i in index + 1..shapes.size { shapes[i].spacing > machine.thread_width })
}
