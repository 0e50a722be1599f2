// Decides which shapes are left to the cloth. One of the cloth's color still has to be sewn if the
// cloth wouldn't show in its place.

import ./crowding
import ./design { Fabric, Shape }
import ./frame { Frame }
import ./geometry
import ./layers { Bounds }
import ./machine { Machine, Point }
import ./mask { Mask }
import ./patch { Patch }
import ./scan { Scanner }

// Returns the indexes of the shapes that aren't left to the cloth, in order. `patches` has a list
// for each shape, and none is empty.
pub fn shapes_to_sew(
  shapes: [Shape],
  patches: [List<Patch>],
  fabric: Fabric,
  machine: Machine,
) -> List<Size> {
  claim every index in result { index < shapes.size }
  claim every j in 0..result.size {
    every i in 0..j { result[i] < result[j] }
  }

  claim every i, shape in shapes { may_be_left(shape, fabric) or result.has(i) }

  // A shape that's left would have covered none that's sewn.
  claim every i, shape in shapes {
    result.has(i) or every earlier in result {
      earlier > i
        or not Footprint(shapes[earlier], fabric, machine)
          .overlaps(Footprint(shape, fabric, machine))
    }
  }

  // Nothing is sewn before the first shape that has to be.
  claim if result.first() is some(index) { not may_be_left(shapes[index], fabric) }

  if not shapes.any(shape => is_candidate(shape, fabric)) {
    return List.filled_by(shapes.size, i => i)
  }

  footprints = shapes.map(shape => Footprint(shape, fabric, machine))
  var sewn = List<Size>(), threads = Map<Size, Mask>()
  for index, shape in shapes {
    if not is_candidate(shape, fabric)
        or sewn.any(earlier => footprints[earlier].overlaps(footprints[index])) {
      sewn.push(index)
      continue
    }

    neighbors = sewn.filter(earlier => {
      shapes[earlier].color != shape.color and footprints[earlier].may_reach(footprints[index])
    })

    if crowding.is_spoiled_by(shape, neighbors, patches, fabric, machine, edit threads) {
      sewn.push(index)
    }
  }

  sewn
}

fn is_candidate(shape: Shape, fabric: Fabric) -> Bool {
  fabric.color == shape.color and not shape.is_sewn_whole
}

// A shape's area, with rough outlines of it that save looking at what's far from another's.
type Footprint {
  outline: [Point],
  bounds: Bounds,
  holes: List<Hole>,
  // No thread, with its margin, goes farther than this past an edge.
  reach: Size,
  // The cells of a grid that are within that reach of an edge, and some others near them.
  border: Set<(Int, Int)>,
}

type Hole { ring: [Point], bounds: Bounds }

fn Footprint.new(shape: Shape, fabric: Fabric, machine: Machine) -> Footprint {
  reach = fabric.pull + shape.spacing + 2 * machine.thread_width
  var holes = List<Hole>(), border = Set<(Int, Int)>()
  add_cells(edit border, shape.outline, reach)
  for ring in shape.holes {
    if ring.is_empty() { continue }
    holes.push(Hole { ring, bounds: layers.bounds_of(ring) })
    add_cells(edit border, ring, reach)
  }

  Footprint {
    outline: shape.outline,
    bounds: layers.bounds_of(shape.outline),
    holes,
    reach,
    border,
  }
}

// This only affects the time and memory that are taken.
const cell_size = 3_000

fn add_cells(edit cells: Set<(Int, Int)>, ring: [Point], reach: Size) {
  // Each point of an edge is within half a cell of a step, along both axes.
  radius = reach + cell_size / 2 + 1
  for (from, to) in geometry.edges_of(ring) {
    steps = max((to.x - from.x).abs(), (to.y - from.y).abs()) / cell_size + 1
    for step in 0..steps {
      x = from.x + (to.x - from.x) * step / steps
      y = from.y + (to.y - from.y) * step / steps
      for column in (x - radius).floor_div(cell_size)..=(x + radius).floor_div(cell_size) {
        for row in (y - radius).floor_div(cell_size)..=(y + radius).floor_div(cell_size) {
          cells.add((column, row))
        }
      }
    }
  }
}

// Says whether its thread could be on a shape that it doesn't overlap.
fn Footprint.may_reach(self, other: Footprint) -> Bool {
  @bounds.outset(@reach).meets(other.bounds) and @border.has_any(other.border)
}

fn Footprint.overlaps(self, other: Footprint) -> Bool {
  if not @bounds.meets(other.bounds) { return false }
  (x, y) = (@bounds.x.nearest_part(other.bounds.x), @bounds.y.nearest_part(other.bounds.y))
  scan.share_area(
    x,
    y,
    frame => (@scanner_in(frame, other.bounds), other.scanner_in(frame, @bounds)),
  )
}

// It's only right within the window.
fn Footprint.scanner_in(self, frame: Frame, window: Bounds) -> Scanner {
  holes = @holes.filter(hole => hole.bounds.meets(window)).map(hole => copy hole.ring)
  Scanner(frame, @outline, holes)
}

pub spec fn may_be_left(shape: Shape, fabric: Fabric) -> Bool {
  fabric.color is some(color) and shape.color == color and not shape.is_sewn_whole
}
