// Decides which shapes are left to the cloth. One of the cloth's color still has to be sewn if the
// cloth wouldn't show in its place.

import ./design { Fabric, Shape }
import ./frame { Frame }
import ./layers { Bounds }
import ./machine { Point }
import ./scan { Scanner }

// Returns the indexes of the shapes that aren't left to the cloth, in order. Each shape has to have
// something to sew.
pub fn shapes_to_sew(shapes: [Shape], fabric: Fabric) -> List<Size> {
  claim every index in result { index < shapes.size }
  claim every i, shape in shapes { may_be_left(shape, fabric) or result.has(i) }

  if not shapes.any(shape => is_candidate(shape, fabric)) {
    return List.filled_by(shapes.size, i => i)
  }

  footprints = shapes.map(shape => Footprint(shape))
  var sewn = List<Size>()
  for index, shape in shapes {
    if not is_candidate(shape, fabric)
        or sewn.any(earlier => footprints[earlier].overlaps(footprints[index])) {
      sewn.push(index)
    }
  }

  sewn
}

fn is_candidate(shape: Shape, fabric: Fabric) -> Bool {
  fabric.color == shape.color and not shape.is_sewn_whole
}

// A shape's area, with bounds that save scanning what's far from another's.
type Footprint { outline: [Point], bounds: Bounds, holes: List<Hole> }
type Hole { ring: [Point], bounds: Bounds }

fn Footprint.new(shape: Shape) -> Footprint {
  var holes = List<Hole>()
  for ring in shape.holes {
    if not ring.is_empty() { holes.push(Hole { ring, bounds: layers.bounds_of(ring) }) }
  }

  Footprint { outline: shape.outline, bounds: layers.bounds_of(shape.outline), holes }
}

fn Footprint.overlaps(self, other: Footprint) -> Bool {
  if not @bounds.meets(other.bounds) { return false }
  across = @bounds.y.nearest_part(other.bounds.y)
  scan.share_area(@scanner_in(other.bounds), other.scanner_in(@bounds), across)
}

// It's only right within the window.
fn Footprint.scanner_in(self, window: Bounds) -> Scanner {
  holes = @holes.filter(hole => hole.bounds.meets(window)).map(hole => copy hole.ring)
  Scanner(Frame(0), @outline, holes)
}

pub spec fn may_be_left(shape: Shape, fabric: Fabric) -> Bool {
  fabric.color is some(color) and shape.color == color and not shape.is_sewn_whole
}
