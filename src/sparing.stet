// Decides which shapes are left to the cloth. One of the cloth's color still has to be sewn if the
// cloth wouldn't show in its place.

import ./design { Fabric, Shape }
import ./frame { Frame }
import ./layers { Bounds }
import ./machine { Machine, Point }
import ./mask { Mask }
import ./patch { Patch }
import ./scan { Scanner }

// Returns the indexes of the shapes that aren't left to the cloth, in order. `patches` has a list
// for each shape, and none is empty.
pub fn shapes_to_sew(
  shapes: [Shape],
  patches: [List<Patch>],
  fabric: Fabric,
  machine: Machine,
) -> List<Size> {
  claim every index in result { index < shapes.size }
  claim every i, shape in shapes { may_be_left(shape, fabric) or result.has(i) }

  if not shapes.any(shape => is_candidate(shape, fabric)) {
    return List.filled_by(shapes.size, i => i)
  }

  footprints = shapes.map(shape => Footprint(shape))
  thread_bounds = patches.map(pieces => bounds_of_thread(pieces, machine))
  var sewn = List<Size>(), threads = Map<Size, Mask>()
  for index, shape in shapes {
    if not is_candidate(shape, fabric)
        or sewn.any(earlier => footprints[earlier].overlaps(footprints[index])) {
      sewn.push(index)
      continue
    }

    neighbors = sewn.filter(earlier => {
      shapes[earlier].color != shape.color
        and thread_bounds[earlier].meets(footprints[index].bounds)
    })

    if is_closed_over(shape, neighbors, patches, fabric, machine, edit threads) { sewn.push(index) }
  }

  sewn
}

// Rows end past their own shape's edge. This says whether those of the neighbors would take a fine
// line or a long tip from this one, and not just a border. `threads` has the masks that were made
// so far, by each neighbor's index.
fn is_closed_over(
  shape: Shape,
  neighbors: [Size],
  patches: [List<Patch>],
  fabric: Fabric,
  machine: Machine,
  edit threads: Map<Size, Mask>,
) -> Bool {
  if neighbors.is_empty() { return false }
  places = Mask.around(shape)
  var clear = copy places
  for i in neighbors {
    edit thread = threads.get_or_insert_by(i, () => Mask.around_thread(patches[i], margin(machine)))
    clear.remove(thread)
  }

  // This lets a corner be about as sharp as a five-pointed star's.
  not places.beyond(clear, 4 * (fabric.pull + machine.thread_width)).is_empty()
}

// Cloth that's any nearer to a thread is too little to be seen, as it is between the ends of rows.
fn margin(machine: Machine) -> Size { machine.thread_width / 4 }

fn bounds_of_thread(patches: [Patch], machine: Machine) -> Bounds {
  boxes = patches.map(each => layers.layer_of(each, machine.thread_width).bounds)
  layers.bounds_of(boxes.flat_map(box => box.corners())).outset(margin(machine))
}

fn is_candidate(shape: Shape, fabric: Fabric) -> Bool {
  fabric.color == shape.color and not shape.is_sewn_whole
}

// A shape's area, with bounds that save scanning what's far from another's.
type Footprint { outline: [Point], bounds: Bounds, holes: List<Hole> }
type Hole { ring: [Point], bounds: Bounds }

fn Footprint.new(shape: Shape) -> Footprint {
  var holes = List<Hole>()
  for ring in shape.holes {
    if not ring.is_empty() { holes.push(Hole { ring, bounds: layers.bounds_of(ring) }) }
  }

  Footprint { outline: shape.outline, bounds: layers.bounds_of(shape.outline), holes }
}

fn Footprint.overlaps(self, other: Footprint) -> Bool {
  if not @bounds.meets(other.bounds) { return false }
  across = @bounds.y.nearest_part(other.bounds.y)
  scan.share_area(@scanner_in(other.bounds), other.scanner_in(@bounds), across)
}

// It's only right within the window.
fn Footprint.scanner_in(self, window: Bounds) -> Scanner {
  holes = @holes.filter(hole => hole.bounds.meets(window)).map(hole => copy hole.ring)
  Scanner(Frame(0), @outline, holes)
}

pub spec fn may_be_left(shape: Shape, fabric: Fabric) -> Bool {
  fabric.color is some(color) and shape.color == color and not shape.is_sewn_whole
}
