// Random designs whose outlines cross themselves and each other.

import random { Rng }

import ./draw { pick }
import ./job { Job }
import /src/design { Fabric, Shape, Texture, Underlay }
import /src/machine { Machine, Point }
import /tests/models/cloth

// A coarse grid makes corners and edges coincide, and puts them on the hoop's edge.
fn random_ring(edit rng: Rng, size: Int) -> List<Point> {
  grid = pick(edit rng, [1, 1, 200, size / 4])
  (left, bottom) = (rng.below(12_001 - size) - 6_000, rng.below(12_001 - size) - 6_000)
  var corners = List<Point>()
  for _ in 0..3 + rng.below(7) {
    (x, y) = (rng.below(size / grid + 1) * grid, rng.below(size / grid + 1) * grid)
    corners.push(Point { x: left + x, y: bottom + y })
  }

  corners
}

fn random_shape(edit rng: Rng) -> Shape {
  outline = random_ring(edit rng, pick(edit rng, [12_000, 12_000, 6_000, 1_000]))
  var holes = List<List<Point>>()
  for _ in 0..rng.below(4) {
    holes.push(random_ring(edit rng, pick(edit rng, [8_000, 4_000, 600])))
  }

  Shape {
    color: u32(pick(edit rng, [1, 1, 2])),
    outline,
    holes,
    angle: if rng.below(3) == 0 { 45 * rng.below(8) } else { rng.below(720) - 360 },
    spacing: pick(edit rng, [251, 400, 400, 401, 1_200]),
    stitch_length: pick(edit rng, [1_000, 3_500, 20_000]),
    texture: pick(edit rng, Texture.all),
  }
}

// Each shape has something to sew.
pub fn random_job(edit rng: Rng, shape_count: Int) -> Job {
  underlay = Underlay { spacing: pick(edit rng, [700, 2_000]), inset: pick(edit rng, [0, 400]) }
  fabric = Fabric {
    pull: pick(edit rng, [0, 150, 450]),
    underlay: if rng.below(4) > 0 { underlay } else { none },
  }

  machine = Machine {
    hoop_width: 12_000,
    hoop_height: pick(edit rng, [12_001, 30_000]),
    max_stitch: pick(edit rng, [1_000, 4_000, 12_100]),
    thread_width: pick(edit rng, [400, 400, 451]),
  }

  var shapes = List<Shape>()
  while shapes.size < shape_count {
    shape = random_shape(edit rng)
    if cloth.edge_dots(shape).size > 20 { shapes.push(shape) }
  }

  Job { shapes, fabric, machine }
}
