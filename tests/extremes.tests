// Tries designs that fit their hoop, with settings from the ends of their ranges.

import random { Rng }

import ./helpers/draw { pick }
import ./helpers/job { Job }
import ./models/cloth { Dot }
import ./models/finish
import /fillstitch { plan, plan_cut }
import /src/design { Cutting, Fabric, Shape, Underlay }
import /src/drawing { ring }
import /src/machine { Machine, Point }

// Half of the values are on the hoop's edge, or within a few micrometers of it.
fn random_coordinate(edit rng: Rng, hoop_size: Int) -> Int {
  limit = hoop_size / 2
  distance = if rng.below(2) == 0 {
    limit - pick(edit rng, [0, 0, 1, 30])
  } else {
    rng.below(limit + 1)
  }

  if rng.below(3) == 0 { -distance } else { distance }
}

fn random_ring(edit rng: Rng, machine: Machine) -> List<Point> {
  var corners = List<Point>()
  for _ in 0..2 + rng.below(4) {
    x = random_coordinate(edit rng, machine.hoop_width)
    corners.push(Point { x, y: random_coordinate(edit rng, machine.hoop_height) })
  }

  corners
}

fn random_shape(edit rng: Rng, machine: Machine) -> Shape {
  var holes = List<List<Point>>()
  for _ in 0..rng.below(3) { holes.push(random_ring(edit rng, machine)) }
  Shape {
    color: u32(rng.below(2)),
    outline: random_ring(edit rng, machine),
    holes,
    angle: if rng.below(2) == 0 { pick(edit rng, [0, 1, 45, 89, 90, 179]) } else { rng.below(180) },
    spacing: pick(edit rng, [100, 400, 2_000, 20_000]),
    stitch_length: pick(edit rng, [1_000, 100_000]),
  }
}

fn random_job(seed: u32) -> Job {
  var rng = random.new(seed)
  machine = Machine {
    hoop_width: pick(edit rng, [1_000, 1_001, 9_000]),
    hoop_height: pick(edit rng, [1_000, 4_001, 9_000]),
    max_stitch: pick(edit rng, [1_000, 100_000]),
    thread_width: pick(edit rng, [100, 401, 2_000]),
  }

  underlay = Underlay { spacing: pick(edit rng, [500, 20_000]), inset: pick(edit rng, [0, 5_000]) }
  fabric = Fabric { pull: pick(edit rng, [0, 1, 5_000]), underlay }
  var shapes = List<Shape>()
  for _ in 0..1 + rng.below(3) { shapes.push(random_shape(edit rng, machine)) }
  Job { shapes, fabric, machine }
}

test "a design that fits is sewn out to its tips, unless a shape has nothing to sew" (seed: u32) {
  Job { shapes, fabric, machine, .. } = random_job(seed)
  run = plan(shapes, fabric, machine) catch problem {
    expect problem is :nothing_to_sew(index)
      and cloth.reachable_dots(shapes[index], machine).is_empty()
    return
  }

  expect cloth.find_showing(run, machine.thread_width) == none
  expect finish.find_showing(run, shapes, fabric, machine) == none
  for shape in shapes {
    fill = cloth.threads_of(run).filter(each => each.purpose is :fill and each.color == shape.color)
    for spot in cloth.reachable_dots(shape, machine) {
      limit = cloth.farthest_from_row(shape, spot, machine.thread_width)
      expect fill.any(thread => thread.is_near(spot, limit))
    }
  }
}

test "a design that fits can be cut at any settings, and its travel stays hidden" (
  seed: u32,
  cutting: Cutting,
) {
  Job { shapes, fabric, machine, .. } = random_job(seed)
  _ = plan(shapes, fabric, machine) catch _ { return }
  for settings in [cutting, Cutting { overlap: 0, least_width: 0 }] {
    run = plan_cut(shapes, fabric, machine, settings)
    expect cloth.find_showing(run, machine.thread_width) == none
    expect finish.find_showing(run, shapes, fabric, machine) == none
  }
}

test "a thin wall along the hoop's edge isn't cut away for the hole beside it" {
  outline = ring([(470, 4_499), (-235, 4_500), (500, 1_067)])
  hole = ring([(470, -2_703), (12, 2_008), (-500, 3_647), (-500, -1_795), (470, 4_356)])
  shape = Shape { color: 1, outline, holes: [hole], angle: 56, spacing: 100 }
  machine = Machine { hoop_width: 1_001, hoop_height: 9_000, max_stitch: 1_000, thread_width: 401 }
  threads = cloth.threads_of(plan([shape], Fabric { pull: 0 }, machine))
  wall = Dot { x: 471.0, y: 1_204.0 }
  expect threads.any(thread => thread.is_near(wall, cloth.farthest_from_row(shape, wall, 401)))
}
