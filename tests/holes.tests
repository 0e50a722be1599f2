// Asks for bare cloth in holes of any size and shape, that have a thick wall all round.

import random { Rng }

import ./helpers/draw { pick }
import ./models/cloth { Dot, Thread }
import /fillstitch { plan }
import /src/design { Fabric, Shape, Underlay }
import /src/drawing { box, ring, workshop }
import /src/machine { Machine, Point }

// Returns points all over a convex hole.
fn dots_in(hole: [Point]) -> List<Dot> {
  count = F64(hole.size)
  middle = Dot {
    x: F64(hole.sum(each => Int(each.x))) / count,
    y: F64(hole.sum(each => Int(each.y))) / count,
  }

  rim = cloth.edges_of(hole).flat_map(edge => edge.dots())
  [middle] + [0.25, 0.5, 0.75, 0.99].flat_map(part => {
    rim.map(spot => Thread { from: middle, to: spot }.at(part))
  })
}

// Returns how much of a convex hole has no thread over it, from 0 to 1.
fn bare_part(hole: [Point], threads: [Thread], thread_width: Int) -> F64 {
  (dots, radius) = (dots_in(hole), F64(thread_width) / 2.0)
  bare = dots.count(spot => not threads.any(thread => thread.is_near(spot, radius)))
  F64(bare) / F64(dots.size)
}

test "a thin hole with three corners stays bare" {
  hole = ring([(-100, 60), (100, 60), (0, 200)])
  shape = Shape { color: 1, outline: box(-4_000, -3_000, 4_000, 3_000), holes: [hole] }
  threads = cloth.threads_of(plan([shape], Fabric { pull: each(0, 450) }, workshop))
  expect bare_part(hole, threads, 400) == 1.0
}

test "the allowance for pull doesn't close a shallow slit in a very dense fill" {
  hole = ring([(1_615, 1_933), (539, 650), (40, 221)])
  outline = box(-4_300, -4_300, 4_300, 4_300)
  shape = Shape { color: 1, outline, holes: [hole], angle: 68, spacing: 100 }
  threads = cloth.threads_of(plan([shape], Fabric { pull: each(450, 5_000) }, workshop))
  expect bare_part(hole, threads, 400) > 0.9
}

// The corners are on an ellipse, so this can be a pinhole, a slit, a wedge or a wide opening.
fn random_hole(edit rng: Rng, thread_width: Int) -> List<Point> {
  var radii = List<F64>(), corners = List<Point>()
  for _ in 0..2 {
    radii.push(
      F64(thread_width) * pick(edit rng, [0.25, 1.0, 2.0, 6.0]) * (0.2 + 0.8 * rng.float())
    )
  }

  (count, tilt, center) =
    (3 + rng.below(6), rng.below(360), Dot { x: 500.0 * rng.float(), y: 500.0 * rng.float() })
  for i in 0..count {
    unit = Dot { x: 1.0, y: 0.0 }.turned((360 * i + rng.below(240)) / count)
    corner = Dot { x: radii[0] * unit.x, y: radii[1] * unit.y }.turned(tilt)
    corners.push(Dot { x: center.x + corner.x, y: center.y + corner.y }.point())
  }

  if rng.below(2) == 0 { corners } else { corners.reversed() }
}

test "every hole leaves bare cloth, whatever its corners and the settings" (seed: u32) {
  var rng = random.new(seed)
  for _ in 0..5 {
    width = pick(edit rng, [100, 400, 451, 1_500])
    hole = random_hole(edit rng, width)
    spacing = max(width * pick(edit rng, [10, 25, 34, 50, 60, 100, 101, 150, 300]) / 100, 100)
    half = 500 + 9 * width + 2 * spacing
    shape = Shape {
      color: 1,
      outline: box(-half, -half, half, half),
      holes: [hole],
      angle: rng.below(180),
      spacing,
    }

    fabric = Fabric {
      pull: pick(edit rng, [0, 150, 450, 5_000]),
      underlay: Underlay { spacing: 700, inset: 0 },
    }

    threads = cloth.threads_of(plan([shape], fabric, Machine { ..workshop, thread_width: width }))
    expect bare_part(hole, threads, width) > 0.0
  }
}
