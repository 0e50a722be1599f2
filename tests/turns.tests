// Asks that the turns of an open fill, which all show, stay out of holes and gaps.

import random { Rng }

import ./helpers/draw { Ellipse, pick, random_dot, ring_on }
import ./models/cloth { Dot }
import /fillstitch { plan }
import /src/design { Fabric, Shape }
import /src/drawing { box, ring, workshop }
import /src/machine { Machine, Point }

test "an open fill is trimmed at a gap between two rows, and no thread crosses it" {
  gap = box(-500, 1_050, 9_500, 1_950)
  shape = Shape { color: 1, outline: box(0, 0, 9_000, 4_000), holes: [gap], spacing: 2_000 }
  run = plan([shape], Fabric { pull: each(0, 200) }, workshop)
  middle = Dot { x: 4_500.0, y: 1_500.0 }
  expect not cloth.threads_of(run).any(thread => thread.meets_box(middle, 5_000.0, 0.0))
  expect cloth.count_trims(run) == 2
}

test "a turn doesn't cut across a hole by the edge of an open fill" {
  hole = ring([(6_000, 1_000), (6_000, 1_950), (8_000, 1_950), (9_500, 1_000), (8_000, 500)])
  outline = box(0, -4_000, 9_000, 4_000)
  shape = Shape { color: 1, outline, holes: [hole], spacing: 2_000 }
  threads = cloth.threads_of(plan([shape], Fabric { pull: each(0, 200) }, workshop))
  expect not threads.any(thread => thread.is_near(Dot { x: 6_800.0, y: 1_500.0 }, 200.0))
}

// The holes can be enclosed, make a notch, or cut the shape in two.
fn random_shape(edit rng: Rng) -> Shape {
  var holes = List<List<Point>>()
  counts = [3, 4, 12]
  for _ in 0..1 + rng.below(4) {
    (center, length) = (random_dot(edit rng, 10_000), pick(edit rng, [1_000, 3_000, 30_000]))
    ellipse = Ellipse { center, length, width: 300 + rng.below(1_500) }
    holes.push(ring_on(edit rng, ellipse, counts))
  }

  body = Ellipse { center: Dot { x: 0.0, y: 0.0 }, length: 12_000, width: 8_000 + rng.below(4_000) }
  Shape {
    color: 1,
    outline: ring_on(edit rng, body, counts),
    holes,
    angle: rng.below(2) * rng.below(180),
    spacing: pick(edit rng, [500, 1_200, 2_000, 4_000]),
  }
}

test "a turn that goes well off the shape never comes back onto it" (seed: u32) {
  var rng = random.new(seed)
  shape = random_shape(edit rng)
  width = pick(edit rng, [100, 400])

  // With this limit, each turn is one stitch.
  machine = Machine { ..workshop, max_stitch: 100_000, thread_width: width }
  run = plan([shape], Fabric { pull: pick(edit rng, [0, 0, 200, 450]) }, machine)
  edges = cloth.all_edges(shape)
  for thread in cloth.threads_of(run) {
    if thread.is_along(shape.angle) { continue }
    dots = thread.dots()
    first = dots.find_where(spot => cloth.is_inside(shape, spot)) else continue
    last = dots.find_last_where(spot => cloth.is_inside(shape, spot)) else first
    for spot in dots[first..last] {
      expect cloth.is_inside(shape, spot) or edges.any(edge => edge.is_near(spot, F64(width)))
    }
  }
}

test "a slanted hairline in an open fill is still sewn with one thread" {
  outline = ring([(0, 0), (30_000, 9_000), (30_000, 9_050), (0, 50)])
  shape = Shape { color: 1, outline, angle: each(0, 45, 120), spacing: each(500, 2_000) }
  expect cloth.count_trims(plan([shape], Fabric { pull: each(0, 200) }, workshop)) == 1
}
