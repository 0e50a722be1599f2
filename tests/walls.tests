// Asks that enlarging thin holes leaves the walls around them and between them.

import random { Rng }

import ./helpers/draw { pick }
import ./models/cloth { Dot, Thread, rounding }
import /fillstitch { plan }
import /src/design { Fabric, Shape }
import /src/drawing { box, ring, workshop }
import /src/machine { Point }

fn threads_on(shape: Shape) -> List<Thread> {
  cloth.threads_of(plan([shape], Fabric { pull: 0 }, workshop))
}

test "the bars of a fine grille aren't cut away for its slits" {
  holes = List.filled_by(12, i => box(-3_000, 410 * i - 2_340, 3_000, 410 * i - 2_070))
  threads = threads_on(Shape { color: 1, outline: box(-4_000, -4_000, 4_000, 4_000), holes })
  for hole in holes {
    bar = Dot { x: 0.0, y: F64(hole[0].y - 70) }
    expect threads.any(thread => thread.is_near(bar, 800.0))
  }
}

test "the wall between a slit and the edge isn't cut away" {
  (outline, slit) = (box(-3_000, -2_000, 3_000, 2_200), box(-1_000, 1_930, 1_000, 2_120))
  threads = threads_on(Shape { color: 1, outline, holes: [slit], spacing: 200 })
  expect threads.any(thread => thread.is_near(Dot { x: 0.0, y: 2_160.0 }, 200.0))
}

test "a slit that's past the last row takes nothing from the rows beside it" {
  shape = Shape {
    color: 1,
    outline: box(-76, -76, 2_228, 2_442),
    holes: [box(0, 0, 635, 128)],
    angle: 172,
  }

  (threads, slit) = (threads_on(shape), Dot { x: 317.0, y: 64.0 })
  rows = threads_on(Shape { ..shape, holes: [] }).filter(thread => thread.is_along(shape.angle))
  expect not rows.any(row => row.is_near(slit, 200.0))
  for spot in rows.filter(row => row.is_near(slit, 300.0)).flat_map(row => row.dots()) {
    expect threads.any(thread => thread.is_near(spot, rounding))
  }
}

// A box or a diamond, from its lower left.
fn opening(is_box: Bool, left: Int, bottom: Int, width: Int, height: Int) -> List<Point> {
  (right, top, x, y) = (left + width, bottom + height, left + width / 2, bottom + height / 2)
  if is_box { return box(left, bottom, right, top) }
  ring([(x, bottom), (right, y), (x, top), (left, y)])
}

// A plate with a grid of slits or pinholes. Its bars and its rim can be far finer than the thread.
fn random_grille(edit rng: Rng) -> Shape {
  (width, height) =
    (50 + rng.below(pick(edit rng, [600, 6_000])), 50 + rng.below(pick(edit rng, [300, 550])))
  (bar, rim) =
    (10 + rng.below(pick(edit rng, [200, 600])), 10 + rng.below(pick(edit rng, [100, 400])))
  (columns, rows) = (1 + rng.below(1 + 2_000 / width).clamp(0, 5), pick(edit rng, [1, 2, 14, 14]))
  is_box = rng.below(2) == 0
  var holes = List<List<Point>>()
  for i in 0..columns * rows {
    (left, bottom) = (i % columns * (width + bar), i / columns * (height + bar))
    holes.push(opening(is_box, left, bottom, width, height))
  }

  Shape {
    color: 1,
    outline: box(-rim, -rim, columns * (width + bar) + 1_000, rows * (height + bar) + 1_000),
    holes: if rng.below(2) == 0 { holes } else { holes.reversed() },
    angle: pick(edit rng, [0, 0, 90, 5, 175]) + pick(edit rng, [0, 0, 1]) * rng.below(180),
    spacing: pick(edit rng, [100, 200, 300, 400]),
  }
}

test "however many thin holes there are, every wall has a row beside it" (seed: u32) {
  var rng = random.new(seed)
  shape = random_grille(edit rng)
  threads = threads_on(shape)

  // A wall's row is within one spacing of it, and may be given up for one that's a thread away.
  width = F64(workshop.thread_width)
  limit = (F64(shape.spacing) + width).hypot(width) + rounding
  for edge in shape.holes.flat_map(hole => cloth.edges_of(hole)) {
    expect threads.any(thread => thread.is_near(edge.at(0.5), limit))
  }
}

test "no straight way leads from a hole to the outside without meeting thread" (seed: u32) {
  var rng = random.new(seed)
  shape = random_grille(edit rng)
  threads = threads_on(shape)
  plate = threads_on(Shape { ..shape, holes: [] }).filter(thread => thread.is_along(shape.angle))
  radius = F64(workshop.thread_width / 2) + rounding
  for hole in [shape.holes[0], shape.holes[shape.holes.size - 1]] {
    middle = Thread { from: cloth.dot(hole[0]), to: cloth.dot(hole[2]) }.at(0.5)

    // A fine hole can be beneath its wall's row, or past the last row that the plate would have.
    if threads.any(thread => thread.is_near(middle, radius)) { continue }
    if not plate.any(thread => thread.is_near(middle, radius)) { continue }
    for angle in 0..360 by 5 {
      // The way is turned to run along the x axis, for 10 cm.
      start = middle.turned(-angle)
      halfway = Dot { x: start.x + 50_000.0, y: start.y }
      expect threads.any(thread => thread.turned(-angle).meets_box(halfway, 50_000.0, radius))
    }
  }
}
