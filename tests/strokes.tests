// Asks which random lines, strokes and neighbors are left to the cloth, and where it then shows.

import random { Rng }

import ./helpers/draw { pick }
import ./models/cloth { Dot, Thread, turned }
import /fillstitch { fabric_for, plan }
import /src/design { Cloth, Fabric, Shape }
import /src/drawing { box, centered, ring, workshop }
import /src/machine { Point }

const navy: u32 = 1
const gold: u32 = 2

fn navy_cloth(edit rng: Rng) -> Fabric {
  Fabric { ..fabric_for(pick(edit rng, Cloth.all)), color: navy }
}

// Returns the thread on the cloth, or none if navy is sewn.
fn threads_if_left(shapes: [Shape], fabric: Fabric) -> List<Thread>? {
  threads = cloth.threads_of(plan(shapes, fabric, workshop))
  if threads.any(thread => thread.color == navy) { none } else { threads }
}

fn is_bare(spot: Dot, threads: [Thread]) -> Bool {
  not threads.any(thread => thread.is_near(spot, F64(workshop.thread_width) / 2.0))
}

test "a line that's left shows all along it, whatever fills are beside it" (seed: u32) {
  var rng = random.new(seed)
  for _ in 0..10 {
    (fabric, tilt, width) = (navy_cloth(edit rng), rng.below(180), 50 + rng.below(1_200))
    beside = Shape {
      color: gold,
      outline: [],
      angle: tilt + pick(edit rng, [0, 0, rng.below(180)]),
      spacing: 300 + rng.below(1_500),
    }

    shapes = [
      Shape { ..beside, outline: turned(box(-3_000, -6_000, 0, 6_000), tilt) },
      Shape { ..beside, outline: turned(box(width, -6_000, 4_000, 6_000), tilt) },
      Shape { color: navy, outline: turned(box(0, -6_000, width, 6_000), tilt) },
    ]

    threads = (threads_if_left(shapes, fabric) else continue).map(thread => thread.turned(-tilt))
    var bare = List<Int>()
    for y in -6_000..=6_000 by 50 {
      across = List.filled_by(width / 25 + 1, i => cloth.dot(Point { x: 25 * i, y }))
      if across.any(spot => is_bare(spot, threads)) { bare.push(y) }
    }

    tip = 4 * (fabric.pull + workshop.thread_width)
    for y in -6_000..=6_000 by 50 { expect bare.any(other => (other - y).abs() <= tip + 50) }
  }
}

// Says whether bare cloth leads along a letter's stroke, from the middle of one block to the
// other's.
fn is_joined(letter: Shape, length: Int, threads: [Thread]) -> Bool {
  from = (-1_500, 0)
  var seen = Set.of([from]), waiting: List<(Int, Int)> = [from]
  while waiting.pop() is some((x, y)) {
    spot = cloth.dot(Point { x, y })
    if y < -1_500 or not cloth.is_inside(letter, spot) or not is_bare(spot, threads) { continue }
    if x == length + 1_500 { return true }
    for next in [(x - 50, y), (x, y - 50), (x, y + 50), (x + 50, y)] {
      if not seen.has(next) { waiting.push(next) }
      seen.add(next)
    }
  }

  false
}

// Two blocks that a short stroke joins, along the x axis. If it's a loop, a wide one joins them
// too.
fn random_letter(edit rng: Rng, length: Int, width: Int) -> Shape {
  (low, high) = (-width / 2, width - width / 2)
  if rng.below(2) == 0 {
    half = ring([(0, high), (0, 1_500), (-3_000, 1_500), (-3_000, -1_500), (0, -1_500), (0, low)])
    other = half.reversed().map(corner => Point { ..corner, x: length - corner.x })
    return Shape { color: navy, outline: half + other }
  }

  notch = ring([(length, 1_500), (length, high), (0, high), (0, 1_500)])
  corners =
    ring([(-3_000, 1_500), (-3_000, -6_000), (length + 3_000, -6_000), (length + 3_000, 1_500)])
  Shape { color: navy, outline: notch + corners, holes: [box(0, -3_000, length, low)] }
}

fn random_gold(edit rng: Rng, outline: [Point], holes: [List<Point>]) -> Shape {
  (angle, spacing) = (rng.below(180), pick(edit rng, [300, 400, 400, 900]))
  Shape { color: gold, outline, holes, angle, spacing }
}

test "a stroke that's left is never broken, and a wide one is left" (seed: u32) {
  var rng = random.new(seed)
  for _ in 0..5 {
    (fabric, tilt) = (navy_cloth(edit rng), rng.below(2) * rng.below(360))
    (length, width) =
      (50 * (2 + rng.below(80)), 20 + rng.below(pick(edit rng, [600, 1_200, 2_900])))
    letter = random_letter(edit rng, length, width)
    (outline, holes) = (turned(letter.outline, tilt), letter.holes.map(hole => turned(hole, tilt)))

    var shapes: List<Shape> = [random_gold(edit rng, centered(20_000, 20_000), [outline])]
    for hole in holes { shapes.push(random_gold(edit rng, hole, [])) }
    shapes.push(Shape { color: navy, outline, holes, angle: rng.below(180) })

    threads = threads_if_left(shapes, fabric) else {
      expect width < 2_500
      continue
    }

    upright = threads.map(thread => thread.turned(-tilt))
    near = upright.filter(thread => thread.meets_box(Dot { x: 2_000.0, y: 0.0 }, 5_300.0, 1_700.0))
    expect is_joined(letter, length, near)
  }
}

// Returns the corner that's nearest to a place beside an edge. The edge is 40 mm long, and its end
// is `rise` higher than its start. The whole is then turned by some right angles.
fn by_edge(x: Int, above: Int, rise: Int, quarters: Int) -> Point {
  Dot { x: F64(x), y: F64(rise * (x + 20_000)) / 40_000.0 + F64(above) }.turned(90 * quarters)
    .point()
}

test "rounding a corner onto an edge is never overlap, and going past it always is" (seed: u32) {
  var rng = random.new(seed)
  for _ in 0..5 {
    most = pick(edit rng, [3, 30, 300, 20_000])
    (rise, quarters) = (rng.below(2 * most + 1) - most, rng.below(4))
    below = [(-20_000, 0), (-20_000, -2_000), (20_000, -2_000), (20_000, 0)]
    earlier = Shape { color: gold, outline: below.map(((x, y)) => by_edge(x, y, rise, quarters)) }

    // It stands on the edge with one corner or with several.
    var feet: List<Int> = [rng.below(10_000) - 15_000]
    for _ in 0..rng.below(4) { feet.push(feet[feet.size - 1] + 1 + rng.below(7_000)) }
    depth = pick(edit rng, [0, 0, 3, 30])
    top = [(feet[feet.size - 1] + 4_000, 5_000), (feet[0] - 4_000, 5_000)]
    outline = (feet.map(x => (x, -depth)) + top).map(((x, y)) => by_edge(x, y, rise, quarters))

    threads = threads_if_left([earlier, Shape { color: navy, outline }], navy_cloth(edit rng))
    expect (threads is none) == (depth > 0)
  }
}

test "a hairline that lies on an earlier shape is sewn, however little it tilts" (seed: u32) {
  var rng = random.new(seed)
  (rise, quarters, width) = (rng.below(pick(edit rng, [3, 300])), rng.below(4), 1 + rng.below(3))
  corners = [(-20_000, 0), (20_000, 0), (20_000, width), (-20_000, width)]
  hairline = Shape { color: navy, outline: corners.map(((x, y)) => by_edge(x, y, rise, quarters)) }

  // The earlier shape has the cloth's color, so that only the overlap can have the hairline sewn.
  reach = pick(edit rng, [-19_800, -10_000, 0, 20_000, 30_000])
  earlier = Shape {
    color: navy,
    outline: turned(box(-30_000, -9_000, reach, 9_000), 90 * quarters),
    is_sewn_whole: true,
  }

  fabric = navy_cloth(edit rng)
  expect plan([earlier, hairline], fabric, workshop) != plan([earlier], fabric, workshop)
}
