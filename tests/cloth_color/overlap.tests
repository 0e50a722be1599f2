// Asks that a shape of the cloth's color is sewn if it overlaps an earlier one, and left if they
// only meet.

import random

import ../helpers/draw { pick }
import ../models/cloth { Dot, circle, meters_of, turned }
import ./navy_cloth {
  gold, navy, navy_felt, random_navy_cloth, sews_only, square, threads_if_left, white,
}
import /fillstitch { plan }
import /src/design { Shape }
import /src/drawing { box, centered, ring, workshop }
import /src/machine { Point }

test "a shape that fills a hole exactly is left" {
  hole = each(centered(30_000, 30_000), circle(15_000))
  frame = Shape { ..square(gold, 40_000), holes: [hole, []], angle: each(0, 30, 90) }
  expect sews_only([0], [frame, Shape { color: navy, outline: hole, angle: each(0, 45) }])
}

test "a shape is sewn if it lies on an earlier one, even in part, or if either is open" {
  lower = Shape { ..square(white, 20_000), spacing: each(400, 900) }
  upper = Shape { ..square(navy, 10_000, each(0, 10_000, 14_999)), spacing: each(400, 900) }
  expect sews_only([1, 2], [square(navy, 50_000), lower, upper])
}

test "a shape is left if it only meets an earlier one, or lies in its bounds" {
  expect sews_only([0], [square(white, 20_000), square(navy, 10_000, 15_000)])

  corner = Shape { color: navy, outline: box(15_000, 15_000, 20_000, 20_000) }
  expect sews_only([0], [Shape { color: white, outline: circle(20_000) }, corner])
}

test "a shape is left over one that's left, and sewn over one that's sewn in the cloth's color" {
  (lower, upper) = (square(navy, 20_000), square(navy, 10_000, 10_000))
  expect sews_only([], [lower, upper])
  expect sews_only([0, 1], [Shape { ..lower, is_sewn_whole: true }, upper])
  expect sews_only([0, 1, 2], [square(white, 10_000, -10_000), lower, upper])
}

test "a shape is sewn over one that it hides, so that cutting bares no cloth" {
  expect sews_only([0, 1], [square(white, 10_000), square(navy, 30_000)])
}

test "an overlap counts even if a later shape covers all of it" {
  shapes = [
    Shape { color: white, outline: box(-10_000, -5_000, 1_000, 5_000) },
    Shape { color: navy, outline: box(0, -5_000, 10_000, 5_000) },
    Shape { color: gold, outline: box(-4_000, -8_000, 5_000, 8_000) },
  ]

  expect sews_only([0, 1, 2], shapes)
}

// Navy's lower corners are this high, where gold's top edge is at 33.3 and 66.7.
fn on_slope(left: Int, right: Int) -> List<Shape> {
  [
    Shape {
      color: gold,
      outline: ring([(-30_000, -10_000), (30_000, -10_000), (30_000, 100), (-30_000, 0)]),
    },
    Shape {
      color: navy,
      outline: ring([(-10_000, left), (10_000, right), (10_000, 20_000), (-10_000, 20_000)]),
    },
  ]
}

test "a shape is left if its corners are only rounded onto a nearly level edge" {
  expect sews_only([0], on_slope(33, 67)) and sews_only([0, 1], on_slope(23, 57))
  expect meters_of(plan(on_slope(33, 67), navy_felt, workshop)).to_fixed(1) == "1.9"
}

test "a ground is left if it only has more corners on the circle that it shares with a border" {
  hole = List.filled_by(1_000, i => {
    angle = F64(360 * i).to_radians() / 1_000.0
    Dot { x: 39_500.0 * angle.cos(), y: 39_500.0 * angle.sin() }.point()
  })

  var outline = List<Point>()
  for i, from in hole {
    to = hole[(i + 1) % hole.size]
    outline.append([
      from,
      Point { x: (from.x + to.x).floor_div(2), y: (from.y + to.y).floor_div(2) },
    ])
  }

  border = Shape { color: gold, outline: circle(42_000), holes: [hole] }
  expect sews_only([0], [border, Shape { color: navy, outline }])
}

// Returns the corner that's nearest to a place beside an edge. The edge is 40 mm long, and its end
// is `rise` higher than its start. The whole is then turned by some right angles.
fn by_edge(x: Int, above: Int, rise: Int, quarters: Int) -> Point {
  Dot { x: F64(x), y: F64(rise * (x + 20_000)) / 40_000.0 + F64(above) }.turned(90 * quarters)
    .point()
}

test "rounding a corner onto an edge is never overlap, and going past it always is" (seed: u32) {
  var rng = random.new(seed)
  for _ in 0..5 {
    most = pick(edit rng, [3, 30, 300, 20_000])
    (rise, quarters) = (rng.below(2 * most + 1) - most, rng.below(4))
    below = [(-20_000, 0), (-20_000, -2_000), (20_000, -2_000), (20_000, 0)]
    earlier = Shape { color: gold, outline: below.map(((x, y)) => by_edge(x, y, rise, quarters)) }

    // It stands on the edge with one corner or with several.
    var feet: List<Int> = [rng.below(10_000) - 15_000]
    for _ in 0..rng.below(4) { feet.push(feet[feet.size - 1] + 1 + rng.below(7_000)) }
    depth = pick(edit rng, [0, 0, 3, 30])
    top = [(feet[feet.size - 1] + 4_000, 5_000), (feet[0] - 4_000, 5_000)]
    outline = (feet.map(x => (x, -depth)) + top).map(((x, y)) => by_edge(x, y, rise, quarters))

    threads =
      threads_if_left([earlier, Shape { color: navy, outline }], random_navy_cloth(edit rng))
    expect (threads is none) == (depth > 0)
  }
}

test "a hairline that lies on an earlier shape is sewn, however little it tilts" (seed: u32) {
  var rng = random.new(seed)
  (rise, quarters, width) = (rng.below(pick(edit rng, [3, 300])), rng.below(4), 1 + rng.below(3))
  corners = [(-20_000, 0), (20_000, 0), (20_000, width), (-20_000, width)]
  hairline = Shape { color: navy, outline: corners.map(((x, y)) => by_edge(x, y, rise, quarters)) }

  // The earlier shape has the cloth's color, so that only the overlap can have the hairline sewn.
  reach = pick(edit rng, [-19_800, -10_000, 0, 20_000, 30_000])
  earlier = Shape {
    color: navy,
    outline: turned(box(-30_000, -9_000, reach, 9_000), 90 * quarters),
    is_sewn_whole: true,
  }

  fabric = random_navy_cloth(edit rng)
  expect plan([earlier, hairline], fabric, workshop) != plan([earlier], fabric, workshop)
}
