// Asks that a shape of the cloth's color is sewn if its neighbors' thread would close a line or a
// tip of it, or break a stroke. The fixed cases come first, and then the random ones.

import random { Rng }

import ../helpers/draw { pick }
import ../models/cloth { Dot, Thread, turned }
import ./navy_cloth { gold, navy, random_navy_cloth, sews_only, square, threads_if_left, white }
import /fillstitch { fabric_for }
import /src/design { Fabric, Shape, Spacing }
import /src/drawing { box, centered, ring, workshop }
import /src/machine { Point }

// Two gold blocks, and a navy line that fills the gap between them.
fn striped(width: Int, tilt: Int, angle: Int) -> List<Shape> {
  [(gold, -5_000, 0), (gold, width, 5_000), (navy, 0, width)].map(((color, left, right)) => {
    Shape { color, outline: turned(box(left, -5_000, right, 5_000), tilt), angle }
  })
}

test "a line is sewn if its neighbors' thread would close it, and left if it's wide enough" {
  (tilt, angle) = (each(0, 20, 90), each(0, 45))
  expect sews_only([0, 1, 2], striped(each(20, 300), tilt, angle))
  expect sews_only([0, 1], striped(1_500, tilt, angle))
}

test "the notches between the ends of rows don't count as a line of cloth" {
  expect sews_only([0, 1, 2], striped(700, 0, 0))
}

test "a fine line is sewn even if the rest of its shape is in the open" {
  flag = ring([(0, -5_000), (300, -5_000), (300, 5_000), (9_000, 9_000), (0, 9_000)])
  expect sews_only([0, 1, 2], striped(300, 0, 0)[..2] + [Shape { color: navy, outline: flag }])
}

test "a fine line is left if only later thread, or that of the cloth's color, is beside it" {
  [left, right, line] = striped(300, 0, 0) else panic("it has three")
  expect sews_only([1, 2], [line, left, right])

  toned = [left, right].map(block => Shape { ..block, color: navy, is_sewn_whole: true })
  expect sews_only([0, 1], toned + [line])
}

test "a hairline is left if it only begins at an earlier shape" {
  whisker = Shape { color: navy, outline: box(5_000, 0, 15_000, 20) }
  expect sews_only([0], [square(gold, 10_000), whisker])
}

fn star(tips: Int, outer: F64, inner: F64) -> List<Point> {
  List.filled_by(2 * tips, i => {
    Dot { x: if i % 2 == 0 { outer } else { inner }, y: 0.0 }.turned(180 * i / tips).point()
  })
}

test "a star that fills a hole is left, unless it would lose long tips" {
  (blunt, sharp) = (star(5, 10_000.0, 3_820.0), star(12, 15_000.0, 3_000.0))
  field = Shape { ..square(gold, 40_000), angle: each(0, 30, 45, 100) }
  expect sews_only([0], [Shape { ..field, holes: [blunt] }, Shape { color: navy, outline: blunt }])
  expect sews_only(
    [0, 1],
    [Shape { ..field, holes: [sharp] }, Shape { color: navy, outline: sharp }],
  )
}

// Two open gold fills, and a navy line that fills the gap between them.
fn between_open_fills(width: Int, spacing: Spacing) -> List<Shape> {
  [
    Shape { color: gold, outline: box(-10_000, -10_000, 0, 10_000), spacing },
    Shape { color: gold, outline: box(width, -10_000, 10_000, 10_000), spacing },
    Shape { color: navy, outline: box(0, -10_000, width, 10_000), angle: 90 },
  ]
}

test "a line is sewn if the turns of open fills would close it, and left if it's wide enough" {
  spacing = each(650, 900, 1_200)
  expect sews_only([0, 1, 2], between_open_fills(400, spacing))
  expect sews_only([0, 1], between_open_fills(3_000, spacing))
}

fn white_ground(hole: [Point], angle: Int = 90) -> Shape {
  Shape { ..square(white, 30_000), holes: [hole], angle }
}

// Its stems are 2 mm wide, and its bar is 4 mm long.
fn inlaid_h(bar_width: Int) -> List<Shape> {
  half = ring([
    (-2_000, bar_width / 2),
    (-2_000, 4_000),
    (-4_000, 4_000),
    (-4_000, -4_000),
    (-2_000, -4_000),
    (-2_000, -bar_width / 2),
  ])

  outline = half + turned(half, 180)
  [white_ground(outline), Shape { color: navy, outline }]
}

test "a letter is sewn if thread would close across a short stroke" {
  expect sews_only([0, 1], inlaid_h(300)) and sews_only([0], inlaid_h(2_000))
}

test "each shape is judged alone, so a stroke that only meets another ends in a tip" {
  stem_and_bar = ring([
    (1_000, 150),
    (-1_000, 150),
    (-1_000, 4_000),
    (-3_000, 4_000),
    (-3_000, -4_000),
    (-1_000, -4_000),
    (-1_000, -150),
    (1_000, -150),
  ])

  letter = stem_and_bar[1..7] + turned(stem_and_bar[1..7], 180)
  expect sews_only([0, 1], [white_ground(letter), Shape { color: navy, outline: letter }])

  parts = [stem_and_bar, box(1_000, -4_000, 3_000, 4_000)]
  expect sews_only(
    [0],
    [white_ground(letter)] + parts.map(outline => Shape { color: navy, outline }),
  )
}

test "a ground is sewn if earlier thread would close the stroke between two of its holes" {
  for (gap, is_closed) in [(300, true), (3_000, false)] {
    holes: List<List<Point>> = [box(-4_000, -2_000, 0, 2_000), box(gap, -2_000, 7_000, 2_000)]
    blocks = holes.map(outline => Shape { color: white, outline })
    ground = Shape { ..square(navy, 30_000), holes }
    expect sews_only(if is_closed { [0, 1, 2] } else { [0, 1] }, blocks + [ground])
    expect sews_only([1, 2], [ground] + blocks)
  }
}

// Three of its sides are 2 mm wide.
fn inlaid_o(top_width: Int) -> List<Shape> {
  (outline, counter) = (centered(8_000, 8_000), box(-2_000, -2_000, 2_000, 4_000 - top_width))
  [
    white_ground(outline),
    Shape { color: white, outline: counter, angle: 90 },
    Shape { color: navy, outline, holes: [counter] },
  ]
}

test "a letter is sewn if thread would break its loop" {
  expect sews_only([0, 1, 2], inlaid_o(300)) and sews_only([0, 1], inlaid_o(2_000))
}

test "specks of cloth at a star's tips don't have it sewn" {
  outline = turned(star(5, 10_000.0, 5_000.0), each(0, 90))
  expect sews_only([0], [white_ground(outline, each(0, 45, 90)), Shape { color: navy, outline }])
}

test "a line is sewn if all that would show of it is a trail of specks" {
  flag = ring([(0, -8_000), (700, -8_000), (700, 0), (5_000, 0), (5_000, 5_000), (0, 5_000)])
  outline = turned(flag, each(20, 45, 60))
  expect sews_only([0, 1], [white_ground(outline, 0), Shape { color: navy, outline }])
}

test "a ground is left round a star, whose tips and turns break nothing" {
  outline = turned(star(5, 9_000.0, 3_400.0), each(0, 7, 50))
  earlier = Shape { color: gold, outline, angle: each(0, 40), spacing: each(400, 1_500) }
  ground = Shape { ..square(navy, 30_000), holes: [outline] }
  expect sews_only([0], [earlier, ground], Fabric { ..fabric_for(:fleece), color: navy })
}

fn is_bare(spot: Dot, threads: [Thread]) -> Bool {
  not threads.any(thread => thread.is_near(spot, F64(workshop.thread_width) / 2.0))
}

test "a line that's left shows all along it, whatever fills are beside it" (seed: u32) {
  var rng = random.new(seed)
  for _ in 0..10 {
    (fabric, tilt, width) = (random_navy_cloth(edit rng), rng.below(180), 50 + rng.below(1_200))
    beside = Shape {
      color: gold,
      outline: [],
      angle: tilt + pick(edit rng, [0, 0, rng.below(180)]),
      spacing: 300 + rng.below(1_500),
    }

    shapes = [
      Shape { ..beside, outline: turned(box(-3_000, -6_000, 0, 6_000), tilt) },
      Shape { ..beside, outline: turned(box(width, -6_000, 4_000, 6_000), tilt) },
      Shape { color: navy, outline: turned(box(0, -6_000, width, 6_000), tilt) },
    ]

    threads = (threads_if_left(shapes, fabric) else continue).map(thread => thread.turned(-tilt))
    var bare = List<Int>()
    for y in -6_000..=6_000 by 50 {
      across = List.filled_by(width / 25 + 1, i => cloth.dot(Point { x: 25 * i, y }))
      if across.any(spot => is_bare(spot, threads)) { bare.push(y) }
    }

    tip = 4 * (fabric.pull + workshop.thread_width)
    for y in -6_000..=6_000 by 50 { expect bare.any(other => (other - y).abs() <= tip + 50) }
  }
}

// Says whether bare cloth leads along a letter's stroke, from the middle of one block to the
// other's.
fn is_joined(letter: Shape, length: Int, threads: [Thread]) -> Bool {
  from = (-1_500, 0)
  var seen = Set.of([from]), waiting: List<(Int, Int)> = [from]
  while waiting.pop() is some((x, y)) {
    spot = cloth.dot(Point { x, y })
    if y < -1_500 or not cloth.is_inside(letter, spot) or not is_bare(spot, threads) { continue }
    if x == length + 1_500 { return true }
    for next in [(x - 50, y), (x, y - 50), (x, y + 50), (x + 50, y)] {
      if not seen.has(next) { waiting.push(next) }
      seen.add(next)
    }
  }

  false
}

// Two blocks that a short stroke joins, along the x axis. If it's a loop, a wide one joins them
// too.
fn random_letter(edit rng: Rng, length: Int, width: Int) -> Shape {
  (low, high) = (-width / 2, width - width / 2)
  if rng.below(2) == 0 {
    half = ring([(0, high), (0, 1_500), (-3_000, 1_500), (-3_000, -1_500), (0, -1_500), (0, low)])
    other = half.reversed().map(corner => Point { ..corner, x: length - corner.x })
    return Shape { color: navy, outline: half + other }
  }

  notch = ring([(length, 1_500), (length, high), (0, high), (0, 1_500)])
  corners =
    ring([(-3_000, 1_500), (-3_000, -6_000), (length + 3_000, -6_000), (length + 3_000, 1_500)])
  Shape { color: navy, outline: notch + corners, holes: [box(0, -3_000, length, low)] }
}

fn random_gold(edit rng: Rng, outline: [Point], holes: [List<Point>]) -> Shape {
  (angle, spacing) = (rng.below(180), pick(edit rng, [300, 400, 400, 900]))
  Shape { color: gold, outline, holes, angle, spacing }
}

test "a stroke that's left is never broken, and a wide one is left" (seed: u32) {
  var rng = random.new(seed)
  for _ in 0..5 {
    (fabric, tilt) = (random_navy_cloth(edit rng), rng.below(2) * rng.below(360))
    (length, width) =
      (50 * (2 + rng.below(80)), 20 + rng.below(pick(edit rng, [600, 1_200, 2_900])))
    letter = random_letter(edit rng, length, width)
    (outline, holes) = (turned(letter.outline, tilt), letter.holes.map(hole => turned(hole, tilt)))

    var shapes: List<Shape> = [random_gold(edit rng, centered(20_000, 20_000), [outline])]
    for hole in holes { shapes.push(random_gold(edit rng, hole, [])) }
    shapes.push(Shape { color: navy, outline, holes, angle: rng.below(180) })

    threads = threads_if_left(shapes, fabric) else {
      expect width < 2_500
      continue
    }

    upright = threads.map(thread => thread.turned(-tilt))
    near = upright.filter(thread => thread.meets_box(Dot { x: 2_000.0, y: 0.0 }, 5_300.0, 1_700.0))
    expect is_joined(letter, length, near)
  }
}
