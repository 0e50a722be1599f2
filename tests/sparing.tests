// The owner's cases for leaving shapes to the cloth, and those where it can't take their place.

import ./helpers/job { felt, usual }
import ./models/cloth { Dot, circle, meters_of, turned }
import /fillstitch { fabric_for, plan, plan_cut }
import /src/design { Fabric, Shape, Spacing }
import /src/drawing { box, centered, ring, workshop }
import /src/machine { Command, Point }

const navy: u32 = 1
const gold: u32 = 2
const white: u32 = 3
const red: u32 = 4

const navy_felt = Fabric { ..felt, color: navy }

fn square(color: u32, side: Int, x: Int = 0) -> Shape {
  Shape { color, outline: box(x - side / 2, -side / 2, x + side / 2, side / 2) }
}

// Says that the run is the one for just these shapes with no color named, whether it's cut or not.
fn sews_only(indexes: [Int], shapes: [Shape], fabric: Fabric = navy_felt) -> Bool {
  (sewn, plain) = (indexes.map(index => shapes[index]), Fabric { ..fabric, color: none })
  plan(shapes, fabric, workshop) == plan(sewn, plain, workshop)
    and plan_cut(shapes, fabric, workshop, usual) == plan_cut(sewn, plain, workshop, usual)
}

fn count_colors(run: [Command]) -> Int { run.count(command => command.action is :change_color(_)) }

test "a badge's ground is left to the cloth" {
  shapes = [
    Shape { color: navy, outline: circle(42_000), angle: 120 },
    Shape { color: gold, outline: circle(42_000), holes: [circle(39_500)], angle: 30 },
    Shape { color: white, outline: circle(20_000), angle: 45 },
  ]

  (before, now) = (plan(shapes, felt, workshop), plan(shapes, navy_felt, workshop))
  expect meters_of(before).to_fixed(1) == "22.7" and count_colors(before) == 3
  expect meters_of(now).to_fixed(1) == "6.2" and count_colors(now) == 2
  expect sews_only([1, 2], shapes) and plan_cut(shapes, navy_felt, workshop, usual) == now
}

test "dense and open fills are both left" {
  expect sews_only(
    [0, 2],
    [
      square(red, 10_000, -30_000),
      square(navy, 10_000, -10_000),
      square(white, 10_000, 10_000),
      Shape { ..square(navy, 10_000, 30_000), spacing: 900 },
    ],
  )
}

test "a shape that fills a hole exactly is left" {
  hole = each(centered(30_000, 30_000), circle(15_000))
  frame = Shape { ..square(gold, 40_000), holes: [hole, []], angle: each(0, 30, 90) }
  expect sews_only([0], [frame, Shape { color: navy, outline: hole, angle: each(0, 45) }])
}

test "a shape alone gives an empty run, unless it's marked to be sewn whole" {
  alone = square(navy, 20_000)
  expect plan([alone], navy_felt, workshop).is_empty() and sews_only([], [alone])
  expect sews_only([0], [Shape { ..alone, is_sewn_whole: true }])
}

test "refusals are judged on all the shapes, whatever the cloth's color" {
  large = [square(navy, 102_000), square(red, 20_000)]
  expect plan(large, navy_felt, workshop) fails :outside_hoop(0)
  expect plan_cut(large, navy_felt, workshop, usual) fails :outside_hoop(0)

  line = ring([(20_000, -1_000), (20_000, 0), (20_000, 1_000)])
  flat = [square(navy, 10_000), Shape { color: each(red, navy), outline: line }]
  expect plan(flat, navy_felt, workshop) fails :nothing_to_sew(1)
  expect plan_cut(flat, navy_felt, workshop, usual) fails :nothing_to_sew(1)
}

test "0 is a color like any other" {
  shapes = [square(0, 20_000)]
  expect not plan(shapes, felt, workshop).is_empty() and sews_only([0], shapes)
  expect sews_only([], shapes, Fabric { ..felt, color: 0 })
}

test "a shape is sewn if it lies on an earlier one, even in part, or if either is open" {
  lower = Shape { ..square(white, 20_000), spacing: each(400, 900) }
  upper = Shape { ..square(navy, 10_000, each(0, 10_000, 14_999)), spacing: each(400, 900) }
  expect sews_only([1, 2], [square(navy, 50_000), lower, upper])
}

test "a shape is left if it only meets an earlier one, or lies in its bounds" {
  expect sews_only([0], [square(white, 20_000), square(navy, 10_000, 15_000)])

  corner = Shape { color: navy, outline: box(15_000, 15_000, 20_000, 20_000) }
  expect sews_only([0], [Shape { color: white, outline: circle(20_000) }, corner])
}

test "a shape is left over one that's left, and sewn over one that's sewn in the cloth's color" {
  (lower, upper) = (square(navy, 20_000), square(navy, 10_000, 10_000))
  expect sews_only([], [lower, upper])
  expect sews_only([0, 1], [Shape { ..lower, is_sewn_whole: true }, upper])
  expect sews_only([0, 1, 2], [square(white, 10_000, -10_000), lower, upper])
}

test "a shape is sewn over one that it hides, so that cutting bares no cloth" {
  expect sews_only([0, 1], [square(white, 10_000), square(navy, 30_000)])
}

test "no travel is hidden under a shape that's left" {
  // Red's two squares only meet the navy between them, but this much pull takes them under it.
  stretchy = Fabric { ..felt, pull: 1_000 }
  shapes = [square(red, 10_000, -10_000), square(red, 10_000, 10_000), square(navy, 10_000)]
  expect cloth.count_trims(plan(shapes, stretchy, workshop)) == 2

  dyed = Fabric { ..stretchy, color: navy }
  expect sews_only([0, 1], shapes, dyed)
  expect cloth.find_showing(plan(shapes, dyed, workshop), 400) is none
}

// Two gold blocks, and a navy line that fills the gap between them.
fn striped(width: Int, tilt: Int, angle: Int) -> List<Shape> {
  [(gold, -5_000, 0), (gold, width, 5_000), (navy, 0, width)].map(((color, left, right)) => {
    Shape { color, outline: turned(box(left, -5_000, right, 5_000), tilt), angle }
  })
}

test "a line is sewn if its neighbors' thread would close it, and left if it's wide enough" {
  (tilt, angle) = (each(0, 20, 90), each(0, 45))
  expect sews_only([0, 1, 2], striped(each(20, 300), tilt, angle))
  expect sews_only([0, 1], striped(1_500, tilt, angle))
}

test "the notches between the ends of rows don't count as a line of cloth" {
  expect sews_only([0, 1, 2], striped(700, 0, 0))
}

test "a fine line is sewn even if the rest of its shape is in the open" {
  flag = ring([(0, -5_000), (300, -5_000), (300, 5_000), (9_000, 9_000), (0, 9_000)])
  expect sews_only([0, 1, 2], striped(300, 0, 0)[..2] + [Shape { color: navy, outline: flag }])
}

test "a fine line is left if only later thread, or that of the cloth's color, is beside it" {
  [left, right, line] = striped(300, 0, 0) else panic("it has three")
  expect sews_only([1, 2], [line, left, right])

  toned = [left, right].map(block => Shape { ..block, color: navy, is_sewn_whole: true })
  expect sews_only([0, 1], toned + [line])
}

test "a hairline is left if it only begins at an earlier shape" {
  whisker = Shape { color: navy, outline: box(5_000, 0, 15_000, 20) }
  expect sews_only([0], [square(gold, 10_000), whisker])
}

fn star(tips: Int, outer: F64, inner: F64) -> List<Point> {
  List.filled_by(2 * tips, i => {
    Dot { x: if i % 2 == 0 { outer } else { inner }, y: 0.0 }.turned(180 * i / tips).point()
  })
}

test "a star that fills a hole is left, unless it would lose long tips" {
  (blunt, sharp) = (star(5, 10_000.0, 3_820.0), star(12, 15_000.0, 3_000.0))
  field = Shape { ..square(gold, 40_000), angle: each(0, 30, 45, 100) }
  expect sews_only([0], [Shape { ..field, holes: [blunt] }, Shape { color: navy, outline: blunt }])
  expect sews_only(
    [0, 1],
    [Shape { ..field, holes: [sharp] }, Shape { color: navy, outline: sharp }],
  )
}

// Two open gold fills, and a navy line that fills the gap between them.
fn between_open_fills(width: Int, spacing: Spacing) -> List<Shape> {
  [
    Shape { color: gold, outline: box(-10_000, -10_000, 0, 10_000), spacing },
    Shape { color: gold, outline: box(width, -10_000, 10_000, 10_000), spacing },
    Shape { color: navy, outline: box(0, -10_000, width, 10_000), angle: 90 },
  ]
}

test "a line is sewn if the turns of open fills would close it, and left if it's wide enough" {
  spacing = each(650, 900, 1_200)
  expect sews_only([0, 1, 2], between_open_fills(400, spacing))
  expect sews_only([0, 1], between_open_fills(3_000, spacing))
}

fn white_ground(hole: [Point], angle: Int = 90) -> Shape {
  Shape { ..square(white, 30_000), holes: [hole], angle }
}

// Its stems are 2 mm wide, and its bar is 4 mm long.
fn inlaid_h(bar_width: Int) -> List<Shape> {
  half = ring([
    (-2_000, bar_width / 2),
    (-2_000, 4_000),
    (-4_000, 4_000),
    (-4_000, -4_000),
    (-2_000, -4_000),
    (-2_000, -bar_width / 2),
  ])

  outline = half + turned(half, 180)
  [white_ground(outline), Shape { color: navy, outline }]
}

test "a letter is sewn if thread would close across a short stroke" {
  expect sews_only([0, 1], inlaid_h(300)) and sews_only([0], inlaid_h(2_000))
}

// Three of its sides are 2 mm wide.
fn inlaid_o(top_width: Int) -> List<Shape> {
  (outline, counter) = (centered(8_000, 8_000), box(-2_000, -2_000, 2_000, 4_000 - top_width))
  [
    white_ground(outline),
    Shape { color: white, outline: counter, angle: 90 },
    Shape { color: navy, outline, holes: [counter] },
  ]
}

test "a letter is sewn if thread would break its loop" {
  expect sews_only([0, 1, 2], inlaid_o(300)) and sews_only([0, 1], inlaid_o(2_000))
}

test "specks of cloth at a star's tips don't have it sewn" {
  outline = turned(star(5, 10_000.0, 5_000.0), each(0, 90))
  expect sews_only([0], [white_ground(outline, each(0, 45, 90)), Shape { color: navy, outline }])
}

test "a line is sewn if all that would show of it is a trail of specks" {
  flag = ring([(0, -8_000), (700, -8_000), (700, 0), (5_000, 0), (5_000, 5_000), (0, 5_000)])
  outline = turned(flag, each(20, 45, 60))
  expect sews_only([0, 1], [white_ground(outline, 0), Shape { color: navy, outline }])
}

test "a ground is left round a star, whose tips and turns break nothing" {
  outline = turned(star(5, 9_000.0, 3_400.0), each(0, 7, 50))
  earlier = Shape { color: gold, outline, angle: each(0, 40), spacing: each(400, 1_500) }
  ground = Shape { ..square(navy, 30_000), holes: [outline] }
  expect sews_only([0], [earlier, ground], Fabric { ..fabric_for(:fleece), color: navy })
}

// Navy's lower corners are this high, where gold's top edge is at 33.3 and 66.7.
fn on_slope(left: Int, right: Int) -> List<Shape> {
  [
    Shape {
      color: gold,
      outline: ring([(-30_000, -10_000), (30_000, -10_000), (30_000, 100), (-30_000, 0)]),
    },
    Shape {
      color: navy,
      outline: ring([(-10_000, left), (10_000, right), (10_000, 20_000), (-10_000, 20_000)]),
    },
  ]
}

test "a shape is left if its corners are only rounded onto a nearly level edge" {
  expect sews_only([0], on_slope(33, 67)) and sews_only([0, 1], on_slope(23, 57))
  expect meters_of(plan(on_slope(33, 67), navy_felt, workshop)).to_fixed(1) == "1.9"
}

test "a ground is left if it only has more corners on the circle that it shares with a border" {
  hole = List.filled_by(1_000, i => {
    angle = F64(360 * i).to_radians() / 1_000.0
    Dot { x: 39_500.0 * angle.cos(), y: 39_500.0 * angle.sin() }.point()
  })

  var outline = List<Point>()
  for i, from in hole {
    to = hole[(i + 1) % hole.size]
    outline.append([
      from,
      Point { x: (from.x + to.x).floor_div(2), y: (from.y + to.y).floor_div(2) },
    ])
  }

  border = Shape { color: gold, outline: circle(42_000), holes: [hole] }
  expect sews_only([0], [border, Shape { color: navy, outline }])
}
