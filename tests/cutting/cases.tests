// The owner's cases for leaving out hidden stitching.

import ../helpers/job { felt, usual }
import ../models/cloth { Dot, Thread, circle, meters_of, rounding }
import ../models/finish
import /fillstitch { plan, plan_cut }
import /src/design { Cutting, Shape, Texture }
import /src/drawing { box, centered, ring, workshop }
import /src/machine { Command, Machine, Point }

const blue: u32 = 1
const red: u32 = 2
const white: u32 = 3
const green: u32 = 4

// Each pair has a direction for the lower shape's rows, and one for the upper's.
const directions: List<(Int, Int)> = [
  (0, 0),
  (0, 90),
  (90, 0),
  (90, 90),
  (1, 45),
  (30, 120),
  (45, 45),
  (89, 179),
  (133, 20),
]

fn square(color: u32, side: Int, angle: Int) -> Shape {
  Shape { color, outline: centered(side, side), angle }
}

// Travel has to be hidden in every case.
fn cut(shapes: [Shape], cutting: Cutting = usual) -> List<Command> {
  run = plan_cut(shapes, felt, workshop, cutting)
  expect cloth.find_showing(run, 400) == none
  run
}

// Says whether blue fill covers a whole rectangle, apart from the places that `is_spared` picks.
fn is_filled(run: [Command], area: [Point], is_spared: fn(Dot) -> Bool) -> Bool {
  fill = cloth.threads_of(run).filter(each => each.color == blue and each.purpose is :fill)
  for y in area[0].y..=area[2].y by 250 {
    line = Thread { from: cloth.dot(Point { ..area[0], y }), to: cloth.dot(Point { ..area[2], y }) }
    near = fill.filter(each => each.meets_box(line.at(0.5), line.length(), 250.0))
    for spot in line.dots() {
      if not is_spared(spot) and not near.any(each => each.is_near(spot, 200.0 + rounding)) {
        return false
      }
    }
  }

  true
}

// Says whether a rectangle is clear of the whole width of blue's fill and underlay.
fn is_clear(run: [Command], center_x: F64, width: F64, height: F64) -> Bool {
  not cloth.threads_of(run).any(each => {
    each.color == blue
      and each.purpose is :fill | :underlay
      and each.meets_box(Dot { x: center_x, y: 0.0 }, width / 2.0 + 200.0, height / 2.0 + 200.0)
  })
}

fn from_center(spot: Dot) -> F64 { max(spot.x.abs(), spot.y.abs()) }

test "a lower shape runs on under each edge, and is left out beyond that" {
  (lower, upper) = each(directions)
  run = cut([square(blue, 40_000, lower), square(red, 20_000, upper)])
  expect is_filled(run, centered(38_000, 38_000), spot => from_center(spot) < 9_000.0)
  expect is_clear(run, 0.0, 15_000.0, 15_000.0)
}

test "what remains has its needle holes where they were" {
  base = Shape {
    ..square(blue, 40_000, each(0, 30)),
    spacing: each(330, 900),
    stitch_length: 2_100,
    texture: each(Texture.all),
  }

  shapes = [base, square(red, 20_000, 0)]
  expect holes_that_show(cut(shapes)) == holes_that_show(plan(shapes, felt, workshop))
}

fn holes_that_show(run: [Command]) -> List<(Int, Int)> {
  var holes = List<(Int, Int)>()
  for command in run {
    if command.action is :stitch(:fill)
        and 11_000.0 < from_center(cloth.dot(command.at)) < 17_000.0 {
      holes.push((command.at.x, command.at.y))
    }
  }

  holes.sorted()
}

test "a design is cut alike in a larger hoop" {
  shapes = [square(blue, 40_000, 30), Shape { color: red, outline: circle(10_000) }]
  larger = Machine { ..workshop, hoop_height: each(100_030, 400_000) }
  expect plan_cut(shapes, felt, larger, usual) == cut(shapes)
}

test "a narrow arm sits on whole stitching" {
  (lower, upper) = each(directions)
  arm = ring([(10_000, -2_000), (18_000, -2_000), (18_000, 2_000), (10_000, 2_000)])
  body = centered(20_000, 20_000)
  with_arm = Shape { color: red, outline: body[..2] + arm + body[2..], angle: upper }
  run = cut([square(blue, 40_000, lower), with_arm])
  expect is_filled(run, box(11_000, -2_000, 18_000, 2_000), _ => false)
  expect is_clear(run, 0.0, 15_000.0, 15_000.0)
}

test "if nothing is hidden, the run is the same as without cutting" {
  (lower, upper) = each(directions)
  (base, top) = (square(blue, 40_000, lower), square(red, 20_000, upper))
  for (shapes, cutting) in [
    ([base, Shape { ..top, spacing: 401 }], usual),
    ([Shape { ..base, is_sewn_whole: true }, top], usual),
    ([base, top], Cutting { ..usual, least_width: 21_000 }),
    ([base, Shape { ..top, outline: centered(5_000, 30_000) }], usual),
  ] {
    expect plan_cut(shapes, felt, workshop, cutting) == plan(shapes, felt, workshop)
  }
}

test "a lower shape shows in a hole, and runs on under its rim" {
  (lower, upper) = each(directions)
  frame = Shape { ..square(red, 30_000, upper), holes: [centered(8_000, 8_000)] }
  run = cut([square(blue, 40_000, lower), frame])
  hole = cloth.edges_of(frame.holes[0])
  expect is_filled(run, centered(10_000, 10_000), spot => {
    from_center(spot) > 4_000.0 and not hole.any(edge => edge.is_near(spot, 1_000.0))
  })

  expect is_clear(run, 9_500.0, 6_000.0, 20_000.0)
}

test "a lower shape shows in all of an enlarged hole, even with no overlap" {
  (lower, upper) = each(directions)
  shapes = [
    square(blue, 40_000, lower),
    Shape { ..square(red, 30_000, upper), holes: [circle(150)] },
  ]
  (now, before) = (cut(shapes, Cutting { ..usual, overlap: 0 }), plan(shapes, felt, workshop))
  expect is_clear(now, 8_000.0, 8_000.0, 20_000.0)

  middle = Dot { x: 0.0, y: 0.0 }
  near =
    [now, before].map(run => cloth.threads_of(run).filter(each => each.is_near(middle, 3_000.0)))
  var blue_dots = 0
  for x in -1_500..=1_500 by 30 {
    for y in -1_500..=1_500 by 30 {
      spot = cloth.dot(Point { x, y })
      top = near[0].last_where(each => each.is_near(spot, 200.0 + rounding))
      expect top is not none
      if top?.color == blue { blue_dots += 1 }

      // Only red's turns may have moved.
      was = near[1].last_where(each => each.is_near(spot, 200.0 + rounding))
      expect top?.color == was?.color
        or [top, was].any(
          each => each is some(thread) and thread.color == red and not thread.is_along(upper)
        )
    }
  }

  expect blue_dots > 80
}

test "a lower shape that stops short of an enlarged hole keeps the thread that shows in it" {
  (right, (lower, upper), hole, overlap, least_width, (x, y)) = each(
    (-300, (45, 90), box(100, 300, 500, 700), 300, 0, (-100, 610)),
    (-300, (45, 90), box(100, 0, 300, 200), 100, 0, (-100, 40)),
    (-400, (30, 90), box(100, 300, 400, 600), 0, 6_000, (-160, 270)),
    (-100, (45, 45), box(300, 100, 500, 2_100), 100, 0, (140, 1_790)),
  )

  shapes = [
    Shape { color: red, outline: box(-7_000, -3_000, right, 3_000), angle: lower },
    Shape { ..square(white, 10_000, upper), holes: [hole] },
  ]

  for run in [plan(shapes, felt, workshop), cut(shapes, Cutting { overlap, least_width })] {
    near = cloth.threads_of(run).filter(each => each.is_near(cloth.dot(Point { x, y }), 200.0))
    expect near.any(each => each.color == red and each.purpose is :fill and each.is_along(lower))
    expect not near.any(each => each.color == white)
  }
}

test "an open fill doesn't turn at a cut in a hole that was enlarged" {
  top = Shape { ..square(red, 30_000, each(0, 50, 90)), holes: [box(-3_000, -10, 3_000, 10)] }
  shapes = [Shape { ..square(blue, 40_000, each(0, 45, 90)), spacing: 1_200 }, top]
  run = cut(shapes, Cutting { overlap: 0, least_width: 0 })
  expect finish.find_showing(run, shapes, felt, workshop) == none
}

test "a shape that's wholly hidden isn't sewn, unless it's marked to be" {
  (lower, upper) = each(directions)
  (small, top) = (square(green, 10_000, lower), square(red, 20_000, upper))
  expect cut([small, top]) == plan([top], felt, workshop)
  expect cut([Shape { ..small, is_sewn_whole: true }, top]) == plan([small, top], felt, workshop)
}

test "a shape that's hidden with nothing to spare isn't sewn, but one a little larger is" {
  (lower, upper) = each(directions)
  for (exact, larger, outline) in [
    (centered(18_000, 18_000), centered(18_000, 18_010), centered(20_000, 20_000)),
    (circle(9_000), circle(9_005), circle(10_000)),
  ] {
    top = Shape { color: red, outline, angle: upper }
    expect cut([Shape { color: green, outline: exact, angle: lower }, top])
      == plan([top], felt, workshop)
    expect cut([Shape { color: green, outline: larger, angle: lower }, top])[0].action
      == :change_color(green)
  }
}

test "a hairline stays under a narrow arm, though it's clear of every edge" {
  arm = ring([(10_000, -2_000), (18_000, -2_000), (18_000, 2_000), (10_000, 2_000)])
  body = centered(20_000, 20_000)
  hairline = Shape { color: blue, outline: box(0, -25, 16_000, 25) }
  run = cut([hairline, Shape { color: red, outline: body[..2] + arm + body[2..] }])
  expect is_filled(run, box(11_000, 0, 16_000, 0), _ => false)
    and is_clear(run, 0.0, 15_000.0, 15_000.0)
}

test "a shape is wholly hidden by two that overlap well, even if its rows are far apart" {
  small = Shape { ..square(green, 10_000, each(0, 30, 90)), spacing: each(400, 5_000) }
  tops = [box(-9_000, -9_000, 1_200, 9_000), box(-1_200, -9_000, 9_000, 9_000)].map(
    outline => Shape { color: red, outline }
  )
  expect cut([small] + tops) == cut(tops)
}

test "a hidden shape keeps the ends of its rows that would show" {
  shapes = [square(green, 20_000, 0), square(red, 20_000, 90)]
  run = cut(shapes, Cutting { overlap: 0, least_width: 0 })
  green_fill = cloth.threads_of(run).filter(each => each.color == green and each.purpose is :fill)
  expect green_fill.any(each => each.is_near(Dot { x: 10_200.0, y: 200.0 }, rounding))
  expect not green_fill.any(each => each.meets_box(Dot { x: 0.0, y: 0.0 }, 9_000.0, 9_000.0))
}

test "a shape that's sewn whole, or is hidden itself, still hides those beneath it" {
  (base, top) = (square(blue, 40_000, 30), square(red, 20_000, 0))
  expect cut([base, Shape { ..top, is_sewn_whole: true }]) == cut([base, top])

  // The two halves leave a strip of red, but none of blue.
  halves = [box(-15_000, -15_000, 0, 15_000), box(0, -15_000, 15_000, 15_000)]
  run = cut([base, top] + halves.map(outline => Shape { color: white, outline }))
  expect is_clear(run, 0.0, 15_000.0, 15_000.0)
}

test "refusals are judged on the shapes as they're given" {
  flat = Shape {
    color: green,
    outline: ring([(-1_000, 0), (0, 0), (1_000, 0)]),
    angle: each(0, 33),
  }

  (small, top) = (square(green, 10_000, 0), square(red, 20_000, 0))
  expect plan_cut([flat, top], felt, workshop, usual) fails :nothing_to_sew(0)
  expect plan_cut([small, top, flat], felt, workshop, usual) fails :nothing_to_sew(2)
  expect plan_cut(
    [flat, small, square(red, 100_002, 0)],
    felt,
    workshop,
    usual,
  ) fails :outside_hoop(2)
}

test "a strip stays to back the seam where two shapes meet" {
  (lower, upper) = each(directions)
  left = Shape { color: red, outline: box(-15_000, -15_000, 0, 15_000), angle: upper }
  right = Shape { color: white, outline: box(0, -15_000, 15_000, 15_000), angle: upper }
  run = cut([square(blue, 40_000, lower), left, right])
  expect is_filled(run, centered(2_000, 30_000), _ => false)
  expect [-7_500.0, 7_500.0].all(x => is_clear(run, x, 10_000.0, 25_000.0))
}

test "the needle travels under a bar that cuts a shape in two" {
  (lower, upper) = each(directions)
  run = cut([
    square(blue, 40_000, lower),
    Shape { color: red, outline: centered(10_000, 50_000), angle: upper },
  ])
  expect is_filled(run, centered(38_000, 38_000), spot => spot.x.abs() < 4_000.0)
  expect is_clear(run, 0.0, 5_000.0, 45_000.0) and cloth.count_trims(run) == 2
}

test "travel keeps to what remains of a cover that's cut itself" {
  (lower, upper) = each(directions)
  bar = Shape { color: red, outline: centered(14_000, 50_000), angle: upper }
  spot = Shape { color: white, outline: centered(8_000, 44_000) }
  run = cut([square(blue, 40_000, lower), bar, spot])
  expect cloth.count_trims(run) == 3

  // It's hidden even before white is sewn.
  last_change =
    run.find_last_where(command => command.action is :change_color(_)) else panic("it has three")
  expect cloth.find_showing(run[..last_change], 400) == none
}

test "a stack of discs takes little more than half the thread, and no more trims" {
  shapes = [
    Shape { color: 1, outline: circle(42_000), angle: 30 },
    Shape { color: 2, outline: circle(39_500), angle: 120 },
    Shape { color: 3, outline: circle(27_000), angle: 45 },
    square(4, 30_000, 100),
  ]

  (now, before) = (cut(shapes), plan(shapes, felt, workshop))
  expect meters_of(before).to_fixed(1) == "40.7" and cloth.count_trims(before) == 4
  expect meters_of(now) < 22.0 and cloth.count_trims(now) == 4
}
