import ./src/design
import ./src/machine { Point }
import ./tests/models/cloth
import ./tests/models/finish
import ./src/drawing { box, ring, workshop }

const firm = Fabric { pull: 200 }

fn square(color: u32, left: Int) -> Shape {
  Shape { color, outline: box(left, 0, left + 4_000, 4_000) }
}

test "a square is sewn back and forth" {
  run = plan([Shape { color: 5, outline: box(1_000, 0, 6_000, 800) }], firm, workshop)
  expect run[0].action == :change_color(5) and run[run.size - 1].action == :trim
  expect run
      .filter(command => command.action == :stitch(:fill))
      .map(command => (command.at.x, command.at.y))
    == [(3_500, 200), (6_200, 200), (6_200, 600), (4_375, 600), (800, 600)]
}

test "an empty design needs no commands" { expect plan([], firm, workshop).is_empty() }

test "a shape may touch the hoop, but not leave it" {
  expect plan([square(1, 46_000)], firm, workshop) succeeds
  expect plan([square(1, 0), square(1, 46_001)], firm, workshop) fails :outside_hoop(1)
}

test "a shape with no area is refused" {
  outline = each(
    ring([]),
    ring([(5, 5)]),
    ring([(0, 0), (900, 300)]),
    ring([(0, 0), (300, 100), (900, 300)]),
  )
  expect plan(
    [square(1, 0), Shape { color: 1, outline, angle: each(0, 33) }],
    firm,
    workshop,
  ) fails :nothing_to_sew(1)
}

test "a refusal names the first shape at fault, and the hoop comes first" {
  (good, outside, flat) = (square(1, 0), square(1, 46_001), Shape { color: 1, outline: [] })
  expect plan([good, good, outside, good, outside], firm, workshop) fails :outside_hoop(2)
  expect plan([good, good, flat, good, flat], firm, workshop) fails :nothing_to_sew(2)
  expect plan([flat, outside], firm, workshop) fails :outside_hoop(1)
}

test "a part that no row can reach inside the hoop is left out" {
  // The rows are farther apart than the hoop is wide, and the only one passes through the hole.
  slot = Machine { ..workshop, hoop_width: 1_000 }
  outline = box(-500, -4_000, 500, 4_000)
  shape = Shape {
    color: 1,
    outline,
    holes: [box(-600, -2_000, 600, 2_000)],
    angle: 45,
    spacing: 20_000,
  }

  expect plan([shape], firm, slot) fails :nothing_to_sew(0)
  expect plan([shape], firm, workshop) succeeds
}

const triangle = Shape {
  color: 1,
  outline: ring([(-9_000, -9_000), (9_000, -9_000), (0, 9_000)]),
  holes: [ring([(-2_000, -5_000), (2_000, -5_000), (0, -1_000)])],
  angle: 30,
}

fn on_felt(shapes: [Shape]) -> List<Command> { plan(shapes, fabric_for(:felt), workshop) }

test "directions that are half a turn apart give the same run, but a mirrored one doesn't" {
  expect on_felt([Shape { ..triangle, angle: each(210, 390, -150) }]) == on_felt([triangle])
  expect on_felt([Shape { ..triangle, angle: 150 }]) != on_felt([triangle])
}

test "a ring gives the same run however it winds, wherever it starts, and if it's closed" {
  (outline, hole) = (triangle.outline, triangle.holes[0])
  redrawn = each(
    Shape { ..triangle, outline: outline.reversed() },
    Shape { ..triangle, holes: [hole.reversed()] },
    Shape { ..triangle, outline: outline[1..] + [outline[0]] },
    Shape { ..triangle, outline: outline + [outline[0]], holes: [hole + [hole[0]]] },
  )

  expect on_felt([redrawn]) == on_felt([triangle])
}

// Returns where a bar's only row starts, and then where each of its fill stitches goes.
fn row_across(left: Int, right: Int) -> List<Point> {
  run = on_felt([Shape { color: 1, outline: box(left, 0, right, 400) }])
  fill = cloth.threads_of(run).filter(thread => thread.purpose is :fill)
  [fill[0].from.point()] + fill.map(thread => thread.to.point())
}

test "a stitch can be longer than the stitch length, to avoid a very short one at each end" {
  expect row_across(-350, 3_950) == ring([(-550, 200), (4_150, 200)])
  expect row_across(600, 4_900) == ring([(400, 200), (3_500, 200), (5_100, 200)])
}

// A comb with teeth on both sides, and a hole in its back.
fn comb(angle: Int, spacing: design.Spacing) -> Shape {
  var holes: List<List<Point>> = [box(3_000, 5_000, 12_000, 7_000)]
  for left in [2_000, 6_500, 11_000] {
    holes.append([box(left, -1_000, left + 2_000, 3_500), box(left, 8_500, left + 2_000, 13_000)])
  }

  Shape { color: 1, outline: box(0, 0, 15_000, 12_000), holes, angle, spacing }
}

test "a branching shape is sewn with one thread, and its travel is hidden" {
  run = plan([comb(each(0, 3, 45, 90, 160), 400)], each(firm, fabric_for(:pique)), workshop)
  expect cloth.count_trims(run) == 1 and run.any(command => command.action == :stitch(:travel))
  expect cloth.find_showing(run, 400) is none
}

test "an open fill can't hide travel, so it's trimmed between strips" {
  run = plan([comb(0, 1_000)], firm, workshop)
  expect cloth.count_trims(run) == 8 and cloth.find_showing(run, 400) is none
}

test "the check for travel notices a thread that's on top, or that sticks out" {
  run = plan([comb(0, 400)], firm, workshop)
  expect cloth.find_showing(run, 390) is not none

  last = run.find_last_where(command => command.action == :stitch(:fill)) else panic("it's filled")
  on_top = Command { action: :stitch(:travel), at: Point { x: 14_000, y: 9_000 } }
  expect cloth.find_showing(run[..=last] + [on_top], 400) is not none
}

test "underlay is sewn before any of the fill, but not under an open one" {
  fabric = fabric_for(each(Cloth.all))
  run = plan([comb(30, 400)], fabric, workshop)
  last_underlay = run.find_last_where(command => command.action == :stitch(:underlay))
  expect last_underlay is some(last)
    and run[..last].all(command => command.action != :stitch(:fill))
  expect plan([comb(30, 500)], fabric, workshop)
    .all(command => command.action != :stitch(:underlay))
}

fn colors_of(run: [Command]) -> List<u32> {
  run.filter_map(command => if command.action is :change_color(color) { color } else { none })
}

test "shapes of one color are sewn together, unless another lies between them" {
  expect colors_of(plan([square(1, 0), square(2, 6_000), square(1, 12_000)], firm, workshop))
    == [1, 2]
  expect colors_of(plan([square(1, 0), square(2, 6_000), square(1, 10_300)], firm, workshop))
    == [1, 2, 1]
}

test "a shape doesn't overtake an earlier one if only the widths of their threads overlap" {
  // Across x, the middle square's rows end at 10,200. Across y, its last row is at 3,800.
  (first, between) = (square(1, 0), square(2, 6_000))
  for (gap, colors) in [(399, "[1, 2, 1]"), (401, "[1, 2]")] {
    beside = square(1, 10_400 + gap)
    above = Shape { color: 1, outline: box(6_000, 3_600 + gap, 10_000, 7_600 + gap) }
    expect "{colors_of(plan([first, between, each(beside, above)], firm, workshop))}" == colors
  }
}

// A bar that lies over the squares at 0 and 10,000.
fn bar(angle: Int, spacing: design.Spacing = 400) -> Shape {
  Shape { color: 2, outline: box(2_000, 1_000, 12_000, 3_000), angle, spacing }
}

test "the needle passes between two shapes beneath a later one" {
  run = plan([square(1, 0), square(1, 10_000), bar(each(0, 50, 90))], fabric_for(:felt), workshop)
  expect cloth.count_trims(run) == 2 and cloth.find_showing(run, 400) is none
}

// The squares are 16 mm apart, and each cover is a bar from one value of x to another.
fn trims_before_covers(covers: [(Int, Int)]) -> Int {
  bars = covers.map(((left, right)) => Shape { color: 2, outline: box(left, 1_000, right, 3_000) })
  run = on_felt([square(1, 0), square(1, 20_000)] + bars)
  change = run.find_where(command => command.action == :change_color(2)) else panic("it's sewn")
  cloth.count_trims(run[..change])
}

test "no way is looked for under a chain of shapes" {
  expect trims_before_covers([(2_000, 22_000)]) == 1
  expect trims_before_covers([(2_000, 14_000), (10_000, 22_000)]) == 2
}

// Every stitch is called a fill, so that the labels tell the check nothing.
fn shows_unlabeled(run: [Command], shapes: [Shape]) -> Bool {
  unlabeled = run.map(command => {
    if command.action is :stitch(_) {
      Command { ..command, action: :stitch(:fill) }
    } else {
      command
    }
  })

  finish.find_showing(unlabeled, shapes, firm, workshop) is not none
}

test "the check that ignores labels notices a thread across a shape, or between two" {
  shapes = [square(1, 0), square(1, 10_000), bar(each(0, 50, 90))]
  run = plan(shapes, firm, workshop)
  expect not shows_unlabeled(run, shapes)

  // Without the bar, the way between the squares is in the open.
  change =
    run.find_last_where(command => command.action is :change_color(_)) else panic("it has two")
  expect shows_unlabeled(run[..change], shapes)

  alone = plan(shapes[..1], firm, workshop)
  across = Command { action: :stitch(:fill), at: Point { x: 2_000, y: 2_000 } }
  expect shows_unlabeled(alone[..alone.size - 1] + [across], shapes)
}

test "a turn doesn't cut across an open fill, from one of two rows that share a line" {
  outline = ring([(-3_329, 1_194), (2_922, 4_499), (4_404, -365)])
  shape = Shape { color: 1, outline, angle: 16, spacing: 2_000, stitch_length: 7_000 }
  (fabric, fine) = (Fabric { pull: 0 }, Machine { ..workshop, thread_width: 100 })
  expect finish.find_showing(plan([shape], fabric, fine), [shape], fabric, fine) is none
}

test "overlapping shapes of one color are sewn with one thread" {
  run = plan([square(1, 0), Shape { ..square(1, 3_000), angle: 70 }], fabric_for(:felt), workshop)
  expect cloth.count_trims(run) == 1 and cloth.find_showing(run, 400) is none
}

test "it's trimmed if the cover is already sewn, is an open fill or has a gap" {
  (left, right) = (square(1, 0), square(1, 10_000))
  expect cloth.count_trims(plan([bar(0), left, right], firm, workshop)) == 3
  expect cloth.count_trims(plan([left, right, bar(0, 500)], firm, workshop)) == 3

  broken = Shape { ..bar(0), holes: [box(6_000, 0, 8_000, 4_000)] }
  expect cloth.count_trims(plan([left, right, broken], firm, workshop)) == 4
}

test "a hairline gets no underlay, however far the allowance for pull widens its rows" {
  hairline = Shape { color: 1, outline: box(0, 0, 100, 20_000) }
  fabric = Fabric { pull: each(450, 5_000), underlay: Underlay { spacing: 2_000, inset: 200 } }
  expect plan([hairline], fabric, workshop).all(command => command.action != :stitch(:underlay))
}
