import ./src/drawing { box, ring, workshop }

const firm = Fabric { pull: 200 }

fn square(color: u32, left: Int) -> Shape {
  Shape { color, outline: box(left, 0, left + 4_000, 4_000) }
}

test "a square is sewn back and forth" {
  run = plan([Shape { color: 5, outline: box(1_000, 0, 6_000, 800) }], firm, workshop)
  expect run[0].action == :change_color(5) and run[run.size - 1].action == :trim
  expect run
      .filter(command => command.action == :stitch(:fill))
      .map(command => (command.at.x, command.at.y))
    == [(3_500, 200), (6_200, 200), (6_200, 600), (4_375, 600), (800, 600)]
}

test "an empty design needs no commands" { expect plan([], firm, workshop).is_empty() }

test "a shape may touch the hoop, but not leave it" {
  expect plan([square(1, 46_000)], firm, workshop) succeeds
  expect plan([square(1, 0), square(1, 46_001)], firm, workshop) fails :outside_hoop(1)
}

test "a shape with no area is refused" {
  outline = each(
    ring([]),
    ring([(5, 5)]),
    ring([(0, 0), (900, 300)]),
    ring([(0, 0), (300, 100), (900, 300)]),
  )
  expect plan(
    [square(1, 0), Shape { color: 1, outline, angle: each(0, 33) }],
    firm,
    workshop,
  ) fails :nothing_to_sew(1)
}
