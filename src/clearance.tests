import ./drawing { box, ring }

fn shape(outline: List<Point>, holes: List<List<Point>> = []) -> Shape {
  Shape { color: 0, outline, holes }
}

fn clearance_is(distance: Size, a: Shape, b: Shape) -> Bool {
  [(a, b), (b, a)].all(((one, other)) => {
    keeps_clear(one, other, distance) and not keeps_clear(one, other, distance + 1)
  })
}

test "the clearance is from a corner to an edge, or to another corner" {
  small = shape(box(0, 0, 1_000, 1_000))
  expect clearance_is(700, small, shape(box(-900, -700, 5_000, 5_000)))
  expect clearance_is(500, small, shape(box(1_300, 1_400, 5_000, 5_000)))
  expect clearance_is(707, small, shape(ring([(3_000, 0), (3_000, 3_000), (0, 3_000)])))
}

test "a hole's edges count, even if it has too few corners to have an area" {
  holes: List<List<Point>> = [[], ring([(1_200, 500)])]
  expect clearance_is(
    200,
    shape(box(0, 0, 1_000, 1_000)),
    shape(box(-900, -900, 5_000, 5_000), holes),
  )
}

test "edges that cross have no clearance, however far apart their corners are" {
  expect clearance_is(
    0,
    shape(box(-9_000, -1_000, 9_000, 1_000)),
    shape(box(-1_000, -9_000, 1_000, 9_000)),
  )
}
