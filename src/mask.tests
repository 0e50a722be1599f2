import ./drawing { box, ring }
import ./machine { Point }

fn inside(outline: List<Point>, holes: List<List<Point>> = []) -> Mask {
  Mask.inside(Shape { color: 0, outline, holes })
}

fn Mask.has_point(self, x: Int, y: Int) -> Bool {
  (u, v) = @frame.turn(Point { x, y })
  @has(u, v)
}

test "shrinking takes a margin from the outline, and a round one from a hole's corner" {
  mask = inside(box(0, 0, 9_000, 9_000), [box(4_000, 4_000, 5_000, 5_000)]).shrunk(1_000)
  expect mask.has_point(1_002, 1_000) and not mask.has_point(999, 2_000)
  expect not mask.has_point(2_000, 999) and not mask.has_point(2_000, 8_001)
  expect mask.has_point(3_250, 3_250) and not mask.has_point(3_300, 3_300)
}

test "a hole that's thinner than a slice still has its margin" {
  mask = inside(box(0, 0, 9_000, 9_000), [box(4_000, 4_010, 4_002, 4_012)]).shrunk(1_000)
  expect not mask.has_point(4_000, 5_011) and not mask.has_point(4_000, 3_011)
  expect mask.has_point(4_000, 5_100)
}

test "an edge that's inside its own shape has no margin" {
  twice_round = box(0, 0, 9_000, 9_000) + ring([(0, 0), (6_000, 3_000), (3_000, 6_000)])
  expect inside(twice_round).shrunk(1_000).has_point(6_000, 3_000)
}

test "the wide parts leave out corners and thin arms" {
  arm = [(8_000, 3_000), (20_000, 3_000), (20_000, 5_000), (8_000, 5_000)]
  mask = inside(ring([(0, 0), (8_000, 0)] + arm + [(8_000, 8_000), (0, 8_000)])).wide_parts(2_000)
  expect mask.has_point(5, 4_000) and mask.has_point(4_000, 7_900) and mask.has_point(650, 650)
  expect not mask.has_point(580, 580)

  // A circle bulges into the arm by 268.
  expect mask.has_point(8_200, 4_000) and not mask.has_point(8_270, 4_000)
}

test "a bar has a wide part only if the circle fits" {
  expect inside(box(0, 0, 3_999, 30_000)).wide_parts(2_000).is_empty()
  expect inside(box(0, 0, 30_000, 3_999)).wide_parts(2_000).is_empty()
  expect not inside(box(0, 0, 30_000, 4_080)).wide_parts(2_000).is_empty()
}

test "a radius of 0 changes nothing" {
  mask = inside(ring([(0, 0), (9_000, 3_000), (3_000, 9_000)]))
  expect mask.shrunk(0).slices == mask.slices and mask.wide_parts(0).slices == mask.slices
}
