import ./drawing { box, ring }
import ./machine { Point }

fn inside(outline: List<Point>, holes: List<List<Point>> = []) -> Mask {
  Mask.inside(Shape { color: 0, outline, holes })
}

fn Mask.has_point(self, x: Int, y: Int) -> Bool { @has(@frame.place(Point { x, y })) }

test "shrinking takes a margin from the outline, and a round one from a hole's corner" {
  mask = inside(box(0, 0, 9_000, 9_000), [box(4_000, 4_000, 5_000, 5_000)]).shrunk(1_000)
  expect mask.has_point(1_002, 1_035) and not mask.has_point(999, 2_000)
  expect not mask.has_point(2_000, 999) and not mask.has_point(2_000, 8_001)
  expect mask.has_point(3_250, 3_250) and not mask.has_point(3_300, 3_300)
}

test "a hole that's thinner than a slice still has its margin" {
  mask = inside(box(0, 0, 9_000, 9_000), [box(4_000, 4_010, 4_002, 4_012)]).shrunk(1_000)
  expect not mask.has_point(4_000, 5_011) and not mask.has_point(4_000, 3_011)
  expect mask.has_point(4_000, 5_100)
}

test "an edge that's inside its own shape has no margin" {
  twice_round = box(0, 0, 9_000, 9_000) + ring([(0, 0), (6_000, 3_000), (3_000, 6_000)])
  expect inside(twice_round).shrunk(1_000).has_point(6_000, 3_000)
}

test "the wide parts leave out corners and thin arms" {
  arm = [(8_000, 3_000), (20_000, 3_000), (20_000, 5_000), (8_000, 5_000)]
  mask = inside(ring([(0, 0), (8_000, 0)] + arm + [(8_000, 8_000), (0, 8_000)])).wide_parts(2_000)
  expect mask.has_point(5, 4_000) and mask.has_point(4_000, 7_900) and mask.has_point(650, 650)
  expect not mask.has_point(580, 580)

  // A circle bulges into the arm by 268.
  expect mask.has_point(8_200, 4_000) and not mask.has_point(8_270, 4_000)
}

test "a bar has a wide part only if the circle fits" {
  expect inside(box(0, 0, 3_999, 30_000)).wide_parts(2_000).is_empty()
  expect inside(box(0, 0, 30_000, 3_999)).wide_parts(2_000).is_empty()
  expect not inside(box(0, 0, 30_000, 4_140)).wide_parts(2_000).is_empty()
}

test "a radius of 0 changes nothing" {
  mask = inside(ring([(0, 0), (9_000, 3_000), (3_000, 9_000)]))
  expect mask.shrunk(0).slices == mask.slices and mask.wide_parts(0).slices == mask.slices
}

test "a cover is taken away nearly to its edge, and no farther, whichever way each lies" {
  var mask = Mask.around(Shape {
    color: 0,
    outline: box(0, 0, 9_000, 9_000),
    angle: each(0, 1, 45, 90, 160),
  })

  cover = inside(box(2_000, 2_000, 7_000, 20_000), [box(4_000, 4_010, 4_002, 4_012)])
  mask.remove(cover)
  for y in 2_100..8_900 by 7 {
    expect mask.has_point(2_000, y) and not mask.has_point(2_050, y)
    expect mask.has_point(7_000, y) and not mask.has_point(6_950, y)
  }

  expect mask.has_point(4_001, 4_011) and not mask.has_point(4_001, 4_150)
}

test "a mask in a cover's hole is left alone, and one that's beneath it is all taken" {
  var mask = Mask.around(Shape { color: 0, outline: box(0, 0, 900, 900), angle: each(0, 30) })
  outline = box(-5_000, -5_000, 5_000, 5_000)
  before = mask.slices
  mask.remove(inside(outline, [box(-100, -100, 1_000, 1_000)]))
  expect mask.slices == before

  mask.remove(inside(outline))
  expect mask.is_empty()
}

test "the rim of another mask is kept by one way of cropping to it, and lost by the other" {
  window = Mask.around_box(spans.between(0, 3_500), spans.between(0, 3_500))
  shape = Shape { color: 0, outline: box(1_000, 1_000, 9_000, 9_000), angle: each(0, 30, 90) }
  var more = Mask.around(shape), less = Mask.around(shape)
  expect more.crop_keeping_rim(window) and not more.crop_keeping_rim(window)
  less.crop_dropping_rim(window)
  for y in 1_001..3_400 by 7 {
    expect more.has_point(3_500, y) and not more.has_point(3_550, y)
    expect less.has_point(3_450, y) and not less.has_point(3_500, y)
  }
}

test "a region is a speck if it's small and not alone" {
  outline = box(0, 0, 3_500, 700)
  (specks, others) =
    inside(outline, [box(3_000, -9, 3_400, 709)]).split_off_specks(each(70_001, 2_100_000))
  expect specks.has_point(3_450, 300) and not specks.has_point(100, 300)
  expect others.has_point(100, 300) and not others.has_point(3_450, 300)
  expect inside(outline, [box(3_000, -9, 3_400, 709)]).split_off_specks(70_000).0.is_empty()
  expect inside(outline).split_off_specks(9_000_000).0.is_empty()
}

test "a mask is broken by a cut that parts it or opens a loop, but not by a nick or a new hole" {
  (outline, eye) = (box(0, 0, 9_000, 3_500), box(1_000, 1_000, 3_000, 2_500))
  (gap, nick) = (box(7_000, -9, 7_500, 3_509), box(5_000, 100, 5_100, 3_509))
  whole = inside(outline, [eye, gap])
  for cut in [nick, box(4_000, 1_000, 5_000, 2_000), box(7_000, -9, 9_009, 3_509)] {
    expect not whole.is_broken_in(inside(outline, [eye, gap, cut]))
  }

  for cut in [box(5_000, -9, 5_001, 3_509), box(-9, 2_000, 1_009, 2_001)] {
    expect whole.is_broken_in(inside(outline, [eye, gap, cut]))
  }
}
