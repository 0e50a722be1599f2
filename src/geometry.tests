import ./drawing { ring }

test "a ring has an edge from each corner, and the last leads back to the first" {
  (a, b, c) = (Point { x: 0, y: 0 }, Point { x: 9, y: 0 }, Point { x: 0, y: 9 })
  expect edges_of([a, b, c]).list() == [(a, b), (b, c), (c, a)]
  expect edges_of([a]).list() == [(a, a)] and edges_of(ring([])).count() == 0
}

test "a sweep's sides are its radius from its line, at a right angle to it" {
  // The line rises 4 for each 3 that it runs, so a radius of 400 comes to 500 along a level.
  sweep = Sweep { lower: Place { u: 0, v: 0 }, upper: Place { u: 3_000, v: 4_000 }, radius: 400 }
  band = spans.between(2_000, 2_400)
  expect (sweep.left_in(band), sweep.right_in(band)) == (1_000, 2_300)
}
