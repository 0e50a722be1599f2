import ./drawing { ring }

test "a ring has an edge from each corner, and the last leads back to the first" {
  (a, b, c) = (Point { x: 0, y: 0 }, Point { x: 9, y: 0 }, Point { x: 0, y: 9 })
  expect edges_of([a, b, c]).list() == [(a, b), (b, c), (c, a)]
  expect edges_of([a]).list() == [(a, a)] and edges_of(ring([])).count() == 0
}
