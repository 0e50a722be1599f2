import ./drawing { box, ring, workshop }

fn patches(
  outline: List<Point>,
  holes: List<List<Point>> = [],
  pull: design.Allowance = 0,
) -> List<Patch> {
  patches_of(Shape { color: 0, outline, holes }, Fabric { pull }, workshop)
}

fn sewn_at(patch: Patch, v: Int) -> List<(Int, Int)> {
  patch.rows.filter(row => row.v == v).map(row => (row.sewn.start, row.sewn.end))
}

test "rows are widened by the pull, but not past the hoop" {
  expect sewn_at(patches(box(0, 0, 9_000, 400), pull: 300)[0], 200) == [(-300, 9_300)]
  expect sewn_at(patches(box(0, 0, 49_900, 400), pull: 300)[0], 200) == [(-300, 50_000)]
}

test "a wide hole gets the whole allowance, and a narrow one stays open" {
  holes = [box(1_000, 800, 5_000, 2_000), box(7_000, 800, 8_000, 2_000)]
  expect sewn_at(patches(box(0, 0, 9_000, 2_800), holes, 500)[0], 1_400)
    == [(-500, 1_500), (4_500, 7_100), (7_900, 9_500)]
}

test "a hairline is one patch, with rows that overlap by a thread's width" {
  found = patches(ring([(0, 0), (20_000, 5_000), (20_000, 5_010), (0, 10)]))
  [patch] = found else panic("it's in one piece")
  for link in patch.links {
    expect patch.rows[link.lower].sewn.end - patch.rows[link.upper].sewn.start >= 400
  }
}

test "a hole that cuts a shape in two leaves two patches" {
  found = patches(box(0, 0, 9_000, 1_200), [box(4_000, -500, 5_000, 2_000)])
  expect found.map(patch => (patch.rows.size, patch.links.size)) == [(3, 2), (3, 2)]
}

test "a turn follows a slanted edge, but doesn't cut an inside corner" {
  step = ring([(0, 0), (5_000, 0), (5_000, 400), (4_000, 400), (4_000, 800), (800, 800)])
  link = patches(step)[0].links[0]

  // The lowest row takes in the corner at 0, which is a tip.
  expect link.turn_at_start == Turn { on_lower: 0, on_upper: 600 }
  expect link.turn_at_end == Turn { on_lower: 4_000, on_upper: 4_000 }
}

test "rows that are far apart aren't linked through a hole between them" {
  holes = [box(1_000, 1_500, 9_500, 2_500)]
  shape = Shape { color: 0, outline: box(0, 0, 9_000, 4_000), holes, spacing: 2_000 }
  link = patches_of(shape, Fabric { pull: 0 }, workshop)[0].links[0]
  expect link.turn_at_end == Turn { on_lower: 600, on_upper: 600 }
}

// Returns what's left of a bar with three rows, if each needs these spans.
fn remains(needed: [(Int, Int)], pull: design.Allowance = 0) -> List<Patch> {
  shape = Shape { color: 0, outline: box(0, 0, 9_000, 1_200) }
  remains_of(shape, Fabric { pull }, workshop, _ => needed.map(((a, b)) => spans.between(a, b)))
}

fn middle_rows(found: [Patch]) -> List<(Int, Int)> { found.flat_map(each => sewn_at(each, 600)) }

test "a row's cut ends get the allowance for pull, and at least half a thread's width" {
  needed = [(0, 2_000), (6_000, 7_000)]
  expect middle_rows(remains(needed, 500)) == [(-500, 2_500), (5_500, 7_500)]
  expect middle_rows(remains(needed, 0)) == [(0, 2_200), (5_800, 7_200)]
}

test "a thin cut isn't kept open" {
  expect middle_rows(remains([(0, 4_000), (4_900, 9_000)], 450)) == [(-450, 9_450)]
}

test "the end of an allowance can be kept alone, as a row that's a thread's width long" {
  expect middle_rows(remains([(-300, -290)], 100)) == [(-100, 300)]
  expect middle_rows(remains([(-2_000, -1_900)], 2_000)) == [(-2_000, 100)]
}

test "a cut through every row leaves two patches, and each has lanes however narrow it is" {
  found = remains([(1_000, 1_001), (5_000, 9_000)])
  expect found.map(each => (each.rows.size, each.links.count(link => link.lane is not none)))
    == [(3, 2), (3, 2)]
}

test "nothing remains if nothing is needed, and everything if it all is" {
  expect remains([]).is_empty()

  hairline = ring([(0, 0), (20_000, 5_000), (20_000, 5_010), (0, 10)])
  shape = Shape { color: 0, outline: hairline, angle: each(0, 70), spacing: each(400, 900) }
  fabric = Fabric { pull: each(0, 450) }
  found = remains_of(shape, fabric, workshop, row => [row.drawn])
  expect found.map(each => (each.rows, each.links))
    == patches_of(shape, fabric, workshop).map(each => (each.rows, each.links))
}
