import ./design { Fabric, Shape }
import ./drawing { box, workshop }
import ./machine { Point }

// Returns the first row of each strip, and how many links it crosses.
fn split(holes: List<List<Point>>, last_row: Size) -> List<(Int, Int)> {
  shape = Shape { color: 0, outline: box(0, 0, 9_000, 4_000), holes }
  strips = strips_of(patch.patches_of(shape, Fabric { pull: 0 }, workshop)[0], last_row)
  strips.map(strip => (Int(strip.rows[0]), Int(strip.exits.size)))
}

test "a plain shape is one strip, or two if it has to end in the middle" {
  expect split([], 9) == [(0, 9)]
  expect split([], 4) == [(0, 4), (9, 5)]
}

test "each leg of an arch is sewn from its foot" {
  expect split([box(3_000, -400, 6_000, 2_000)], 14) == [(0, 5), (1, 9)]
}

test "a ring is cut open, so that each row is sewn once" {
  expect split([box(3_000, 1_200, 6_000, 2_800)], 13) == [(0, 2), (10, 11)]
}
