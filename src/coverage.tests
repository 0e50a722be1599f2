import ./design { Fabric, Shape }
import ./drawing { box, ring, workshop }
import ./frame { rounded }

// The rows here all run along x.
fn Mask.has_point(self, x: Int, y: Int) -> Bool { @has(Place { u: x, v: y }) }

test "a row's thread is between its two masks" {
  shape = Shape { color: 0, outline: box(0, 0, 9_000, 300), spacing: 300 }
  patches = patch.patches_of(shape, Fabric { pull: 500 }, workshop)
  (least, most) = (inside_rows(patches), around_rows(patches))
  expect least.has_point(-500, 0) and not least.has_point(-501, 150) and not least.has_point(0, -1)
  expect most.has_point(-700, 150) and most.has_point(0, -50) and not most.has_point(-700, -50)
  expect most.shadow_in(spans.between(0, 20_000), spans.between(100, 200))
    == [spans.between(0, 9_701)]
}

test "a turn is in the mask around a shape's thread, with its margin and little more" {
  // The rows are at 1,000 and 3,000. They start at 0, and end at `lean` and three times that.
  lean = each(100, 1_000, 2_900)
  shape = Shape { color: 0, outline: ring([(0, 0), (4 * lean, 4_000), (0, 4_000)]), spacing: 2_000 }
  patches = patch.patches_of(shape, Fabric { pull: 0 }, workshop)
  (rows, thread) = (around_rows(patches, 100), around_rows_and_turns(patches, 100))
  turn = patches[0].links[0].turn_at_end
  (run, rise) = (F64(turn.on_upper - turn.on_lower), 2_000.0)
  for step in 0..=100 {
    [near, far] = [299.0, 345.0].map(distance => {
      (part, out) = (F64(step) / 100.0, distance / run.hypot(rise))
      x = F64(turn.on_lower) + part * run + out * rise
      (rounded(x), rounded(1_000.0 + part * rise - out * run))
    }) else panic("there are two")

    expect thread.has_point(near.0, near.1)
    expect thread.has_point(far.0, far.1) == rows.has_point(far.0, far.1)
  }

  expect thread.has_point(-299, 2_000) and not rows.has_point(0, 2_000)
}
