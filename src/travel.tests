import ./design { Fabric, Shape }
import ./drawing { box, workshop }

// Rows 0 to 2 are below the hole, 3 to 10 are left and right of it in turn, and 11 to 13 are above.
fn frame_patch(spacing: design.Spacing = 400) -> Patch {
  shape = Shape {
    color: 0,
    outline: box(0, 0, 9_000, 4_000),
    holes: [box(3_000, 1_200, 6_000, 2_800)],
    spacing,
  }

  patch.patches_of(shape, Fabric { pull: 0 }, workshop)[0]
}

fn way_up(patch: Patch, sewn_rows: [Int]) -> Route? {
  is_sewn = List.filled_by(patch.rows.size, row => sewn_rows.has(row))
  find(patch, is_sewn, Spot { row: 0, u: 1_500 }, spot => if spot.row == patch.rows.size - 1 {
    1_500
  } else {
    none
  })
}

test "a route goes around what's already sewn, or else there's none" {
  patch = frame_patch()
  expect way_up(patch, []) is some(route) and route.crossings.all(crossing => crossing.u == 1_500)
  expect way_up(patch, [5]) is some(route) and route.crossings.any(crossing => crossing.u == 7_000)
  expect way_up(patch, [5, 8]) is none
}

test "there's no route under rows that don't touch" { expect way_up(frame_patch(401), []) is none }

test "a straight route takes a stitch every few rows, and not one for each" {
  patch = frame_patch()
  route = way_up(patch, []) else panic("nothing is in the way")
  var needle = Needle(workshop)
  needle.jump_to(patch.point(route.from))
  follow(edit needle, patch, route, :travel)
  expect needle.finish()
      .filter(command => command.action == :stitch(:travel))
      .map(command => command.at.y)
    == [2_600, 3_800]
}
