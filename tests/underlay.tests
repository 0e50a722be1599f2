// Asks that strokes have underlay all along them, however they lie across their rows.

import ./cloth { Dot, Thread, circle }
import /fillstitch { fabric_for, plan }
import /src/design { Cloth, Shape }
import /src/drawing { centered, workshop }
import /src/machine { Command }

fn underlay_in(run: [Command]) -> List<Thread> {
  cloth.threads_of(run).filter(thread => thread.purpose is :underlay)
}

// Returns a point of the lines that's more than 3 mm from all underlay.
fn find_unbacked(run: [Command], lines: [Thread]) -> Dot? {
  underlay = underlay_in(run)
  lines
    .flat_map(line => line.dots())
    .first_where(spot => { not underlay.any(thread => thread.is_near(spot, 3_000.0)) })
}

test "a stroke has underlay all along it, with rows at any angle" {
  (kind, least) = each((Cloth.canvas, 2_000), (:felt, 2_000), (:pique, 2_200), (:fleece, 2_400))
  middle = Thread { from: Dot { x: -28_000.0, y: 0.0 }, to: Dot { x: 28_000.0, y: 0.0 } }
  for width in [2_800, least, 3_400, 5_000] {
    for angle in [30, 0, 1, 5, 20, 45, 70, 90, 170] {
      shape = Shape { color: 1, outline: centered(60_000, width), angle }
      expect find_unbacked(plan([shape], fabric_for(kind), workshop), [middle]) == none
    }
  }
}

test "a badge's border has underlay all round" {
  border = Shape { color: 1, outline: circle(42_000), holes: [circle(39_500)], angle: 30 }
  run = plan([border], fabric_for(each(:pique, :fleece, :felt, :canvas)), workshop)
  expect find_unbacked(run, cloth.edges_of(circle(40_750))) == none
  expect cloth.find_showing(run, 400) == none and cloth.count_trims(run) == 1
}
