// Asks that the turns of an open fill, which all show, stay out of holes and gaps.

import ./cloth { Dot, Thread }
import /fillstitch { plan }
import /src/design { Fabric, Shape }
import /src/drawing { box, ring, workshop }

test "an open fill is trimmed at a gap between two rows, and no thread crosses it" {
  gap = box(-500, 1_050, 9_500, 1_950)
  shape = Shape { color: 1, outline: box(0, 0, 9_000, 4_000), holes: [gap], spacing: 2_000 }
  run = plan([shape], Fabric { pull: each(0, 200) }, workshop)
  middle = Dot { x: 4_500.0, y: 1_500.0 }
  expect not cloth.threads_of(run).any(thread => thread.meets_box(middle, 5_000.0, 0.0))
  expect cloth.count_trims(run) == 2
}

test "a turn doesn't cut across a hole by the edge of an open fill" {
  hole = ring([(6_000, 1_000), (6_000, 1_950), (8_000, 1_950), (9_500, 1_000), (8_000, 500)])
  outline = box(0, -4_000, 9_000, 4_000)
  shape = Shape { color: 1, outline, holes: [hole], spacing: 2_000 }
  threads = cloth.threads_of(plan([shape], Fabric { pull: each(0, 200) }, workshop))
  expect not threads.any(thread => thread.is_near(Dot { x: 6_800.0, y: 1_500.0 }, 200.0))
}
