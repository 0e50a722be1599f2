// Asks that enlarging thin holes leaves the walls around them and between them.

import ./cloth { Dot, Thread, rounding }
import /fillstitch { plan }
import /src/design { Fabric, Shape }
import /src/drawing { box, workshop }

fn threads_on(shape: Shape) -> List<Thread> {
  cloth.threads_of(plan([shape], Fabric { pull: 0 }, workshop))
}

test "the bars of a fine grille aren't cut away for its slits" {
  holes = List.filled_by(12, i => box(-3_000, 410 * i - 2_340, 3_000, 410 * i - 2_070))
  threads = threads_on(Shape { color: 1, outline: box(-4_000, -4_000, 4_000, 4_000), holes })
  for hole in holes {
    bar = Dot { x: 0.0, y: F64(hole[0].y - 70) }
    expect threads.any(thread => thread.is_near(bar, 800.0))
  }
}

test "the wall between a slit and the edge isn't cut away" {
  (outline, slit) = (box(-3_000, -2_000, 3_000, 2_200), box(-1_000, 1_930, 1_000, 2_120))
  threads = threads_on(Shape { color: 1, outline, holes: [slit], spacing: 200 })
  expect threads.any(thread => thread.is_near(Dot { x: 0.0, y: 2_160.0 }, 200.0))
}
