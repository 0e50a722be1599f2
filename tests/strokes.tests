// Leaves random lines and strokes to the cloth, and looks at where the cloth then shows.

import random { Rng }

import ./cloth { Dot, Thread }
import /fillstitch { fabric_for, plan }
import /src/design { Cloth, Fabric, Shape }
import /src/drawing { box, workshop }
import /src/machine { Point }

const navy: u32 = 1
const gold: u32 = 2

fn pick(edit rng: Rng, choices: [Int]) -> Int { choices[rng.below(choices.size)] }

fn navy_cloth(edit rng: Rng) -> Fabric {
  Fabric { ..fabric_for(Cloth.all[rng.below(Cloth.all.size)]), color: navy }
}

fn turned(outline: [Point], degrees: Int) -> List<Point> {
  outline.map(corner => cloth.dot(corner).turned(degrees).point())
}

// Returns the thread on the cloth, or none if navy is sewn.
fn threads_if_left(shapes: [Shape], fabric: Fabric) -> List<Thread>? {
  threads = cloth.threads_of(plan(shapes, fabric, workshop))
  if threads.any(thread => thread.color == navy) { none } else { threads }
}

fn is_bare(spot: Dot, threads: [Thread]) -> Bool {
  not threads.any(thread => thread.is_near(spot, F64(workshop.thread_width) / 2.0))
}

test "a line that's left shows all along it, whatever fills are beside it" (seed: u32) {
  var rng = random.new(seed)
  for _ in 0..10 {
    (fabric, tilt, width) = (navy_cloth(edit rng), rng.below(180), 50 + rng.below(1_200))
    beside = Shape {
      color: gold,
      outline: [],
      angle: tilt + pick(edit rng, [0, 0, rng.below(180)]),
      spacing: 300 + rng.below(1_500),
    }

    shapes = [
      Shape { ..beside, outline: turned(box(-3_000, -6_000, 0, 6_000), tilt) },
      Shape { ..beside, outline: turned(box(width, -6_000, 4_000, 6_000), tilt) },
      Shape { color: navy, outline: turned(box(0, -6_000, width, 6_000), tilt) },
    ]

    threads = (threads_if_left(shapes, fabric) else continue).map(thread => thread.turned(-tilt))
    var bare = List<Int>()
    for y in -6_000..=6_000 by 50 {
      across = List.filled_by(width / 25 + 1, i => cloth.dot(Point { x: 25 * i, y }))
      if across.any(spot => is_bare(spot, threads)) { bare.push(y) }
    }

    tip = 4 * (fabric.pull + workshop.thread_width)
    for y in -6_000..=6_000 by 50 { expect bare.any(other => (other - y).abs() <= tip + 50) }
  }
}
