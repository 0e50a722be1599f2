// Looks for rows of an open fill that are sewn twice, which makes a heavier line.

import random { Rng }

import ./helpers/draw { Ellipse, pick, ring_on }
import ./helpers/job { felt }
import ./models/cloth { Dot, Thread, circle, rounding }
import /fillstitch { plan, plan_cut }
import /src/design { Cutting, Fabric, Shape }
import /src/drawing { box, centered, workshop }
import /src/machine { Command, Machine, Point }

// Returns the stretches along the shape's rows that two stitches share, apart from locks.
fn doubled_in(run: [Command], shape: Shape) -> List<Thread> {
  stitches = cloth.threads_of(run)
    .filter(thread => thread.purpose is not :lock and thread.is_along(shape.angle))
    .map(thread => thread.turned(-shape.angle))
    .sorted_by(thread => thread.from.y)
  var doubled = List<Thread>()
  for i, one in stitches {
    y = one.from.y
    for other in stitches[i + 1..] {
      if other.from.y - y > rounding { break }
      start = max(min(one.from.x, one.to.x), min(other.from.x, other.to.x))
      end = min(max(one.from.x, one.to.x), max(other.from.x, other.to.x))
      if end - start > rounding {
        doubled.push(
          Thread { from: Dot { x: start, y }, to: Dot { x: end, y } }.turned(shape.angle)
        )
      }
    }
  }

  doubled
}

// A fill's rows go past its edges by the pull.
fn is_under(cover: Shape, spot: Dot, fabric: Fabric) -> Bool {
  reach = F64(fabric.pull + cover.spacing)
  cloth.is_inside(cover, spot) or cloth.edges_of(cover.outline).any(edge => {
    edge.turned(-cover.angle).meets_box(spot.turned(-cover.angle), reach, F64(cover.spacing))
  })
}

// The first shape is open, and the others are dense. Returns a point where its row is doubled, far
// from all their edges and under none of the others.
fn find_doubled(run: [Command], shapes: [Shape], fabric: Fabric = felt) -> Dot? {
  edges = shapes.flat_map(shape => cloth.all_edges(shape))
  limit = 1_000 + 2 * shapes[0].spacing
  doubled_in(run, shapes[0]).flat_map(thread => thread.dots()).first_where(spot => {
    not edges.any(edge => edge.is_near(spot, F64(limit) + rounding))
      and not shapes[1..].any(cover => is_under(cover, spot, fabric))
  })
}

const plate = Shape { color: 1, outline: centered(80_000, 80_000), spacing: 1_500 }

test "an open plate has no doubled row beside its hole, and few trims" {
  pierced = Shape { ..plate, holes: [circle(3_000)] }
  run = plan([pierced], felt, workshop)
  expect find_doubled(run, [pierced]) == none and cloth.count_trims(run) <= 4
  expect cloth.count_trims(plan([plate], felt, workshop)) == 1
}

test "an open plate has no doubled row on the way to a dense disc" {
  shapes = [plate, Shape { color: 1, outline: circle(3_000) }]
  run = plan(shapes, felt, workshop)
  expect find_doubled(run, shapes) == none and cloth.count_trims(run) <= 2
}

test "the needle still passes to a dense shape from a row that's by the edge" {
  shapes = [plate, Shape { color: 1, outline: box(-3_000, 37_000, 3_000, 45_000) }]
  run = plan(shapes, felt, workshop)
  expect find_doubled(run, shapes) == none and cloth.count_trims(run) == 1
}

// The corners are on an ellipse, whose middle is no farther than `spread` from the hoop's.
fn ring_near_middle(edit rng: Rng, spread: Int, sizes: [Int]) -> List<Point> {
  (length, width) = (pick(edit rng, sizes), pick(edit rng, sizes))
  center = Dot { x: F64(rng.below(spread + 1)), y: 0.0 }.turned(rng.below(360))
  ring_on(edit rng, Ellipse { center, length, width }, [3, 4, 4, 12])
}

test "an open fill's row is only doubled near an edge or under a dense fill" (seed: u32) {
  var rng = random.new(seed)
  machine = Machine { ..workshop, thread_width: pick(edit rng, [100, 400, 400, 2_000]) }
  var open = Shape {
    color: 1,
    outline: ring_near_middle(edit rng, 0, [20_000, 30_000]),
    angle: rng.below(2) * rng.below(180),
    spacing: machine.thread_width + pick(edit rng, [1, 500, 1_100, 2_600]),
  }

  for _ in 0..rng.below(4) {
    open.holes.push(ring_near_middle(edit rng, 20_000, [30, 400, 3_000, 9_000]))
  }

  // The needle may pass to those of the same color, and any of them may make a cut.
  var shapes: List<Shape> = [open]
  for _ in 0..rng.below(3) {
    shapes.push(Shape {
      color: u32(pick(edit rng, [1, 1, 2])),
      outline: ring_near_middle(edit rng, 20_000, [2_000, 6_000, 12_000]),
      angle: open.angle + 90,
      spacing: machine.thread_width,
    })
  }

  fabric = Fabric { pull: pick(edit rng, [0, 200, 450, 5_000]) }
  cutting = Cutting { overlap: pick(edit rng, [0, 1_000]), least_width: 0 }
  expect find_doubled(plan(shapes, fabric, machine), shapes, fabric) == none
  expect find_doubled(plan_cut(shapes, fabric, machine, cutting), shapes, fabric) == none
}
