// Looks for rows of an open fill that are sewn twice, which makes a heavier line.

import ./cloth { Dot, Thread, circle, rounding }
import /fillstitch { fabric_for, plan }
import /src/design { Shape }
import /src/drawing { centered, workshop }
import /src/machine { Command }

// Returns the stretches along the shape's rows that two stitches share, apart from locks.
fn doubled_in(run: [Command], shape: Shape) -> List<Thread> {
  stitches = cloth.threads_of(run)
    .filter(thread => thread.purpose is not :lock and thread.is_along(shape.angle))
    .map(thread => thread.turned(-shape.angle))
    .sorted_by(thread => thread.from.y)
  var doubled = List<Thread>()
  for i, one in stitches {
    y = one.from.y
    for other in stitches[i + 1..] {
      if other.from.y - y > rounding { break }
      start = max(min(one.from.x, one.to.x), min(other.from.x, other.to.x))
      end = min(max(one.from.x, one.to.x), max(other.from.x, other.to.x))
      if end - start > rounding {
        doubled.push(
          Thread { from: Dot { x: start, y }, to: Dot { x: end, y } }.turned(shape.angle)
        )
      }
    }
  }

  doubled
}

// The first shape is open, and the others are dense. Returns a point where its row is doubled, far
// from all their edges and under none of the others.
fn find_doubled(run: [Command], shapes: [Shape]) -> Dot? {
  rings = shapes.flat_map(shape => [shape.outline] + shape.holes)
  (edges, limit) = (rings.flat_map(ring => cloth.edges_of(ring)), 1_000 + 2 * shapes[0].spacing)
  doubled_in(run, shapes[0]).flat_map(thread => thread.dots()).first_where(spot => {
    not edges.any(edge => edge.is_near(spot, F64(limit) + rounding))
      and not shapes[1..].any(cover => cloth.is_inside(cover, spot))
  })
}

const felt = fabric_for(:felt)
const plate = Shape { color: 1, outline: centered(80_000, 80_000), spacing: 1_500 }

test "an open plate has no doubled row beside its hole, and few trims" {
  pierced = Shape { ..plate, holes: [circle(3_000)] }
  run = plan([pierced], felt, workshop)
  expect find_doubled(run, [pierced]) == none and cloth.count_trims(run) <= 4
  expect cloth.count_trims(plan([plate], felt, workshop)) == 1
}

test "an open plate has no doubled row on the way to a dense disc" {
  shapes = [plate, Shape { color: 1, outline: circle(3_000) }]
  run = plan(shapes, felt, workshop)
  expect find_doubled(run, shapes) == none and cloth.count_trims(run) <= 2
}
