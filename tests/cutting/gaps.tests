// Tries cutting where it's likeliest to bare cloth: at a gap in a later shape's thread, which a
// lower shape's rows only just reach. Few random stacks come that close, so this uses no seed.

import ../helpers/job { Job, felt }
import ../models/cloth { Dot }
import /src/design { Cutting, Fabric, Shape }
import /src/drawing { box, centered, workshop }
import /src/machine { Machine, Point }

const red: u32 = 1
const white: u32 = 2

// The time that a cut takes grows with the hoop.
const small_hoop = Machine { ..workshop, hoop_width: 8_000, hoop_height: 6_000 }
const radius = F64(small_hoop.thread_width) / 2.0

// The first two are enlarged, so white's thread stops short of where they're drawn.
type Gap = pinhole | slit | wide_hole | edge

// The gap begins where x is 0.
fn white_with(gap: Gap) -> Shape {
  whole = Shape { color: white, outline: centered(6_000, 4_000) }
  match gap {
    :pinhole => Shape { ..whole, holes: [box(0, -100, 200, 100)] }
    :slit => Shape { ..whole, holes: [box(0, -700, 100, 700)] }
    :wide_hole => Shape { ..whole, holes: [box(0, -1_000, 1_500, 1_000)] }
    :edge => Shape { ..whole, outline: box(-2_800, -2_000, 0, 2_000) }
  }
}

// The direction of its rows stays as it is.
fn turned(shape: Shape, degrees: Int) -> Shape {
  holes = shape.holes.map(hole => cloth.turned(hole, degrees))
  Shape { ..shape, outline: cloth.turned(shape.outline, degrees), holes }
}

fn spots_by_gap() -> List<Dot> {
  var spots = List<Dot>()
  for x in -600..=1_000 by 40 {
    for y in -1_200..=1_200 by 40 { spots.push(cloth.dot(Point { x, y })) }
  }

  spots
}

test "cutting changes nothing that shows in a gap, however little of a lower shape reaches it" {
  (lower, upper) = each((0, 0), (0, 90), (90, 0), (90, 90), (45, 90), (45, 45), (30, 120))
  (pull, overlap) = each((0, 0), (200, 0), (450, 300))
  (fabric, cutting) = (Fabric { ..felt, pull }, Cutting { overlap, least_width: 0 })
  (cover, spacing) = (Shape { ..white_with(each(Gap.all)), angle: upper }, each(250, 400, 700))

  // A half turn brings red to the other side of white's rows.
  turn = each(0, 180)
  spots = spots_by_gap().map(spot => spot.turned(turn))

  // Red begins past the ends of white's rows, and draws back until none of its thread shows.
  start = pull + small_hoop.thread_width
  var right = start
  loop {
    base = Shape { color: red, outline: box(-2_200, -600, right, 600), angle: lower, spacing }
    shapes = [turned(base, turn), turned(cover, turn)]
    job = Job { shapes, fabric, machine: small_hoop, cutting }
    (before, now) = (job.rows_in(job.run()), job.rows_in(job.cut_run()))
    change = spots.first_where(spot => not cloth.shows_alike(before, now, spot, radius))
    expect change.map(spot => (right, spot.point())) == none

    // A design says nothing about cutting unless something was cut.
    expect now != before
    if not spots.any(spot => cloth.color_at(before, spot, radius) == red) { break }
    right -= 50
  }

  // Nor does it if red never showed.
  expect right < start
}
