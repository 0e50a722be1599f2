// Tries the rules for the cloth's color on random designs, whose outlines cross each other.

import random { Rng }

import ../helpers/draw { pick }
import ../helpers/job { Job }
import ../helpers/tangles { random_job }
import ../models/cloth { Dot, rounding }
import /fillstitch { plan, plan_cut }
import /src/design { Cutting, Fabric, Shape }

// The cloth has color 1. Some shapes fill a hole in the one before, and some are sewn whole.
fn random_job_on_cloth(edit rng: Rng) -> Job {
  var job = random_job(edit rng, 2 + rng.below(3))
  job.fabric.color = 1
  for i in 1..job.shapes.size {
    job.shapes[i].is_sewn_whole = rng.below(8) == 0
    hole = job.shapes[i - 1].holes.first() else continue
    inlay = Shape { ..job.shapes[i], outline: hole, holes: [] }
    if rng.below(2) == 0 and cloth.edge_dots(inlay).size > 20 { job.shapes[i] = inlay }
  }

  job
}

// Says whether some of one shape's edge is inside another, by more than rounding.
fn enters(shape: Shape, other: Shape) -> Bool {
  edges = cloth.all_edges(other)
  cloth.edge_dots(shape).any(spot => {
    cloth.is_inside(other, spot) and not edges.any(edge => edge.is_near(spot, rounding))
  })
}

fn Job.could_reach(self, earlier: Shape, shape: Shape) -> Bool {
  reach = F64(@fabric.pull + earlier.spacing + 2 * @machine.thread_width)
  (edges, spots) = (cloth.all_edges(earlier), cloth.all_edges(shape).flat_map(edge => edge.dots()))
  spots.any(spot => edges.any(edge => edge.is_near(spot, reach)))
}

// Returns each list of shapes that the rules could have sewn. One that's only near another may go
// either way.
fn Job.allowed_choices(self) -> List<List<Shape>> {
  var choices: List<List<Shape>> = [[]]
  for shape in @shapes {
    var next = List<List<Shape>>()
    for sewn in choices {
      is_needed = shape.color != 1
        or shape.is_sewn_whole
        or sewn.any(earlier => enters(shape, earlier) or enters(earlier, shape))
      if not is_needed { next.push(sewn) }
      if is_needed or sewn.any(earlier => @could_reach(earlier, shape)) {
        next.push(sewn + [shape])
      }
    }

    choices = next
  }

  choices
}

test "on colored cloth, the run is the one for the shapes that it can't stand in for" (seed: u32) {
  var rng = random.new(seed)
  job = random_job_on_cloth(edit rng)
  (run, plain) = (job.run(), Fabric { ..job.fabric, color: none })
  matches = job.allowed_choices().filter(sewn => plan(sewn, plain, job.machine) == run)
  expect not matches.is_empty()

  cutting = Cutting { overlap: pick(edit rng, [0, 1_000]), least_width: 0 }
  expect plan_cut(job.shapes, job.fabric, job.machine, cutting)
    == plan_cut(matches[0], plain, job.machine, cutting)
}

test "no part of a shape is lost by naming the cloth's color" (seed: u32) {
  var rng = random.new(seed)
  job = random_job_on_cloth(edit rng)
  (run, width) = (job.run(), F64(job.machine.thread_width))
  expect cloth.find_showing(run, job.machine.thread_width) == none

  // Where the last shape has no row of its own, the cloth's color shows nearby, in or on its edge.
  shape = job.shapes[job.shapes.size - 1]
  (threads, edges, spots) = (cloth.threads_of(run), cloth.all_edges(shape), cloth.edge_dots(shape))
  reach = 4 * (job.fabric.pull + job.machine.thread_width) + 200
  for _ in 0..10 {
    spot = spots[rng.below(spots.size)]
    near = threads.filter(thread => thread.is_near(spot, F64(reach) + width))
    limit = cloth.farthest_from_row(shape, spot, job.machine.thread_width)
    if near.any(thread => thread.color == shape.color and thread.is_near(spot, limit)) { continue }
    expect shape.color == 1 and grid_around(spot, reach).any(other => {
      (cloth.is_inside(shape, other) or edges.any(edge => edge.is_near(other, 150.0)))
        and not near.any(thread => thread.color != 1 and thread.is_near(other, width / 2.0))
    })
  }
}

fn grid_around(center: Dot, radius: Int) -> List<Dot> {
  var dots = List<Dot>()
  for x in -radius..=radius by 100 {
    for y in -radius..=radius by 100 {
      if x * x + y * y <= radius * radius {
        dots.push(Dot { x: center.x + F64(x), y: center.y + F64(y) })
      }
    }
  }

  dots
}
