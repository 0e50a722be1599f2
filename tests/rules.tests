// Tries the rules in NOTES.md on random designs, whose outlines cross themselves and each other.

import random { Rng }

import ./helpers/draw { pick }
import ./helpers/job { Job }
import ./helpers/tangles { random_job }
import ./models/cloth { Dot, rounding }
import ./models/finish { Area }
import /fillstitch { plan, plan_cut }
import /src/design { Cutting, Fabric, Shape }
import /src/drawing { box, workshop }
import /src/machine { Machine, Point }

test "travel and underlay never show" (seed: u32) {
  var rng = random.new(seed)
  job = random_job(edit rng, 1 + rng.below(4))
  expect cloth.find_showing(job.run(), job.machine.thread_width) == none
}

test "only rows and turns show, whatever the planner calls its stitches" (seed: u32) {
  var rng = random.new(seed)
  job = random_job(edit rng, 1 + rng.below(4))
  expect finish.find_showing(job.run(), job.shapes, job.fabric, job.machine) == none
}

// Travel along a row looks like the row, so this keeps it from being passed off as fill.
test "no stretch of a row is filled twice" (seed: u32) {
  var rng = random.new(seed)
  job = random_job(edit rng, 1)
  rows = cloth.threads_of(job.run())
    .filter(thread => thread.purpose is :fill and thread.is_along(job.shapes[0].angle))
  for i, thread in rows {
    // The middle of a tiny stitch can't be told from the end of the one before.
    if thread.length() <= 3.0 * rounding { continue }
    expect not rows[..i].any(earlier => earlier.is_near(thread.at(0.5), rounding))
  }
}

test "each thread has a short lock at each end, along its own line, and no others" (seed: u32) {
  var rng = random.new(seed)
  run = random_job(edit rng, 1 + rng.below(4)).run()
  for stitches in run.split_where(command => command.action is not :stitch(_)) {
    if stitches.is_empty() { continue }
    threads = cloth.threads_of(stitches)
    expect threads[2..threads.size - 2].all(thread => thread.purpose is not :lock)
    for ends in [threads.first_items(3).reversed(), copy threads.last_items(3)] {
      [locked, one, other] = ends else panic("a thread has two locks and a stitch")
      expect one.from == other.to and one.to == other.from and 0.0 < one.length() <= 1_000.0
      expect locked.is_near(one.from, rounding) and locked.is_near(one.to, rounding)
    }
  }
}

test "a dense fill leaves no bare cloth, and the later shape is on top" (seed: u32) {
  var rng = random.new(seed)
  job = random_job(edit rng, 1 + rng.below(4))
  threads = cloth.threads_of(job.run())
  edges = job.shapes.flat_map(shape => cloth.all_edges(shape))
  width = F64(job.machine.thread_width)
  for _ in 0..500 {
    spot = Dot { x: 12_000.0 * (rng.float() - 0.5), y: 12_000.0 * (rng.float() - 0.5) }
    shape = job.shapes.last_where(each => cloth.is_inside(each, spot)) else continue
    if shape.spacing > job.machine.thread_width { continue }
    if edges.any(edge => edge.is_near(spot, 2.0 * width)) { continue }

    // Another shape's thread may have been taken past its edge.
    others = job.shapes.filter(other => other != shape)
    reach =
      F64(job.fabric.pull + (others.map(other => Int(other.spacing)).max() else 0)) + 2.0 * width
    top = threads.last_where(thread => thread.is_near(spot, width / 2.0 + rounding))
    expect top is not none
    if not edges.any(edge => edge.is_near(spot, reach)) { expect top?.color == shape.color }
  }
}

test "every tip has a row within one spacing of it" (seed: u32) {
  var rng = random.new(seed)
  job = random_job(edit rng, 1)
  shape = job.shapes[0]
  fill = cloth.threads_of(job.run()).filter(thread => thread.purpose is :fill)
  for spot in cloth.edge_dots(shape) {
    limit = cloth.farthest_from_row(shape, spot, job.machine.thread_width)
    expect fill.any(thread => thread.is_near(spot, limit))
  }
}

test "no thread strays into a hole or off the shapes, beyond its allowance" (seed: u32) {
  var rng = random.new(seed)
  for shape_count in [1, 2 + rng.below(3)] {
    job = random_job(edit rng, shape_count)
    areas = job.shapes.map(shape => Area(shape, job.fabric, job.machine))
    for thread in cloth.threads_of(job.run()) {
      for spot in thread.dots() { expect areas.any(area => area.allows(thread, spot)) }
    }
  }
}

test "a pinhole or a slit leaves bare cloth, however it lies across the rows" {
  set_time_limit(120s)
  hole = each(box(-50, 80, 50, 180), box(-2_500, 80, 2_500, 180), box(-2_500, -250, 2_500, 500))
  spacing = each(300, 400, 900)
  for angle in 0..180 by 7 {
    shape = Shape {
      color: 1,
      outline: box(-4_000, -3_000, 4_000, 3_000),
      holes: [hole],
      angle,
      spacing,
    }

    threads = cloth.threads_of(plan([shape], Fabric { pull: 450 }, workshop))
    middle = cloth.Thread {
      from: Dot { x: F64(hole[0].x), y: 130.0 },
      to: Dot { x: F64(hole[1].x), y: 130.0 },
    }

    dots = [-45.0, 0.0, 45.0].flat_map(offset => middle.dots(offset))
    bare = dots.count(spot => not threads.any(thread => thread.is_near(spot, 200.0)))
    expect bare * 3 >= dots.size
  }
}

// The cloth has color 1. Some shapes fill a hole in the one before, and some are sewn whole.
fn random_job_on_cloth(edit rng: Rng) -> Job {
  var job = random_job(edit rng, 2 + rng.below(3))
  job.fabric.color = 1
  for i in 1..job.shapes.size {
    job.shapes[i].is_sewn_whole = rng.below(8) == 0
    hole = job.shapes[i - 1].holes.first() else continue
    inlay = Shape { ..job.shapes[i], outline: hole, holes: [] }
    if rng.below(2) == 0 and cloth.edge_dots(inlay).size > 20 { job.shapes[i] = inlay }
  }

  job
}

// Says whether some of one shape's edge is inside another, by more than rounding.
fn enters(shape: Shape, other: Shape) -> Bool {
  edges = cloth.all_edges(other)
  cloth.edge_dots(shape).any(spot => {
    cloth.is_inside(other, spot) and not edges.any(edge => edge.is_near(spot, rounding))
  })
}

fn Job.could_reach(self, earlier: Shape, shape: Shape) -> Bool {
  reach = F64(@fabric.pull + earlier.spacing + 2 * @machine.thread_width)
  (edges, spots) = (cloth.all_edges(earlier), cloth.all_edges(shape).flat_map(edge => edge.dots()))
  spots.any(spot => edges.any(edge => edge.is_near(spot, reach)))
}

// Returns each list of shapes that the rules could have sewn. One that's only near another may go
// either way.
fn Job.allowed_choices(self) -> List<List<Shape>> {
  var choices: List<List<Shape>> = [[]]
  for shape in @shapes {
    var next = List<List<Shape>>()
    for sewn in choices {
      is_needed = shape.color != 1
        or shape.is_sewn_whole
        or sewn.any(earlier => enters(shape, earlier) or enters(earlier, shape))
      if not is_needed { next.push(sewn) }
      if is_needed or sewn.any(earlier => @could_reach(earlier, shape)) {
        next.push(sewn + [shape])
      }
    }

    choices = next
  }

  choices
}

test "on colored cloth, the run is the one for the shapes that it can't stand in for" (seed: u32) {
  var rng = random.new(seed)
  job = random_job_on_cloth(edit rng)
  (run, plain) = (job.run(), Fabric { ..job.fabric, color: none })
  matches = job.allowed_choices().filter(sewn => plan(sewn, plain, job.machine) == run)
  expect not matches.is_empty()

  cutting = Cutting { overlap: pick(edit rng, [0, 1_000]), least_width: 0 }
  expect plan_cut(job.shapes, job.fabric, job.machine, cutting)
    == plan_cut(matches[0], plain, job.machine, cutting)
}

test "no part of a shape is lost by naming the cloth's color" (seed: u32) {
  var rng = random.new(seed)
  job = random_job_on_cloth(edit rng)
  (run, width) = (job.run(), F64(job.machine.thread_width))
  expect cloth.find_showing(run, job.machine.thread_width) == none

  // Where the last shape has no row of its own, the cloth's color shows nearby, in or on its edge.
  shape = job.shapes[job.shapes.size - 1]
  (threads, edges, spots) = (cloth.threads_of(run), cloth.all_edges(shape), cloth.edge_dots(shape))
  reach = 4 * (job.fabric.pull + job.machine.thread_width) + 200
  for _ in 0..10 {
    spot = spots[rng.below(spots.size)]
    near = threads.filter(thread => thread.is_near(spot, F64(reach) + width))
    limit = cloth.farthest_from_row(shape, spot, job.machine.thread_width)
    if near.any(thread => thread.color == shape.color and thread.is_near(spot, limit)) { continue }
    expect shape.color == 1 and grid_around(spot, reach).any(other => {
      (cloth.is_inside(shape, other) or edges.any(edge => edge.is_near(other, 150.0)))
        and not near.any(thread => thread.color != 1 and thread.is_near(other, width / 2.0))
    })
  }
}

fn grid_around(center: Dot, radius: Int) -> List<Dot> {
  var dots = List<Dot>()
  for x in -radius..=radius by 100 {
    for y in -radius..=radius by 100 {
      if x * x + y * y <= radius * radius {
        dots.push(Dot { x: center.x + F64(x), y: center.y + F64(y) })
      }
    }
  }

  dots
}

type Corner = (Near, Near)
type Near = Int where -10_000 <= it <= 10_000

// The rest of `like` is generated too, so this reaches the ends of every setting's range.
test "any settings give a run with hidden travel, or a refusal that's deserved" (
  drawings: List<(List<Corner>, List<List<Corner>>, Shape)>,
  fabric: Fabric,
  machine: Machine,
) {
  shapes = drawings.first_items(2).map(((outline, holes, like)) => {
    Shape { ..like, outline: to_ring(outline), holes: holes.map(hole => to_ring(hole)) }
  })

  outside = shapes.find_where(shape => {
    shape.outline.any(corner => not cloth.is_in_hoop(cloth.dot(corner), machine))
  })

  run = plan(shapes, fabric, machine) catch problem {
    match problem {
      :outside_hoop(index) => expect outside == index
      :nothing_to_sew(index) => {
        expect outside is none and cloth.reachable_dots(shapes[index], machine).is_empty()
      }
    }

    return
  }

  expect outside is none
  expect cloth.find_showing(run, machine.thread_width) == none
  expect finish.find_showing(run, shapes, fabric, machine) == none
}

fn to_ring(corners: [Corner]) -> List<Point> { corners.map(((x, y)) => Point { x, y }) }
