// Tries the rules in NOTES.md on random designs, whose outlines cross themselves and each other.

import random { Rng }

import ./helpers/tangles { random_job }
import ./models/cloth { Dot, rounding }
import ./models/finish { Area }
import /fillstitch { plan }
import /src/design { Fabric, Shape }
import /src/drawing { box, workshop }
import /src/machine { Machine, Point }

test "travel and underlay never show" (seed: u32) {
  var rng = random.new(seed)
  job = random_job(edit rng, 1 + rng.below(4))
  expect cloth.find_showing(job.run(), job.machine.thread_width) == none
}

test "only rows and turns show, whatever the planner calls its stitches" (seed: u32) {
  var rng = random.new(seed)
  job = random_job(edit rng, 1 + rng.below(4))
  expect finish.find_showing(job.run(), job.shapes, job.fabric, job.machine) == none
}

// Travel along a row looks like the row, so this keeps it from being passed off as fill.
test "no stretch of a row is filled twice" (seed: u32) {
  var rng = random.new(seed)
  job = random_job(edit rng, 1)
  rows = cloth.threads_of(job.run())
    .filter(thread => thread.purpose is :fill and thread.is_along(job.shapes[0].angle))
  for i, thread in rows {
    // The middle of a tiny stitch can't be told from the end of the one before.
    if thread.length() <= 3.0 * rounding { continue }
    expect not rows[..i].any(earlier => earlier.is_near(thread.at(0.5), rounding))
  }
}

test "each thread has a short lock at each end, along its own line, and no others" (seed: u32) {
  var rng = random.new(seed)
  run = random_job(edit rng, 1 + rng.below(4)).run()
  for stitches in run.split_where(command => command.action is not :stitch(_)) {
    if stitches.is_empty() { continue }
    threads = cloth.threads_of(stitches)
    expect threads[2..threads.size - 2].all(thread => thread.purpose is not :lock)
    for ends in [threads.first_items(3).reversed(), copy threads.last_items(3)] {
      [locked, one, other] = ends else panic("a thread has two locks and a stitch")
      expect one.from == other.to and one.to == other.from and 0.0 < one.length() <= 1_000.0
      expect locked.is_near(one.from, rounding) and locked.is_near(one.to, rounding)
    }
  }
}

test "a dense fill leaves no bare cloth, and the later shape is on top" (seed: u32) {
  var rng = random.new(seed)
  job = random_job(edit rng, 1 + rng.below(4))
  threads = cloth.threads_of(job.run())
  edges = job.shapes.flat_map(shape => cloth.all_edges(shape))
  width = F64(job.machine.thread_width)
  for _ in 0..500 {
    spot = Dot { x: 12_000.0 * (rng.float() - 0.5), y: 12_000.0 * (rng.float() - 0.5) }
    shape = job.shapes.last_where(each => cloth.is_inside(each, spot)) else continue
    if shape.spacing > job.machine.thread_width { continue }
    if edges.any(edge => edge.is_near(spot, 2.0 * width)) { continue }

    // Another shape's thread may have been taken past its edge.
    others = job.shapes.filter(other => other != shape)
    reach =
      F64(job.fabric.pull + (others.map(other => Int(other.spacing)).max() else 0)) + 2.0 * width
    top = threads.last_where(thread => thread.is_near(spot, width / 2.0 + rounding))
    expect top is not none
    if not edges.any(edge => edge.is_near(spot, reach)) { expect top?.color == shape.color }
  }
}

test "every tip has a row within one spacing of it" (seed: u32) {
  var rng = random.new(seed)
  job = random_job(edit rng, 1)
  shape = job.shapes[0]
  fill = cloth.threads_of(job.run()).filter(thread => thread.purpose is :fill)
  for spot in cloth.edge_dots(shape) {
    limit = cloth.farthest_from_row(shape, spot, job.machine.thread_width)
    expect fill.any(thread => thread.is_near(spot, limit))
  }
}

test "no thread strays into a hole or off the shapes, beyond its allowance" (seed: u32) {
  var rng = random.new(seed)
  for shape_count in [1, 2 + rng.below(3)] {
    job = random_job(edit rng, shape_count)
    areas = job.shapes.map(shape => Area(shape, job.fabric, job.machine))
    for thread in cloth.threads_of(job.run()) {
      for spot in thread.dots() { expect areas.any(area => area.allows(thread, spot)) }
    }
  }
}

test "a pinhole or a slit leaves bare cloth, however it lies across the rows" {
  set_time_limit(120s)
  hole = each(box(-50, 80, 50, 180), box(-2_500, 80, 2_500, 180), box(-2_500, -250, 2_500, 500))
  spacing = each(300, 400, 900)
  for angle in 0..180 by 7 {
    shape = Shape {
      color: 1,
      outline: box(-4_000, -3_000, 4_000, 3_000),
      holes: [hole],
      angle,
      spacing,
    }

    threads = cloth.threads_of(plan([shape], Fabric { pull: 450 }, workshop))
    middle = cloth.Thread {
      from: Dot { x: F64(hole[0].x), y: 130.0 },
      to: Dot { x: F64(hole[1].x), y: 130.0 },
    }

    dots = [-45.0, 0.0, 45.0].flat_map(offset => middle.dots(offset))
    bare = dots.count(spot => not threads.any(thread => thread.is_near(spot, 200.0)))
    expect bare * 3 >= dots.size
  }
}

type Corner = (Near, Near)
type Near = Int where -10_000 <= it <= 10_000

// The rest of `like` is generated too, so this reaches the ends of every setting's range.
test "any settings give a run with hidden travel, or a refusal that's deserved" (
  drawings: List<(List<Corner>, List<List<Corner>>, Shape)>,
  fabric: Fabric,
  machine: Machine,
) {
  shapes = drawings.first_items(2).map(((outline, holes, like)) => {
    Shape { ..like, outline: to_ring(outline), holes: holes.map(hole => to_ring(hole)) }
  })

  outside = shapes.find_where(shape => {
    shape.outline.any(corner => not cloth.is_in_hoop(cloth.dot(corner), machine))
  })

  run = plan(shapes, fabric, machine) catch problem {
    match problem {
      :outside_hoop(index) => expect outside == index
      :nothing_to_sew(index) => {
        expect outside is none and cloth.reachable_dots(shapes[index], machine).is_empty()
      }
    }

    return
  }

  expect outside is none
  expect cloth.find_showing(run, machine.thread_width) == none
  expect finish.find_showing(run, shapes, fabric, machine) == none
}

fn to_ring(corners: [Corner]) -> List<Point> { corners.map(((x, y)) => Point { x, y }) }
