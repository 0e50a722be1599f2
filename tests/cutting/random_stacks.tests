// Tries the rules for cutting on random stacks of shapes, against a plain model of what's hidden.

import random { Rng }

import ../helpers/draw { Ellipse, pick, random_dot, ring_on }
import ../helpers/job { Job }
import ../models/cloth { Dot, Thread, rounding }
import ../models/finish
import /src/design { Cutting, Fabric, Shape, Texture, Underlay }
import /src/machine { Command, Machine, Point }

const half_hoop = 8_000

// The corners are on an ellipse that's squeezed into the hoop. Some rings cross themselves.
fn ring_in_hoop(edit rng: Rng, sizes: [Int]) -> List<Point> {
  (length, width) = (pick(edit rng, sizes), pick(edit rng, sizes))
  ellipse = Ellipse { center: random_dot(edit rng, 4_000), length, width }
  stride = pick(edit rng, [1, 1, 1, -1, 2])
  ring_on(edit rng, ellipse, [3, 4, 4, 7, 12], stride).map(corner => in_hoop(cloth.dot(corner)))
}

fn in_hoop(spot: Dot) -> Point {
  point = spot.point()
  Point { x: point.x.clamp(-half_hoop, half_hoop), y: point.y.clamp(-half_hoop, half_hoop) }
}

// Some shapes have the outline of the one before, or nearly.
fn random_shape(edit rng: Rng, before: [Shape], thread_width: Int) -> Shape {
  var outline = ring_in_hoop(edit rng, [1_500, 4_000, 7_000, 12_000])
  if rng.below(4) == 0 and before.last() is some(last) {
    shift = random_dot(edit rng, pick(edit rng, [0, 100, 600]))
    outline =
      last.outline.map(each => in_hoop(Dot { x: F64(each.x) + shift.x, y: F64(each.y) + shift.y }))
  }

  var holes = List<List<Point>>()
  for _ in 0..pick(edit rng, [0, 0, 1, 3]) { holes.push(ring_in_hoop(edit rng, [30, 200, 2_500])) }
  Shape {
    color: u32(before.size),
    outline,
    holes,
    angle: if rng.below(3) == 0 { 45 * rng.below(4) } else { rng.below(180) },
    spacing: max(thread_width * pick(edit rng, [20, 63, 100, 100, 100, 101, 300]) / 100, 100),
    stitch_length: pick(edit rng, [1_000, 3_500]),
    texture: pick(edit rng, Texture.all),
    is_sewn_whole: rng.below(10) == 0,
  }
}

// Each shape has something to sew, and its color is its index.
fn random_job(edit rng: Rng) -> Job {
  machine = Machine {
    hoop_width: 2 * half_hoop,
    hoop_height: 30_000,
    max_stitch: pick(edit rng, [1_000, 7_000]),
    thread_width: pick(edit rng, [100, 400, 400, 400, 451, 2_000]),
  }

  var shapes = List<Shape>()
  count = 2 + rng.below(3)
  while shapes.size < count {
    shape = random_shape(edit rng, shapes, machine.thread_width)
    if cloth.reachable_dots(shape, machine).size > 20 { shapes.push(shape) }
  }

  fabric = Fabric {
    pull: pick(edit rng, [0, 0, 200, 450, 5_000]),
    underlay: Underlay { spacing: 2_000, inset: pick(edit rng, [0, 400]) },
  }

  cutting = Cutting {
    overlap: pick(edit rng, [0, 0, 1, 300, 1_000, 2_500]),
    least_width: pick(edit rng, [0, 0, 1_501, 6_000]),
  }

  Job { shapes, fabric, machine, cutting }
}

// Gives the shapes two colors, so that they're gathered and travel between each other. Those of one
// color get one direction too, by which their rows can be told from their turns.
fn Job.share_colors(edit self, edit rng: Rng) {
  angles = [@shapes[0].angle, @shapes[1].angle]
  for edit shape in @shapes {
    shape.color = u32(rng.below(2))
    shape.angle = angles[shape.color]
  }
}

test "travel and underlay never show in a cut design" (seed: u32) {
  var rng = random.new(seed)
  var job = random_job(edit rng)
  if rng.below(2) == 0 { job.share_colors(edit rng) }
  run = job.cut_run()
  expect cloth.find_showing(run, job.machine.thread_width) == none
  expect finish.find_showing(run, job.shapes, job.fabric, job.machine) == none
}

test "cutting never bares cloth, covers it, or changes the color that shows" (seed: u32) {
  var rng = random.new(seed)
  var job = random_job(edit rng)
  if rng.below(2) == 0 { job.share_colors(edit rng) }
  (before, now) = (job.rows_in(job.run()), job.rows_in(job.cut_run()))
  radius = F64(job.machine.thread_width) / 2.0

  // A change could only be under a stitch that one run has and the other doesn't.
  changed = before.filter(each => not now.has(each)) + now.filter(each => not before.has(each))
  for _ in 0..min(changed.size, 150) {
    thread = changed[rng.below(changed.size)]
    nearby = [before, now].map(rows => thread.neighbors(rows, 4.0 * radius))
    for _ in 0..20 {
      (middle, off) =
        (thread.at((1.4 * rng.float() - 0.2).clamp(0.0, 1.0)), random_dot(edit rng, 1))
      spot = Dot { x: middle.x + radius * off.x, y: middle.y + radius * off.y }
      expect cloth.shows_alike(nearby[0], nearby[1], spot, radius)
    }
  }
}

// Returns points that are just outside a shape's edges.
fn outside_dots(shape: Shape) -> List<Dot> {
  cloth.dots_beside(cloth.all_edges(shape)).filter(spot => not cloth.is_inside(shape, spot))
}

fn distance(a: Dot, b: Dot) -> F64 { (a.x - b.x).hypot(a.y - b.y) }

const grid_step = 200

fn grid_in(shape: Shape) -> List<Dot> {
  var dots = List<Dot>()
  for x in -half_hoop..=half_hoop by grid_step {
    for y in -half_hoop..=half_hoop by grid_step { dots.push(cloth.dot(Point { x, y })) }
  }

  dots.filter(spot => cloth.is_inside(shape, spot))
}

// Returns the spots that a shape surely doesn't hide. The middle of any circle is near the grid.
fn Job.not_hidden_by(self, cover: Shape, spots: [Dot]) -> List<Dot> {
  if cover.spacing > @machine.thread_width { return spots }
  (outside, radius, slack) =
    (outside_dots(cover), F64(@cutting.least_width) / 2.0, 0.71 * F64(grid_step))
  middles =
    grid_in(cover).filter(middle => outside.all(each => distance(each, middle) >= radius - slack))
  spots.filter(spot => {
    not cloth.is_inside(cover, spot)
      or outside.any(each => distance(each, spot) < F64(@cutting.overlap))
      or (radius > slack and middles.all(middle => distance(middle, spot) > radius + slack))
  })
}

fn Job.upright_rows(self, run: [Command], shape: Shape) -> List<Thread> {
  @rows_in(run).filter(row => row.color == shape.color).map(row => row.turned(-shape.angle))
}

test "what isn't hidden keeps its rows, out to its tips" (seed: u32) {
  var rng = random.new(seed)
  job = random_job(edit rng)
  index = rng.below(job.shapes.size - 1)
  shape = job.shapes[index]
  var spots = cloth.reachable_dots(shape, job.machine)
  for _ in 0..600 { spots.push(random_dot(edit rng, half_hoop)) }
  spots.retain(spot => cloth.is_inside(shape, spot))
  if not shape.is_sewn_whole {
    for cover in job.shapes[index + 1..] { spots = job.not_hidden_by(cover, spots) }
  }

  // Whatever passes beside a spot within a spacing is still there, in the same place.
  (before, now) = (job.upright_rows(job.run(), shape), job.upright_rows(job.cut_run(), shape))

  for spot in spots.map(each => each.turned(-shape.angle)) {
    expect now.any(
      row => row.is_near(
        spot,
        cloth.farthest_from_row(shape, spot.turned(shape.angle), job.machine.thread_width),
      )
    )
    for row in before.filter(each => each.meets_box(spot, 0.0, F64(shape.spacing) - rounding)) {
      beside = Dot { x: spot.x, y: row.from.y }
      if cloth.is_inside(shape, beside.turned(shape.angle)) {
        expect now.any(each => each.is_near(beside, 2.0 * rounding))
      }
    }
  }
}

test "no fill or underlay is farther into a hidden place than its allowance" (seed: u32) {
  var rng = random.new(seed)
  job = random_job(edit rng)
  threads = cloth.threads_of(job.cut_run()).filter(thread => thread.purpose is :fill | :underlay)
  width = F64(job.machine.thread_width)
  for index, cover in job.shapes {
    if index == 0 or cover.spacing > job.machine.thread_width { continue }
    (outline, holes) =
      (cloth.edges_of(cover.outline), cover.holes.flat_map(hole => cloth.edges_of(hole)))

    // The cover's rows can fall short of its edge, and the lower shape stays where they do.
    border = max(F64(job.cutting.overlap), F64(cover.spacing) / 2.0)
    for _ in 0..60 {
      middle = random_dot(edit rng, half_hoop)
      if not cloth.is_inside(cover, middle) { continue }

      // A circle this large fits in the cover, and is clear of any hole that was enlarged.
      depth = min(
        outline.map(edge => edge.distance_to(middle)).min() else 0.0,
        (holes.map(edge => edge.distance_to(middle)).min() else F64.infinity()) - 2.0 * width,
      )

      for lower in job.shapes[..index] {
        spacing = F64(lower.spacing)
        is_wide = depth >= F64(job.cutting.least_width) / 2.0 + min(spacing, F64(cover.spacing))
        clear = depth - border - F64(job.fabric.pull) - 2.0 * spacing - width
        if lower.is_sewn_whole or not is_wide or clear <= 0.0 { continue }
        expect not threads.any(each => each.color == lower.color and each.is_near(middle, clear))
      }
    }
  }
}
