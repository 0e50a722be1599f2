// Measures the thread on plain swatches, to see that each shape of a design is sewn with its own
// settings and with the fabric's.

import random { Rng }

import ./helpers/draw { pick }
import ./models/cloth { Dot, Thread, rounding }
import /fillstitch { plan }
import /src/design { Fabric, Shape, Texture, Underlay }
import /src/drawing { box, workshop }
import /src/machine { Command, Machine }

// A swatch is a rectangle whose long sides are in its stitch direction. Its height isn't a
// multiple of any spacing here, since a row that grazed a long side would be only partly sewn.
const half_length = 10_000.0
const half_height = 5_050.0

type Swatch { shape: Shape, center: Dot }

fn random_swatch(edit rng: Rng, center: Dot) -> Swatch {
  angle = rng.below(720) - 360
  outline = [(-1.0, -1.0), (1.0, -1.0), (1.0, 1.0), (-1.0, 1.0)].map(((x, y)) => {
    corner = Dot { x: x * half_length, y: y * half_height }.turned(angle)
    Dot { x: center.x + corner.x, y: center.y + corner.y }.point()
  })

  shape = Shape {
    color: u32(rng.below(2)),
    outline,
    angle,
    spacing: pick(edit rng, [250, 400, 625]),
    stitch_length: 1_000 + rng.below(4_000),
    texture: pick(edit rng, Texture.all),
  }

  Swatch { shape, center }
}

fn three_swatches(edit rng: Rng) -> List<Swatch> {
  var swatches = List<Swatch>()
  for x in [-30_000.0, 0.0, 30_000.0] { swatches.push(random_swatch(edit rng, Dot { x, y: 0.0 })) }
  swatches
}

fn run_of(swatches: [Swatch], fabric: Fabric) -> List<Command> {
  plan(swatches.map(swatch => swatch.shape), fabric, workshop)
}

// Returns the swatch's threads, moved and turned so that its rows should run along the x axis.
fn Swatch.threads_in(self, run: [Command]) -> List<Thread> {
  cloth.threads_of(run)
    .filter(thread => (thread.from.x - @center.x).abs() < 15_000.0)
    .map(thread => Thread { ..thread, from: @upright(thread.from), to: @upright(thread.to) })
}

fn Swatch.upright(self, spot: Dot) -> Dot {
  Dot { x: spot.x - @center.x, y: spot.y - @center.y }.turned(-@shape.angle)
}

fn is_about(found: F64, wanted: F64) -> Bool { (found - wanted).abs() <= rounding }

// Returns the needle holes of the fill from left to right, in rows from the bottom up.
fn Swatch.rows_in(self, run: [Command]) -> List<List<Dot>> {
  fill = @threads_in(run).filter(thread => thread.purpose is :fill)
  var rows = List<List<Dot>>()
  for hole in fill.flat_map(thread => [thread.from, thread.to]).sorted_by(hole => hole.y) {
    if not (rows.last() is some(row) and is_about(row[0].y, hole.y)) { rows.push([]) }
    rows[rows.size - 1].push_unique(hole)
  }

  rows.map(row => row.sorted_by(hole => hole.x))
}

test "each shape's rows have its direction and spacing, and the allowance for pull" (seed: u32) {
  var rng = random.new(seed)
  (swatches, pull) = (three_swatches(edit rng), rng.below(1_000))
  run = run_of(swatches, Fabric { pull })
  for swatch in swatches {
    (rows, spacing) = (swatch.rows_in(run), F64(swatch.shape.spacing))
    expect swatch.threads_in(run).all(thread => thread.color == swatch.shape.color)
    expect rows[0][0].y <= -half_height + spacing / 2.0 + rounding
    expect rows[rows.size - 1][0].y >= half_height - spacing / 2.0 - rounding
    for i in 1..rows.size { expect is_about(rows[i][0].y - rows[i - 1][0].y, spacing) }
    for row in rows {
      expect is_about(row[0].x, -half_length - F64(pull))
      expect is_about(row[row.size - 1].x, half_length + F64(pull))
    }
  }
}

// Says whether these are the texture's steps from each row to the next, in quarters of a stitch.
fn is_pattern(texture: Texture, steps: [Int]) -> Bool {
  match texture {
    :twill => steps.all(step => step == steps[0]) and steps[0] is 1 | 3
    :brick => steps.all(step => step == 2)
    :chevron => {
      // It leans one way for six rows, and then the other way for six.
      steps.all(step => step is 1 | 3)
        and (every i in 6..steps.size { steps[i] != steps[i - 6] })
        and steps[..7].chunks_by(step => step).size == 2
    }
  }
}

test "each shape's needle holes have its stitch length and texture" (seed: u32) {
  var rng = random.new(seed)
  swatches = three_swatches(edit rng)
  run = run_of(swatches, Fabric { pull: 200 })
  for swatch in swatches {
    length = F64(swatch.shape.stitch_length)
    rows = swatch.rows_in(run)
    for row in rows {
      for i in 1..row.size {
        stitch = row[i].x - row[i - 1].x
        is_at_end = i == 1 or i == row.size - 1
        expect if is_at_end {
          0.2 * length - rounding <= stitch <= 1.2 * length + rounding
        } else {
          is_about(stitch, length)
        }
      }
    }

    steps = List.filled_by(rows.size - 1, i => {
      (4.0 * (rows[i + 1][1].x - rows[i][1].x) / length).round().to_int_clamped().floor_mod(4)
    })

    expect is_pattern(swatch.shape.texture, steps)
  }
}

test "a stitch length that's over the machine's limit is shortened to it" {
  shape = Shape { color: 1, outline: box(0, 0, 28_000, 400), stitch_length: 9_000 }
  fill = plan([shape], Fabric { pull: 0 }, workshop).filter(each => each.action == :stitch(:fill))
  expect fill.map(command => Int(command.at.x)) == [7_000, 14_000, 21_000, 28_000]
}

test "stitches of the machine's full length aren't halved on slanted rows" {
  shape = Shape { color: 1, outline: box(0, 0, 45_000, 45_000), angle: 45, stitch_length: 7_000 }
  threads = cloth.threads_of(plan([shape], Fabric { pull: 0 }, workshop))
  halves = threads.count(thread => is_about(thread.length(), 3_500.0))
  expect halves * 20 < threads.size
}

test "a row's stitches are even, however near the limit their length is" (seed: u32) {
  var rng = random.new(seed)
  swatch = random_swatch(edit rng, Dot { x: 0.0, y: 0.0 })
  limit = max(swatch.shape.stitch_length + pick(edit rng, [-500, -1, 0, 1, 2, 3]), 1_000)
  run = plan([swatch.shape], Fabric { pull: 0 }, Machine { ..workshop, max_stitch: limit })
  length = F64(min(swatch.shape.stitch_length, limit))
  for row in swatch.rows_in(run) {
    // The stitch at each end may be longer than the rest, and so be sewn in two.
    for i in 3..row.size - 2 {
      expect length - 2.0 * rounding <= row[i].x - row[i - 1].x <= length + rounding
    }
  }
}

test "each dense shape has the fabric's underlay, before any of its fill" (seed: u32) {
  var rng = random.new(seed)
  swatches = three_swatches(edit rng)
  underlay = Underlay { spacing: 500 + rng.below(3_000), inset: rng.below(1_500) }
  run = run_of(swatches, Fabric { pull: 200, underlay })
  (spacing, inset) = (F64(underlay.spacing), F64(underlay.inset))
  for swatch in swatches {
    threads = swatch.threads_in(run)
    under = threads.filter(thread => thread.purpose is :underlay)
    expect under.is_empty() == (swatch.shape.spacing > workshop.thread_width)
    last = threads.find_last_where(thread => thread.purpose is :underlay) else continue
    expect threads[..last].all(thread => thread.purpose is not :fill)

    // The lines cross the rows, and are evenly spaced from one side to the other.
    expect under.all(thread => is_about(thread.from.x, thread.to.x))
    xs = under.map(thread => thread.from.x).sorted()
    for i in 1..xs.size {
      expect is_about(xs[i], xs[i - 1]) or is_about(xs[i], xs[i - 1] + spacing)
    }

    limit = half_length - F64(workshop.thread_width / 2) - inset
    for end in [-xs[0], xs[xs.size - 1]] { expect -rounding <= limit - end <= spacing + rounding }

    // A line that's exactly on the limit comes and goes with the rounding of each row's end.
    for x in xs.filter(x => not is_about(x.abs(), limit)) {
      line = under.filter(thread => is_about(thread.from.x, x))
      ys = line.flat_map(thread => [thread.from.y, thread.to.y]).sorted()
      for end in [-ys[0], ys[ys.size - 1]] {
        expect -rounding <= half_height - inset - end <= 1.5 * F64(swatch.shape.spacing) + rounding
      }
    }
  }
}

test "each piece of a shape that a hole cuts in two has underlay" {
  shape = Shape {
    color: 1,
    outline: box(-9_000, 0, 9_000, 5_000),
    holes: [box(-2_000, -500, 2_000, 5_500)],
  }

  run = plan(
    [shape],
    Fabric { pull: 200, underlay: Underlay { spacing: 2_000, inset: 400 } },
    workshop,
  )
  under = run.filter(command => command.action == :stitch(:underlay))
  expect Set.of(under.map(command => Int(command.at.x)))
    == Set.of([-8_000, -6_000, -4_000, 4_000, 6_000, 8_000])
}
