// Asks that strokes have underlay all along them, however they lie across their rows.

import random { Rng }

import ./helpers/draw { pick }
import ./models/cloth { Dot, Thread, circle, rounding }
import /fillstitch { fabric_for, plan }
import /src/design { Cloth, Shape }
import /src/drawing { centered, workshop }
import /src/machine { Command, Machine }

fn underlay_in(run: [Command]) -> List<Thread> {
  cloth.threads_of(run).filter(thread => thread.purpose is :underlay)
}

// Returns a point of the lines that's more than 3 mm from all underlay.
fn find_unbacked(run: [Command], lines: [Thread]) -> Dot? {
  underlay = underlay_in(run)
  lines
    .flat_map(line => line.dots())
    .first_where(spot => { not underlay.any(thread => thread.is_near(spot, 3_000.0)) })
}

test "a stroke has underlay all along it, with rows at any angle" {
  (kind, least) = each((Cloth.canvas, 2_000), (:felt, 2_000), (:pique, 2_200), (:fleece, 2_400))
  middle = Thread { from: Dot { x: -28_000.0, y: 0.0 }, to: Dot { x: 28_000.0, y: 0.0 } }
  for width in [2_800, least, 3_400, 5_000] {
    for angle in [30, 0, 1, 5, 20, 45, 70, 90, 170] {
      shape = Shape { color: 1, outline: centered(60_000, width), angle }
      expect find_unbacked(plan([shape], fabric_for(kind), workshop), [middle]) == none
    }
  }
}

test "a badge's border has underlay all round" {
  border = Shape { color: 1, outline: circle(42_000), holes: [circle(39_500)], angle: 30 }
  run = plan([border], fabric_for(each(:pique, :fleece, :felt, :canvas)), workshop)
  expect find_unbacked(run, cloth.edges_of(circle(40_750))) == none
  expect cloth.find_showing(run, 400) == none and cloth.count_trims(run) == 1
}

// Returns a line that's `offset` to one side of a stroke's middle. That's an arc of this radius,
// which starts at the hoop's middle and has a corner every 3 degrees.
fn arc(radius: Int, steps: Int, tilt: Int, offset: F64) -> List<Dot> {
  List.filled_by(steps + 1, i => {
    spot = Dot { x: F64(radius) + offset, y: 0.0 }.turned(3 * i)
    Dot { ..spot, x: spot.x - F64(radius) }.turned(tilt)
  })
}

test "any stroke that's wide enough has underlay all along it, inset and hidden" (seed: u32) {
  var rng = random.new(seed)
  fabric = fabric_for(pick(edit rng, Cloth.all))
  machine = Machine { ..workshop, thread_width: pick(edit rng, [400, 400, 400, 100, 250, 600]) }
  inset = fabric.underlay?.inset else panic("each cloth has underlay")

  // It has a little to spare for the corners of the arc, and for rounding.
  width = 2 * inset + 3 * machine.thread_width + 4 + rng.below(pick(edit rng, [1, 600, 3_000]))
  (radius, steps) = pick(edit rng, [(800_000, 1), (40_000, 20), (15_000, 70), (5_000, 90)])
  tilt = rng.below(360)
  [inner, middle, outer] = [-0.5, 0.0, 0.5].map(side => arc(radius, steps, tilt, side * F64(width)))
    else panic("there are three")

  shape = Shape {
    color: 1,
    outline: (inner + outer.reversed()).map(corner => corner.point()),
    angle: if rng.below(2) == 0 { tilt + 85 + rng.below(12) } else { rng.below(180) },
    spacing: max(machine.thread_width * pick(edit rng, [100, 100, 90, 63]) / 100, 100),
  }

  run = plan([shape], fabric, machine)
  lines = List.filled_by(steps, i => Thread { from: middle[i], to: middle[i + 1] })
  length = lines.sum(line => line.length())
  trimmed = if steps == 1 {
    [Thread { from: lines[0].at(2_000.0 / length), to: lines[0].at(1.0 - 2_000.0 / length) }]
  } else {
    spare = (2_000.0 / lines[0].length()).ceil().to_int_clamped()
    copy lines[spare..steps - spare]
  }

  expect find_unbacked(run, trimmed) == none
  expect cloth.find_showing(run, machine.thread_width) == none
  expect is_inset(run, shape, inset + machine.thread_width / 2)
}

// Says whether each of the underlay's needle holes is this far from the outline, along the rows.
fn is_inset(run: [Command], shape: Shape, least: Int) -> Bool {
  edges = cloth.edges_of(shape.outline).map(edge => edge.turned(-shape.angle))
  underlay_in(run).flat_map(thread => [thread.from, thread.to]).all(hole => {
    not edges.any(edge => edge.meets_box(hole.turned(-shape.angle), F64(least) - rounding, 0.0))
  })
}

test "underlay is inset from a stroke's end, though its row runs on for a corner" {
  sides = arc(40_000, 20, 226, -1_002.0) + arc(40_000, 20, 226, 1_002.0).reversed()
  shape = Shape { color: 1, outline: sides.map(corner => corner.point()), angle: 155 }
  expect is_inset(plan([shape], fabric_for(:felt), workshop), shape, 600)
}
