// The owner's cases for leaving shapes to the cloth.

import ../helpers/job { felt, usual }
import ../models/cloth { circle, meters_of }
import ./navy_cloth { gold, navy, navy_felt, red, sews_only, square, white }
import /fillstitch { plan, plan_cut }
import /src/design { Fabric, Shape }
import /src/drawing { ring, workshop }
import /src/machine { Command }

fn count_colors(run: [Command]) -> Int { run.count(command => command.action is :change_color(_)) }

test "a badge's ground is left to the cloth" {
  shapes = [
    Shape { color: navy, outline: circle(42_000), angle: 120 },
    Shape { color: gold, outline: circle(42_000), holes: [circle(39_500)], angle: 30 },
    Shape { color: white, outline: circle(20_000), angle: 45 },
  ]

  (before, now) = (plan(shapes, felt, workshop), plan(shapes, navy_felt, workshop))
  expect meters_of(before).to_fixed(1) == "22.7" and count_colors(before) == 3
  expect meters_of(now).to_fixed(1) == "6.2" and count_colors(now) == 2
  expect sews_only([1, 2], shapes) and plan_cut(shapes, navy_felt, workshop, usual) == now
}

test "dense and open fills are both left" {
  expect sews_only(
    [0, 2],
    [
      square(red, 10_000, -30_000),
      square(navy, 10_000, -10_000),
      square(white, 10_000, 10_000),
      Shape { ..square(navy, 10_000, 30_000), spacing: 900 },
    ],
  )
}

test "a shape alone gives an empty run, unless it's marked to be sewn whole" {
  alone = square(navy, 20_000)
  expect plan([alone], navy_felt, workshop).is_empty() and sews_only([], [alone])
  expect sews_only([0], [Shape { ..alone, is_sewn_whole: true }])
}

test "refusals are judged on all the shapes, whatever the cloth's color" {
  large = [square(navy, 102_000), square(red, 20_000)]
  expect plan(large, navy_felt, workshop) fails :outside_hoop(0)
  expect plan_cut(large, navy_felt, workshop, usual) fails :outside_hoop(0)

  line = ring([(20_000, -1_000), (20_000, 0), (20_000, 1_000)])
  flat = [square(navy, 10_000), Shape { color: each(red, navy), outline: line }]
  expect plan(flat, navy_felt, workshop) fails :nothing_to_sew(1)
  expect plan_cut(flat, navy_felt, workshop, usual) fails :nothing_to_sew(1)
}

test "0 is a color like any other" {
  shapes = [square(0, 20_000)]
  expect not plan(shapes, felt, workshop).is_empty() and sews_only([0], shapes)
  expect sews_only([], shapes, Fabric { ..felt, color: 0 })
}

test "no travel is hidden under a shape that's left" {
  // Red's two squares only meet the navy between them, but this much pull takes them under it.
  stretchy = Fabric { ..felt, pull: 1_000 }
  shapes = [square(red, 10_000, -10_000), square(red, 10_000, 10_000), square(navy, 10_000)]
  expect cloth.count_trims(plan(shapes, stretchy, workshop)) == 2

  dyed = Fabric { ..stretchy, color: navy }
  expect sews_only([0, 1], shapes, dyed)
  expect cloth.find_showing(plan(shapes, dyed, workshop), 400) is none
}
