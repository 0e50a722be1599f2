const hoop = Machine {
  hoop_width: 40_001,
  hoop_height: 20_000,
  max_stitch: 4_000,
  thread_width: 400,
}

test "a quarter turn puts the rows along y" {
  expect Frame(90).point(Place { u: 5, v: 2 }) == Point { x: -2, y: 5 }
  expect Frame(-90).turn(Point { x: -2, y: 5 }) == (5.0, 2.0)
}

test "points have extents along the rows and across them, unless there are none" {
  points = [Point { x: -2, y: 5 }, Point { x: 7, y: 1 }]
  expect Frame(90).extents_of(points) == (spans.between(1, 5), spans.between(-7, 2))
  expect Frame(90).extents_of([]) is none
}

test "a row reaches the side of the hoop, and no farther" {
  for degrees in 0..180 {
    frame = Frame(degrees)
    for v in -10_000..=10_000 by 2_500 {
      reach = frame.reach(v, hoop) else panic("the row passes through the hoop")
      for u in [reach.start, reach.end] { expect hoop.reaches(frame.point(Place { u, v })) }
      for u in [reach.start - 60, reach.end + 60] {
        expect not hoop.reaches(frame.point(Place { u, v }))
      }
    }

    expect frame.reach(23_000, hoop) is none
  }
}
