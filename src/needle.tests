const small = Machine {
  hoop_width: 40_000,
  hoop_height: 20_000,
  max_stitch: 4_000,
  thread_width: 400,
}

fn along(x: machine.Coordinate) -> Point { Point { x, y: 0 } }

fn describe(run: [Command]) -> Text {
  run
    .map(command => match command.action {
      :stitch(purpose) => "{purpose.name} {command.at.x}"
      :jump => "jump {command.at.x}"
      :trim => "trim"
      :change_color(color) => "color {color}"
    })
    .join(", ")
}

test "a long line is divided evenly, and locked at both ends" {
  var needle = Needle(small)
  needle.sew_to(along(9_000), :fill)
  expect describe(needle.finish())
    == "lock 0, lock 1000, lock 0, fill 3000, fill 6000, fill 9000, " + "lock 8000, lock 9000, trim"
}

test "the thread is trimmed before a jump, and a long jump is divided" {
  var needle = Needle(small)
  needle.sew_to(along(500), :fill)
  needle.jump_to(along(6_500))
  expect describe(needle.finish()).ends_with("lock 0, lock 500, trim, jump 3500, jump 6500")
}

test "the color is changed only when it differs" {
  var needle = Needle(small)
  for color in [7, 7, 8] { needle.use_color(u32(color)) }
  expect describe(needle.finish()) == "color 7, color 8"
}

test "a line that's a fraction over the limit is divided" {
  expect first_step(along(0), along(4_000), 4_000) == along(4_000)
  expect first_step(along(0), Point { x: 4_000, y: 2 }, 4_000) == Point { x: 2_000, y: 1 }
}

test "every step gets nearer" (from: Point, to: Point, limit: machine.StitchLength) {
  expect from == to or first_step(from, to, limit).squared_distance(to) < from.squared_distance(to)
}
