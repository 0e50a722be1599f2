// What a machine can do, and the commands that it's given. All lengths are in micrometers.

// The range is far wider than any hoop, and keeps a squared distance within an Int.
pub type Coordinate = Int where -10_000_000 <= it <= 10_000_000
pub type HoopSize = Int where 1_000 <= it <= 2_000_000
pub type StitchLength = Int where 1_000 <= it <= 100_000
pub type ThreadWidth = Int where 100 <= it <= 2_000

// A position in micrometers from the middle of the hoop.
pub data Point { x: Coordinate, y: Coordinate }

pub data Machine {
  // The size of the rectangle that the needle can reach.
  hoop_width: HoopSize,
  hoop_height: HoopSize,
  // The farthest that one stitch or jump may move.
  max_stitch: StitchLength,
  // How wide a line of thread lies on the cloth. It's about 400 for 40-weight thread.
  thread_width: ThreadWidth,
}

// What a stitch is for. The machine sews them all alike.
pub type Purpose = fill | underlay | travel | lock

pub type Action = stitch(Purpose) | jump | trim | change_color(u32)

// One step of a run. `at` is where the needle is afterward, and only a stitch or a jump moves it.
pub data Command { action: Action, at: Point }

pub const hoop_center = Point { x: 0, y: 0 }

pub fn Machine.reaches(self, point: Point) -> Bool {
  point.x.abs() <= @hoop_width / 2 and point.y.abs() <= @hoop_height / 2
}

// Half of an odd width isn't a whole number, so there are two radii. This one takes in all of the
// thread. It's for what has to hold a thread, cover it or keep clear of it.
pub fn Machine.outer_radius(self) -> Size { @thread_width.ceil_div(2) }

// This one takes in nothing but thread. It's for asking whether a thread really reaches something.
pub fn Machine.inner_radius(self) -> Size { @thread_width / 2 }

// Says whether rows that are this far apart leave no cloth between them.
pub fn Machine.rows_touch(self, spacing: Int) -> Bool { spacing <= @thread_width }

pub fn Point.squared_distance(self, other: Point) -> Int {
  (other.x - @x) * (other.x - @x) + (other.y - @y) * (other.y - @y)
}

// The rest of this file says what a safe run is. It shares nothing with the code that it judges.

pub spec fn is_in_hoop(point: Point, machine: Machine) -> Bool {
  -machine.hoop_width <= 2 * point.x <= machine.hoop_width
    and -machine.hoop_height <= 2 * point.y <= machine.hoop_height
}

pub spec fn is_within(from: Point, to: Point, limit: Int) -> Bool {
  (to.x - from.x) * (to.x - from.x) + (to.y - from.y) * (to.y - from.y) <= limit * limit
}

pub spec fn can_follow(before: Command, next: Command, machine: Machine) -> Bool {
  is_thread_cut = before.action is not :stitch(_)
  is_in_hoop(next.at, machine) and match next.action {
    :stitch(_) => is_within(before.at, next.at, machine.max_stitch)
    :jump => is_thread_cut and is_within(before.at, next.at, machine.max_stitch)
    :trim => next.at == before.at
    :change_color(_) => is_thread_cut and next.at == before.at
  }
}

// A run starts in the middle of the hoop, with its thread cut.
pub const at_rest = Command { action: :trim, at: hoop_center }

pub spec fn is_safe(run: [Command], machine: Machine) -> Bool {
  every i in 0..run.size {
    can_follow(if i == 0 { at_rest } else { run[i - 1] }, run[i], machine)
  }
}

// Returns the color of the thread that's in the needle after these commands.
pub spec fn color_after(run: [Command]) -> u32? {
  last = try run.last()
  if last.action is :change_color(color) { color } else { color_after(run[..run.size - 1]) }
}

// Says whether the needle goes through the cloth at this point, with thread of this color.
pub spec fn has_stitch(run: [Command], color: u32?, point: Point) -> Bool {
  last = run.last() else return false
  before = run[..run.size - 1]
  has_stitch(before, color, point)
    or (last.action is :stitch(_) and last.at == point and color_after(before) == color)
}

pub spec fn keeps_stitches(run: [Command], earlier: [Command]) -> Bool {
  every color: u32? {
    every point: Point {
      if has_stitch(earlier, color, point) { has_stitch(run, color, point) }
    }
  }
}

// Says that the run has a stitch at both points, unless they're so close as to be the same.
pub spec fn has_ends(run: [Command], color: u32?, a: Point, b: Point) -> Bool {
  a == b or (has_stitch(run, color, a) and has_stitch(run, color, b))
}
