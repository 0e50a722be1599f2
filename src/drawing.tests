// Outlines for tests, in micrometers.

import ./machine { Machine, Point }

pub fn ring(corners: [(Int, Int)]) -> List<Point> { corners.map(((x, y)) => Point { x, y }) }

pub fn box(left: Int, bottom: Int, right: Int, top: Int) -> List<Point> {
  ring([(left, bottom), (right, bottom), (right, top), (left, top)])
}

pub fn centered(width: Int, height: Int) -> List<Point> {
  box(-width / 2, -height / 2, width / 2, height / 2)
}

pub const workshop = Machine {
  hoop_width: 100_000,
  hoop_height: 100_000,
  max_stitch: 7_000,
  thread_width: 400,
}
