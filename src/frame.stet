// Each shape is worked on in a frame that's turned to its stitch direction. There, u runs along
// the rows, and v runs across them.

import ./machine { Machine, Point }
import ./spans { Span }

pub data Place { u: Int, v: Int }

pub type Frame { cos: F64, sin: F64 }

pub fn Frame.new(degrees: Int) -> Frame {
  angle = F64(degrees.floor_mod(180)).to_radians()

  // Rows that are parallel to the hoop's side have to be exactly so, to be sewn right up to it.
  Frame { cos: if degrees.floor_mod(180) == 90 { 0.0 } else { angle.cos() }, sin: angle.sin() }
}

// Returns u and v, unrounded.
pub fn Frame.turn(self, point: Point) -> (F64, F64) {
  (x, y) = (F64(point.x), F64(point.y))
  (x * @cos + y * @sin, y * @cos - x * @sin)
}

pub fn Frame.point(self, place: Place) -> Point {
  (u, v) = (F64(place.u), F64(place.v))
  Point { x: rounded(u * @cos - v * @sin), y: rounded(u * @sin + v * @cos) }
}

// Returns the part of a row that's in the hoop.
pub fn Frame.reach(self, v: Int, machine: Machine) -> Span? {
  by_width = try solve(@cos, -F64(v) * @sin, machine.hoop_width / 2)
  by_width.overlap(try solve(@sin, F64(v) * @cos, machine.hoop_height / 2))
}

// Returns the values of u for which `rate * u + offset` is no farther than `limit` from 0.
fn solve(rate: F64, offset: F64, limit: Int) -> Span? {
  if rate == 0.0 {
    return if offset.abs() <= F64(limit) { spans.between(-far, far) } else { none }
  }

  (a, b) = ((-F64(limit) - offset) / rate, (F64(limit) - offset) / rate)
  (start, end) = (rounded(min(a, b).ceil()), rounded(max(a, b).floor()))
  if start <= end { Span { start, end } } else { none }
}

// This is beyond any hoop.
const far = 10_000_000

pub fn rounded(length: F64) -> Int { length.round().to_int() else panic("lengths are finite") }
