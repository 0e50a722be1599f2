// Each shape is worked on in a frame that's turned to its stitch direction. There, u runs along
// the rows, and v runs across them.

part lemmas/frame

import ./machine { Machine, Point, is_in_hoop }
import ./spans { Span }

pub data Place { u: Int, v: Int }

pub type Frame { cos: Rate, sin: Rate }

// The sine or cosine of a whole number of degrees.
type Rate = F64 where it == 0.0 or 0.01 <= it.abs() <= 1.0

pub fn Frame.new(degrees: Int) -> Frame {
  angle = F64(degrees.floor_mod(180)).to_radians()

  // Rows that are parallel to the hoop's side have to be exactly so, to be sewn right up to it.
  Frame { cos: if degrees.floor_mod(180) == 90 { 0.0 } else { angle.cos() }, sin: angle.sin() }
}

// Returns u and v, unrounded.
pub fn Frame.turn(self, point: Point) -> (F64, F64) {
  (x, y) = (F64(point.x), F64(point.y))
  (x * @cos + y * @sin, y * @cos - x * @sin)
}

pub fn Frame.place(self, point: Point) -> Place {
  (u, v) = @turn(point)
  Place { u: rounded(u), v: rounded(v) }
}

// Returns the values of u that some points take, and then those of v.
pub fn Frame.extents_of(self, points: [Point]) -> (Span, Span)? {
  (try spans.around(points.map(point => @place(point).u)), try @extent_across(points))
}

// Returns just the values of v.
pub fn Frame.extent_across(self, points: [Point]) -> Span? {
  spans.around(points.map(point => rounded(@turn(point).1)))
}

pub fn Frame.point(self, place: Place) -> Point {
  claim result == @point_at(place)
  claim every machine: Machine {
    if @fits(place, machine) { is_in_hoop(result, machine) }
  } by {
    if @fits(place, machine) {
      rounds_within(F64(place.u) * @cos - F64(place.v) * @sin, machine.hoop_width / 2)
      rounds_within(F64(place.u) * @sin + F64(place.v) * @cos, machine.hoop_height / 2)
    }
  }

  (u, v) = (F64(place.u), F64(place.v))
  Point { x: rounded(u * @cos - v * @sin), y: rounded(u * @sin + v * @cos) }
}

// Returns the part of a row that's in the hoop.
pub fn Frame.reach(self, v: Int, machine: Machine) -> Span? {
  claim if result is some(span) { @row_fits(v, span, machine) }

  if v.abs() > far { return none }
  by_width = try solve(@cos, -F64(v) * @sin, machine.hoop_width / 2)
  by_height = try solve(@sin, F64(v) * @cos, machine.hoop_height / 2)
  both = try by_width.overlap(by_height)
  prove every u in both.start..=both.end { @fits(Place { u, v }, machine) } by {
    fits_both_ways(self, u, v, machine)
  }

  both
}

// Returns the values of u for which `rate * u + offset` is no farther than `limit` from 0.
fn solve(rate: Rate, offset: F64, limit: Int) -> Span? {
  proved require offset.abs() <= 2e7 and 0 <= limit <= 1_000_000
  claim if result is some(span) {
    every u in span.start..=span.end { is_solution(u, rate, offset, limit) }
  }

  if rate == 0.0 {
    return if offset.abs() <= F64(limit) { spans.between(-far, far) } else { none }
  }

  (a, b) = ((-F64(limit) - offset) / rate, (F64(limit) - offset) / rate)
  (start, end) = (whole(min(a, b).ceil()), whole(max(a, b).floor()))
  prove every u in start..=end { is_solution(u, rate, offset, limit) } by {
    solves(u, rate, offset, limit)
  }

  if start <= end { Span { start, end } } else { none }
}

// This is beyond any hoop.
const far = 10_000_000

pub fn rounded(length: F64) -> Int { whole(length.round()) }

fn whole(length: F64) -> Int { length.to_int() else panic("lengths are finite") }

// This is `point` for claims to use, since it can't panic.
pub spec fn Frame.point_at(self, place: Place) -> Point {
  opaque
  (u, v) = (F64(place.u), F64(place.v))
  Point {
    x: (u * @cos - v * @sin).round().to_int(-far, far) else 0,
    y: (u * @sin + v * @cos).round().to_int(-far, far) else 0,
  }
}

// Says whether a place is in the hoop, or so near that it's rounded into it.
pub spec fn Frame.fits(self, place: Place, machine: Machine) -> Bool {
  opaque
  (u, v) = (F64(place.u), F64(place.v))
  place.u.abs() <= 1 << 32
    and place.v.abs() <= far
    and (u * @cos - v * @sin).abs() <= F64(machine.hoop_width / 2) + 0.25
    and (u * @sin + v * @cos).abs() <= F64(machine.hoop_height / 2) + 0.25
}

pub spec fn Frame.row_fits(self, v: Int, span: Span, machine: Machine) -> Bool {
  every u in span.start..=span.end { @fits(Place { u, v }, machine) }
}

spec fn is_solution(u: Int, rate: F64, offset: F64, limit: Int) -> Bool {
  u.abs() <= 1 << 32 and (F64(u) * rate + offset).abs() <= F64(limit) + 0.125
}
