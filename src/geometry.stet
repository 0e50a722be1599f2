// Plain geometry, which knows nothing of cloth or thread.

import ./frame { Place, rounded }
import ./machine { Point }
import ./spans { Span }

// Goes round a ring, and gives the two ends of each edge. The last corner is joined to the first.
pub fn edges_of(ring: [Point]) -> Edges { Edges { ring } }

pub type Edges { ring: [Point], done: Size = 0 }

pub Edges is Iterator {
  fn next(edit self) -> (Point, Point)? {
    from = try @ring.get(@done)
    @done += 1
    (from, @ring[@done % @ring.size])
  }
}

// Returns half of a circle's width at this distance from its middle, rounded down.
pub fn half_chord(radius: Size, distance: Size) -> Size {
  (radius * radius - distance * distance).isqrt()
}

// Returns no less than the values of u that a line takes in a band of v.
pub fn part_of_line(from: Place, to: Place, band: Span) -> Span {
  if from.v == to.v { return spans.between(from.u, to.u) }
  ends = [band.start, band.end].map(edge => {
    v = spans.between(from.v, to.v).nearest(edge)
    from.u + (to.u - from.u) * (v - from.v) / (to.v - from.v)
  })

  // The division rounds.
  spans.between(ends[0], ends[1]).outset(1)
}

// All that a circle passes over as its center goes up a straight line.
pub data Sweep { lower: Place, upper: Place, radius: Size }

// Returns how far it goes to the right in a band of v, to within rounding. That's measured at the
// band's two edges, so it may fall short round the ends of the line.
pub fn Sweep.right_in(self, band: Span) -> Int {
  (run, rise) = (@upper.u - @lower.u, @upper.v - @lower.v)

  // The circle touches the sweep's right side at a right angle to the line. Its center is this much
  // higher than that point, or lower if the line leans to the left.
  center_above_side = rounded(F64(@radius * run) / F64(run * run + rise * rise).sqrt())
  sides = [band.start, band.end].map(v => {
    center_v = (v + center_above_side).clamp(@lower.v, @upper.v)
    center_u = @lower.u + run * (center_v - @lower.v) / rise
    center_u + half_chord(@radius, min((center_v - v).abs(), @radius))
  })

  max(sides[0], sides[1])
}

// The left side is the right side of its mirror image.
pub fn Sweep.left_in(self, band: Span) -> Int {
  (lower, upper) = (Place { ..@lower, u: -@lower.u }, Place { ..@upper, u: -@upper.u })
  -Sweep { ..self, lower, upper }.right_in(band)
}
