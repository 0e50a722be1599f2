// Plain geometry, which knows nothing of cloth or thread.

import ./machine { Point }

// Goes round a ring, and gives the two ends of each edge. The last corner is joined to the first.
pub fn edges_of(ring: [Point]) -> Edges { Edges { ring } }

pub type Edges { ring: [Point], done: Size = 0 }

pub Edges is Iterator {
  fn next(edit self) -> (Point, Point)? {
    from = try @ring.get(@done)
    @done += 1
    (from, @ring[@done % @ring.size])
  }
}
