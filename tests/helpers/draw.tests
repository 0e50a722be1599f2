// Random choices and outlines.

import random { Rng }

import /src/machine { Point }
import /tests/models/cloth { Dot }

// A choice that's listed twice is twice as likely.
pub fn pick<T: Copy>(edit rng: Rng, choices: [T]) -> T { choices[rng.below(choices.size)] }

// Returns a point that's no farther than `reach` from the origin, along either axis.
pub fn random_dot(edit rng: Rng, reach: Int) -> Dot {
  Dot { x: F64(reach) * (2.0 * rng.float() - 1.0), y: F64(reach) * (2.0 * rng.float() - 1.0) }
}

// The length and the width are measured from the center.
pub data Ellipse { center: Dot, length: Int, width: Int }

// Returns a ring with one of these counts of corners, spread round an ellipse. Half of the rings
// are level, and the rest have any tilt. A stride of -1 winds the other way, and one of 2 goes
// round twice.
pub fn ring_on(edit rng: Rng, ellipse: Ellipse, counts: [Int], stride: Int = 1) -> List<Point> {
  (count, tilt) = (pick(edit rng, counts), rng.below(2) * rng.below(360))
  List.filled_by(count, i => {
    unit = Dot { x: 1.0, y: 0.0 }.turned(360 * i * stride / count + 45)
    corner = Dot { x: F64(ellipse.length) * unit.x, y: F64(ellipse.width) * unit.y }.turned(tilt)
    Dot { x: ellipse.center.x + corner.x, y: ellipse.center.y + corner.y }.point()
  })
}
