// What the caller asks for. All lengths are in micrometers.

import ./machine { Machine, Point, StitchLength }

pub type Spacing = Int where 100 <= it <= 20_000
pub type UnderlaySpacing = Int where 500 <= it <= 20_000
pub type Allowance = Int where 0 <= it <= 5_000
pub type LeastWidth = Int where 0 <= it <= 100_000

// The pattern that the needle holes make from one row to the next.
pub type Texture = twill | brick | chevron

// An area to fill: all that its outline winds around, apart from what's in any of its holes.
pub data Shape {
  // The library only compares colors, so this can be a needle's number or an RGB value.
  color: u32,
  // The last point is joined to the first.
  outline: List<Point>,
  holes: List<List<Point>> = [],
  // The direction of the rows, in degrees from the x axis toward the y axis.
  angle: Int = 0,
  // The distance from one row to the next. If it's more than the thread's width, the cloth shows
  // between the rows, and nothing can be hidden under them.
  spacing: Spacing = 400,
  // The distance between needle holes along a row.
  stitch_length: StitchLength = 3_500,
  texture: Texture = :twill,
  // Keeps all of its stitching, even if the design is cut or the cloth has its color. It still
  // hides the shapes beneath it.
  is_sewn_whole: Bool = false,
}

// A fill that isn't dense is open, and hides nothing.
pub fn Shape.is_dense(self, machine: Machine) -> Bool { machine.rows_touch(@spacing) }

// Says which places a later shape hides, if its fill is dense. Start with 1,000 and 6,000.
pub data Cutting {
  // How far a lower shape runs on under each edge, so that no seam gapes when the cloth pulls.
  overlap: Allowance,
  // A place is only hidden if it's in a circle that's this far across and fits in the later shape.
  // So small letters, thin strokes and narrow tips sit on whole stitching.
  least_width: LeastWidth,
}

pub fn Cutting.least_radius(self) -> Size { @least_width.ceil_div(2) }

// Sparse stitching that holds the cloth still beneath a fill.
pub data Underlay {
  // The distance between its lines, which run across the fill's rows. A stroke that's too thin for
  // those gets one line along it.
  spacing: UnderlaySpacing,
  // How far it stays from the shape's edges, measured along the fill's rows and at its own ends.
  inset: Allowance,
}

pub data Fabric {
  // How far each end of a row goes past the outline, since the thread will pull it back in.
  pull: Allowance,
  underlay: Underlay? = none,
  // The cloth's own color, given as a shape's is. A shape of this color isn't sewn if the cloth can
  // take its place, which it can't over an earlier shape that's sewn.
  color: u32? = none,
}

pub type Cloth = canvas | felt | pique | fleece
