// Measures between the edges of two shapes, to the micrometer.

import ./design { Shape }
import ./geometry
import ./layers { Bounds }
import ./machine { Point }
import ./spans

type Edge { from: Point, to: Point }

// Says whether every edge of one shape is at least this far from every edge of another.
pub fn keeps_clear(shape: Shape, other: Shape, distance: Size) -> Bool {
  edges = edges_of(shape)
  area = layers.bounds_of(shape.outline).outset(distance)
  edges_of(other).all(its => {
    not its.bounds().meets(area) or edges.all(edge => edge.distance_to_edge(its) >= F64(distance))
  })
}

fn edges_of(shape: Shape) -> List<Edge> {
  ([shape.outline] + shape.holes).flat_map(ring => {
    geometry.edges_of(ring).map(((from, to)) => Edge { from, to })
  })
}

fn Edge.bounds(self) -> Bounds {
  Bounds { x: spans.between(@from.x, @to.x), y: spans.between(@from.y, @to.y) }
}

fn Edge.distance_to_edge(self, other: Edge) -> F64 {
  if @separates_ends_of(other) and other.separates_ends_of(self) { return 0.0 }
  min(
    min(@distance_to(other.from), @distance_to(other.to)),
    min(other.distance_to(@from), other.distance_to(@to)),
  )
}

fn Edge.separates_ends_of(self, other: Edge) -> Bool {
  @cross(other.from).sign() * @cross(other.to).sign() < 0
}

fn Edge.distance_to(self, point: Point) -> F64 {
  along = (@to.x - @from.x) * (point.x - @from.x) + (@to.y - @from.y) * (point.y - @from.y)
  squared_length = @from.squared_distance(@to)
  if 0 < along < squared_length { return F64(@cross(point).abs()) / F64(squared_length).sqrt() }
  F64(point.squared_distance(if along <= 0 { @from } else { @to })).sqrt()
}

// Its sign says which side of the edge a point is on.
fn Edge.cross(self, point: Point) -> Int {
  (@to.x - @from.x) * (point.y - @from.y) - (@to.y - @from.y) * (point.x - @from.x)
}
