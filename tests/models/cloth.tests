// A plain model of the sewn cloth. It sees only the outlines and the commands, and uses none of the
// planner's geometry.

import /src/design { Shape }
import /src/machine { Command, Machine, Point, Purpose }

pub data Dot { x: F64, y: F64 }
pub data Thread { from: Dot, to: Dot, purpose: Purpose = :fill, color: u32 = 0 }

// Needle holes are rounded to whole micrometers, at both ends of both threads that are compared.
pub const rounding = 3.0

pub fn dot(point: Point) -> Dot { Dot { x: F64(point.x), y: F64(point.y) } }

pub fn Dot.point(self) -> Point {
  Point { x: @x.round().to_int_clamped(), y: @y.round().to_int_clamped() }
}

// Turns it about the origin, from the x axis toward the y axis.
pub fn Dot.turned(self, degrees: Int) -> Dot {
  (cos, sin) = (F64(degrees % 360).to_radians().cos(), F64(degrees % 360).to_radians().sin())
  Dot { x: @x * cos - @y * sin, y: @x * sin + @y * cos }
}

pub fn circle(radius: Int) -> List<Point> {
  List.filled_by(180, i => Dot { x: F64(radius), y: 0.0 }.turned(2 * i).point())
}

pub fn turned(outline: [Point], degrees: Int) -> List<Point> {
  outline.map(corner => dot(corner).turned(degrees).point())
}

// Returns the thread that lies on the cloth, in the order that it was sewn.
pub fn threads_of(run: [Command]) -> List<Thread> {
  var threads = List<Thread>(), color: u32 = 0
  for i in 0..run.size {
    if run[i].action is :change_color(next) { color = next }
    if i > 0 and run[i].action is :stitch(purpose) and run[i - 1].action is :stitch(_) {
      threads.push(Thread { from: dot(run[i - 1].at), to: dot(run[i].at), purpose, color })
    }
  }

  threads
}

pub fn count_trims(run: [Command]) -> Int { run.count(command => command.action is :trim) }

pub fn meters_of(run: [Command]) -> F64 { threads_of(run).sum(each => each.length()) / 1e6 }

pub fn Thread.length(self) -> F64 { (@to.x - @from.x).hypot(@to.y - @from.y) }

// Returns the point that's this far along, from 0 to 1.
pub fn Thread.at(self, part: F64) -> Dot {
  Dot { x: @from.x + (@to.x - @from.x) * part, y: @from.y + (@to.y - @from.y) * part }
}

pub fn Thread.is_near(self, spot: Dot, distance: F64) -> Bool {
  @squared_distance_to(spot) <= distance * distance
}

pub fn Thread.distance_to(self, spot: Dot) -> F64 { @squared_distance_to(spot).sqrt() }

fn Thread.squared_distance_to(self, spot: Dot) -> F64 {
  (dx, dy, px, py) = (@to.x - @from.x, @to.y - @from.y, spot.x - @from.x, spot.y - @from.y)
  along = ((px * dx + py * dy) / max(dx * dx + dy * dy, 1.0)).clamp(0.0, 1.0)
  (off_x, off_y) = (px - along * dx, py - along * dy)
  off_x * off_x + off_y * off_y
}

pub fn Thread.is_along(self, degrees: Int) -> Bool {
  // A shape's angle can be the least Int, which has no negative.
  upright = @turned(-(degrees % 360))
  (upright.to.y - upright.from.y).abs() <= rounding
}

pub fn Thread.turned(self, degrees: Int) -> Thread {
  Thread { ..self, from: @from.turned(degrees), to: @to.turned(degrees) }
}

// Says whether the thread's middle line has a point in an upright rectangle.
pub fn Thread.meets_box(self, center: Dot, half_width: F64, half_height: F64) -> Bool {
  (dx, dy) = (@to.x - @from.x, @to.y - @from.y)
  off = Dot { x: @at(0.5).x - center.x, y: @at(0.5).y - center.y }
  off.x.abs() <= half_width + dx.abs() / 2.0
    and off.y.abs() <= half_height + dy.abs() / 2.0
    and (off.x * dy - off.y * dx).abs() <= half_width * dy.abs() + half_height * dx.abs()
}

// Returns points along a line that's `offset` to one side of the thread's middle.
pub fn Thread.dots(self, offset: F64 = 0.0) -> List<Dot> {
  (dx, dy, length) = (@to.x - @from.x, @to.y - @from.y, max(@length(), 1.0))
  steps = (length / 150.0).to_int_clamped() + 2
  List.filled_by(steps + 1, step => Dot {
    x: @from.x + dx * F64(step) / F64(steps) - dy * offset / length,
    y: @from.y + dy * F64(step) / F64(steps) + dx * offset / length,
  })
}

// Returns the threads that could be within `distance` of this one.
pub fn Thread.neighbors(self, threads: [Thread], distance: F64) -> List<Thread> {
  middle = Dot { x: (@from.x + @to.x) / 2.0, y: (@from.y + @to.y) / 2.0 }
  reach = @length() / 2.0 + distance
  threads.filter(other => other.is_near(middle, reach))
}

pub fn edges_of(ring: [Point]) -> List<Thread> {
  List.filled_by(ring.size, i => {
    Thread { from: dot(ring[i]), to: dot(ring[(i + 1) % ring.size]) }
  })
}

// Returns the edges of the outline and of every hole.
pub fn all_edges(shape: Shape) -> List<Thread> {
  ([shape.outline] + shape.holes).flat_map(ring => edges_of(ring))
}

pub fn winds_around(ring: [Point], spot: Dot) -> Bool {
  var turns = 0
  for i in 0..ring.size {
    (a, b) = (dot(ring[i]), dot(ring[(i + 1) % ring.size]))
    side = (b.x - a.x) * (spot.y - a.y) - (b.y - a.y) * (spot.x - a.x)
    if a.y <= spot.y < b.y and side > 0.0 { turns += 1 }
    if b.y <= spot.y < a.y and side < 0.0 { turns -= 1 }
  }

  turns != 0
}

pub fn is_inside(shape: Shape, spot: Dot) -> Bool {
  winds_around(shape.outline, spot) and not shape.holes.any(hole => winds_around(hole, spot))
}

// Returns points that are less than a micrometer to each side of the edges.
pub fn dots_beside(edges: [Thread]) -> List<Dot> {
  edges.flat_map(edge => edge.dots(-0.37) + edge.dots(0.37))
}

// Returns points that are just inside the shape's edges, where a fill is likeliest to fall short.
pub fn edge_dots(shape: Shape) -> List<Dot> {
  edges = all_edges(shape)
  beside = dots_beside(edges)

  // Right on another edge, it's a toss-up what's inside.
  beside.filter(spot => is_inside(shape, spot) and not edges.any(edge => edge.is_near(spot, 0.01)))
}

// Returns how far a point of the shape may be from the nearest row.
pub fn farthest_from_row(shape: Shape, spot: Dot, thread_width: Int) -> F64 {
  // A thin hole is enlarged, which can take one more row from beside it.
  (spacing, width) = (F64(shape.spacing), F64(thread_width))
  is_beside_thin_hole = shape.holes.map(hole => edges_of(hole)).any(edges => {
    double_area = edges.sum(edge => edge.from.x * edge.to.y - edge.from.y * edge.to.x).abs()
    double_area < 1.5 * width * edges.sum(edge => edge.length())
      and edges.any(edge => edge.is_near(spot, spacing + 1.5 * width))
  })

  rounding + if is_beside_thin_hole { 2.0 * spacing + 1.5 * width } else { spacing }
}

// Returns the edge dots that a row is sure to pass inside the hoop, wherever the rows fall.
pub fn reachable_dots(shape: Shape, machine: Machine) -> List<Dot> {
  step = Dot { x: 0.0, y: F64(shape.spacing) }.turned(shape.angle)
  edge_dots(shape).filter(spot => {
    is_in_hoop(spot, machine, rounding) and [-1.0, 1.0].any(way => {
      is_in_hoop(Dot { x: spot.x + way * step.x, y: spot.y + way * step.y }, machine, rounding)
    })
  })
}

pub fn is_in_hoop(spot: Dot, machine: Machine, margin: F64 = 0.0) -> Bool {
  2.0 * (spot.x.abs() + margin) <= F64(machine.hoop_width)
    and 2.0 * (spot.y.abs() + margin) <= F64(machine.hoop_height)
}

// Returns a point where some of the width of a travel or underlay thread has no fill over it.
pub fn find_showing(run: [Command], thread_width: Int) -> Dot? {
  threads = threads_of(run)
  may_show = threads.map(thread => thread.purpose is :fill | :lock)
  find_uncovered(threads, may_show, threads.map(thread => thread.purpose is :fill), thread_width)
}

// Returns a point where some of the width of a thread that mustn't show has no later one over it.
pub fn find_uncovered(threads: [Thread], may_show: [Bool], can_cover: [Bool], width: Int) -> Dot? {
  radius = F64(width) / 2.0
  var covers = List<Thread>()
  for i, thread in reverse threads {
    if not may_show[i] {
      later = thread.neighbors(covers, 3.0 * radius)
      for spot in [-radius, 0.0, radius].flat_map(offset => thread.dots(offset)) {
        if not later.any(other => other.is_near(spot, radius + rounding)) { return spot }
      }
    }

    if can_cover[i] { covers.push(thread) }
  }

  none
}

// Returns the color that's on top at a spot, or none if the cloth is bare there.
pub fn color_at(threads: [Thread], spot: Dot, radius: F64) -> u32? {
  threads.last_where(each => each.is_near(spot, radius))?.color
}

// Says whether two sewings show the same color at a spot, or both leave it bare.
pub fn shows_alike(threads: [Thread], others: [Thread], spot: Dot, radius: F64) -> Bool {
  // Right on a thread's edge, it's a toss-up what shows.
  [radius + rounding, radius + 2.0 * rounding].any(reach => {
    color_at(threads, spot, reach) == color_at(others, spot, reach)
  })
}
