// Orders patches to save color changes, without changing which one is on top anywhere.

import ./machine { Machine, Point }
import ./patch { Patch, Spot }
import ./spans { Span }

// An upright rectangle, such as the one that holds all of a patch's thread.
pub data Bounds { x: Span, y: Span }

pub fn Bounds.meets(self, other: Bounds) -> Bool {
  @x.start <= other.x.end
    and other.x.start <= @x.end
    and @y.start <= other.y.end
    and other.y.start <= @y.end
}

pub fn Bounds.outset(self, margin: Size) -> Bounds {
  Bounds { x: @x.outset(margin), y: @y.outset(margin) }
}

pub fn Bounds.middle(self) -> Point { Point { x: @x.middle(), y: @y.middle() } }

pub fn Bounds.corners(self) -> List<Point> {
  [@x.start, @x.end].flat_map(x => [@y.start, @y.end].map(y => Point { x, y }))
}

pub fn bounds_of(points: [Point]) -> Bounds {
  Bounds {
    x: extent_of(points.map(each => Int(each.x))),
    y: extent_of(points.map(each => Int(each.y))),
  }
}

pub data Layer { color: u32, bounds: Bounds }

pub fn layer_of(patch: Patch, machine: Machine) -> Layer {
  claim result.color == patch.color
  claim every index, row in patch.rows {
    result.bounds.has_thread_at(
      patch.point_at(Spot { row: index, u: row.sewn.start }),
      machine.thread_width,
    )
      and result.bounds.has_thread_at(
        patch.point_at(Spot { row: index, u: row.sewn.end }),
        machine.thread_width,
      )
  }

  var ends = List<Point>()
  for index, row in patch.rows {
    invariant every i in 0..index {
      ends.has(patch.point_at(Spot { row: i, u: patch.rows[i].sewn.start }))
        and ends.has(patch.point_at(Spot { row: i, u: patch.rows[i].sewn.end }))
    }

    ends.push(patch.point(Spot { row: index, u: row.sewn.start }))
    ends.push(patch.point(Spot { row: index, u: row.sewn.end }))
  }

  Layer { color: patch.color, bounds: bounds_of(ends).outset(machine.outer_radius()) }
}

fn extent_of(values: [Int]) -> Span { spans.around(values) else panic("there is a point") }

// Returns the layers' indexes. Each round takes the first layer that's left, and every later one of
// its color that's clear of those it would overtake.
pub fn sewing_order(layers: [Layer]) -> List<Size> {
  // Every layer is sewn once.
  claim result.size == layers.size
  claim every index in 0..layers.size { result.has(index) }

  // A layer only goes ahead of an earlier one if the two are apart.
  claim is_in_order(layers, result)

  // Each layer is checked against the earlier ones in turn, and takes up where it was last stopped.
  var order = List<Size>(), is_sewn = List.filled(layers.size, false)
  var checked: List<Size> = List.filled(layers.size, 0)
  for first in 0..layers.size {
    // All that a layer has been checked against is sewn already, or is apart from it.
    invariant is_progress(layers, order, is_sewn, checked)

    // So nothing is in the way of the layer that a round begins with.
    invariant every i in 0..first { is_sewn[i] }

    if is_sewn[first] { continue }
    for index in first..layers.size {
      invariant is_progress(layers, order, is_sewn, checked)
      invariant every i in 0..min(first + 1, index) { is_sewn[i] }

      if is_sewn[index] or layers[index].color != layers[first].color { continue }
      checked[index] = first_in_the_way(layers, is_sewn, index, checked[index])
      if checked[index] == index {
        order.push(index)
        is_sewn[index] = true
      }
    }
  }

  order
}

// Returns the first layer from `start` on that has to be sewn before this one, or else its own
// index.
fn first_in_the_way(layers: [Layer], is_sewn: [Bool], index: Size, start: Size) -> Size {
  proved require start <= index < layers.size and is_sewn.size == layers.size
  claim start <= result <= index and (result == index or not is_sewn[result])
  claim every i in start..result {
    is_sewn[i] or are_apart(layers[i].bounds, layers[index].bounds)
  }

  for other in start..index {
    if not is_sewn[other] and layers[other].bounds.meets(layers[index].bounds) { return other }
  }

  index
}

// Says whether the bounds hold the whole width of a thread at this point.
pub spec fn Bounds.has_thread_at(self, point: Point, thread_width: Int) -> Bool {
  2 * min(point.x - @x.start, @x.end - point.x) >= thread_width
    and 2 * min(point.y - @y.start, @y.end - point.y) >= thread_width
}

spec fn is_in_order(layers: [Layer], order: [Size]) -> Bool {
  every later in 0..order.size {
    every sooner in 0..later { may_precede(layers, order[sooner], order[later]) }
  }
}

spec fn is_progress(layers: [Layer], order: [Size], is_sewn: [Bool], checked: [Size]) -> Bool {
  is_sewn.size == layers.size
    and checked.size == layers.size
    and order.size == is_sewn.count(each => each)
    and is_in_order(layers, order)
    and (every index in order {
      index < layers.size and is_sewn[index] and checked[index] == index
    })
    and every index in 0..layers.size {
      checked[index] <= index
        and (not is_sewn[index] or order.has(index))
        and every i in 0..checked[index] {
          is_sewn[i] or are_apart(layers[i].bounds, layers[index].bounds)
        }
    }
}

spec fn may_precede(layers: [Layer], a: Int, b: Int) -> Bool {
  0 <= a < layers.size
    and 0 <= b < layers.size
    and (a < b or are_apart(layers[a].bounds, layers[b].bounds))
}

spec fn are_apart(a: Bounds, b: Bounds) -> Bool {
  a.x.end < b.x.start or b.x.end < a.x.start or a.y.end < b.y.start or b.y.end < a.y.start
}
