// Moves the needle across a patch, beneath rows that are still to be sewn.
//
// Travel is hidden in two ways. Along a row, it lies under that row's thread. Between two rows, it
// keeps to their link's lane, where the two of them cover it.

import ./frame { Place }
import ./machine { Purpose }
import ./needle { Needle }
import ./patch { Patch, Spot }

// Where a route goes from one row to the next.
pub data Crossing { link: Size, u: Int }

pub data Route { from: Spot, crossings: List<Crossing>, to: Spot }

pub fn Route.reversed(self) -> Route {
  Route { from: @to, crossings: @crossings.reversed(), to: @from }
}

// Hidden stitches are short, so that they don't loop up between the rows.
const max_length = 2_500

// Where there's room, travel stays this much farther from the edge than it has to.
pub const comfort = 800

type Step { cost: Int, spot: Spot, by: Crossing?, is_goal: Bool = false }

fn is_cheaper(a: Step, b: Step) -> Bool { a.cost < b.cost }

// Finds a short covered route to the nearest goal. Given a spot, `goal_near` returns the nearest
// goal on the same row.
pub fn find(patch: Patch, is_sewn: [Bool], from: Spot, goal_near: fn(Spot) -> Int?) -> Route? {
  var reached = Map<Size, Crossing?>(), steps = Heap<Step>()
  steps.push(Step { cost: 0, spot: from, by: none }, is_cheaper)
  while steps.pop(is_cheaper) is some(step) {
    (row, u) = (step.spot.row, step.spot.u)
    if step.is_goal {
      return Route { from, crossings: way_to(patch, reached, row), to: step.spot }
    }

    if is_sewn[row] or reached.has(row) { continue }
    reached[row] = step.by

    if goal_near(step.spot) is some(goal) {
      cost = step.cost + (goal - u).abs()
      steps.push(Step { cost, spot: Spot { row, u: goal }, by: none, is_goal: true }, is_cheaper)
    }

    for link in patch.rows[row].links {
      lane = patch.links[link].lane else continue
      next = Spot { row: patch.links[link].other(row), u: lane.core(comfort).nearest(u) }
      if reached.has(next.row) { continue }
      cost = step.cost + (next.u - u).abs() + patch.spacing
      steps.push(Step { cost, spot: next, by: Crossing { link, u: next.u } }, is_cheaper)
    }
  }

  none
}

fn way_to(patch: Patch, reached: Map<Size, Crossing?>, goal: Size) -> List<Crossing> {
  var crossings = List<Crossing>(), row = goal
  while (reached.get(row) else panic("the search came this way")) is some(crossing) {
    crossings.push(crossing)
    row = patch.links[crossing.link].other(row)
  }

  crossings.reversed()
}

// The needle has to be at the route's start. Corners are cut wherever the lanes allow it.
pub fn follow(edit needle: Needle, patch: Patch, route: Route, purpose: Purpose) {
  length = min(max_length, patch.stitch_length)
  corners = corners_of(patch, route)
  var at = 0
  while at + 1 < corners.size {
    next = farthest_in_one_stitch(patch, route, corners, at, length)
    (from, to) = (corners[at], corners[next])

    // Only a stretch along a row can need more than one stitch.
    count = max((to.u - from.u).abs().ceil_div(length), 1)
    for i in 1..=count {
      needle.sew_to(
        patch.frame.point(Place { u: from.u + (to.u - from.u) * i / count, v: to.v }),
        purpose,
      )
    }

    at = next
  }
}

// Crossing n goes from corner 2n + 1 to corner 2n + 2. The other stretches are along rows.
fn corners_of(patch: Patch, route: Route) -> List<Place> {
  var corners: List<Place> = [patch.place(route.from)], row = route.from.row
  for crossing in route.crossings {
    corners.push(patch.place(Spot { row, u: crossing.u }))
    row = patch.links[crossing.link].other(row)
    corners.push(patch.place(Spot { row, u: crossing.u }))
  }

  corners.push(patch.place(route.to))
  corners
}

fn farthest_in_one_stitch(
  patch: Patch,
  route: Route,
  corners: [Place],
  start: Size,
  length: Int,
) -> Size {
  var farthest = start + 1
  for end in start + 2..corners.size {
    crossings = route.crossings[start / 2..end / 2]
    (across, along) = (corners[end].v - corners[start].v, corners[end].u - corners[start].u)
    has_turned_back = across.abs() != crossings.size * patch.spacing
    if has_turned_back or across * across + along * along > length * length { break }
    if keeps_to_lanes(patch, crossings, corners[start], corners[end]) { farthest = end }
  }

  farthest
}

fn keeps_to_lanes(patch: Patch, crossings: [Crossing], from: Place, to: Place) -> Bool {
  for i, crossing in crossings {
    lane = patch.links[crossing.link].lane else panic("routes only cross by lanes")
    if [i, i + 1].any(row => not lane.has(from.u + (to.u - from.u) * row / crossings.size)) {
      return false
    }
  }

  true
}
