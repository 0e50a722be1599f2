// Moves the needle across a patch, beneath rows that are still to be sewn.
//
// Travel is hidden in two ways. Along a row, it lies under that row's thread. Between two rows, it
// keeps to their link's lane, where the two of them cover it.

part lemmas/travel

import ./frame { Place }
import ./machine { Purpose }
import ./needle { Needle }
import ./patch { Patch, Spot }

// Where a route goes from one row to the next. Its fields are narrow, since a large patch's
// underlay has millions of these.
pub data Crossing { link: u32, from: u32, to: u32, u: i32 }

pub data Route { from: Spot, crossings: List<Crossing>, to: Spot }

pub fn Route.reversed(self) -> Route {
  claim result.from == @to and result.to == @from
  claim every patch: Patch {
    if @is_on(patch) { result.is_on(patch) }
  }

  crossings = List.filled_by(@crossings.size, i => {
    each = @crossings[@crossings.size - 1 - i]
    Crossing { ..each, from: each.to, to: each.from }
  })

  Route { from: @to, crossings, to: @from }
}

// Hidden stitches are short, so that they don't loop up between the rows.
const max_length = 2_500

// Where there's room, travel stays this much farther from the edge than it has to.
pub const comfort = 800

type Step { cost: Int, spot: Spot, by: Crossing?, is_goal: Bool = false }

fn is_cheaper(a: Step, b: Step) -> Bool { a.cost < b.cost }

// Finds a short covered route to the nearest goal. Given a spot, `goal_near` returns the nearest
// goal on the same row.
pub fn find(patch: Patch, is_sewn: [Bool], from: Spot, goal_near: fn(Spot) -> Int?) -> Route? {
  claim if result is some(route) {
    route.from == from
      and route.is_unbroken(patch)
      and route.avoids(is_sewn)
      and any near: Spot { near.row == route.to.row and goal_near(near) == route.to.u }
  }

  var reached = Map<Size, Crossing?>(), steps = Heap<Step>()
  steps.push(Step { cost: 0, spot: from, by: none }, is_cheaper)
  while steps.pop(is_cheaper) is some(step) {
    // Only rows that aren't sewn are reached, each by a lane from one that was reached before.
    invariant every row, by in reached {
      row < is_sewn.size and not is_sewn[row] and leads_to(row, by, patch, from, reached)
    }

    invariant every each in steps.items() {
      if each.is_goal {
        reached.has(each.spot.row)
          and any near: Spot { near.row == each.spot.row and goal_near(near) == each.spot.u }
      } else {
        leads_to(each.spot.row, each.by, patch, from, reached)
      }
    }

    (row, u) = (step.spot.row, step.spot.u)
    if step.is_goal {
      return way_to(step.spot, from, reached, proof_only(patch), proof_only(is_sewn))
    }

    if is_sewn[row] or reached.has(row) { continue }
    reached[row] = step.by

    if goal_near(step.spot) is some(goal) {
      cost = step.cost + (goal - u).abs()
      steps.push(Step { cost, spot: Spot { row, u: goal }, by: none, is_goal: true }, is_cheaper)
    }

    for link in patch.rows[row].links {
      lane = patch.links[link].lane else continue
      next = Spot { row: patch.links[link].other(row), u: lane.core(comfort).nearest(u) }
      if reached.has(next.row) { continue }
      cost = step.cost + (next.u - u).abs() + patch.spacing
      by = Crossing { link: u32(link), from: u32(row), to: u32(next.row), u: i32(next.u) }
      steps.push(Step { cost, spot: next, by }, is_cheaper)
    }
  }

  none
}

fn way_to(
  goal: Spot,
  start: Spot,
  reached: Map<Size, Crossing?>,
  patch: ProofOnly<Patch>,
  is_sewn: ProofOnly<[Bool]>,
) -> Route {
  proved require every row, by in reached {
    row < is_sewn.size and not is_sewn[row] and leads_to(row, by, patch, start, reached)
  }

  claim result.from == start
    and result.to == goal
    and result.is_unbroken(patch)
    and result.avoids(is_sewn)

  var crossings = List<Crossing>(), row = goal.row
  while (reached.get(row) else panic("the search came this way")) is some(crossing) {
    invariant row == if crossings.last() is some(last) { last.from } else { goal.row }
    invariant every i, each in crossings {
      each.is_in_lane(patch)
        and reached.has(each.to)
        and each.to == if i == 0 { goal.row } else { crossings[i - 1].from }
    }

    crossings.push(crossing)
    row = crossing.from
  }

  Route { from: start, crossings: crossings.reversed(), to: goal }
}

// Corners are cut wherever the lanes allow it.
pub fn follow(edit needle: Needle, patch: Patch, route: Route, purpose: Purpose) {
  proved require route.is_on(patch) and patch.has_needle(needle, route.from)
  claim patch.has_needle(needle, route.to) and needle.continues(old needle)

  length = min(max_length, patch.stitch_length)
  corners = corners_of(route)
  var at = 0
  while at + 1 < corners.size {
    invariant 0 <= at < corners.size and patch.has_needle(needle, corners[at])
    invariant needle.continues(old needle)

    next = farthest_in_one_stitch(patch, route, corners, at, length)
    (from, to) = (corners[at], corners[next])

    // The stitch either follows the route, or cuts corners where it's still covered.
    prove next == at + 1 or is_shortcut(patch, route, corners, at, next, length)

    // Only a stretch along a row can need more than one stitch.
    count = max((to.u - from.u).abs().ceil_div(length), 1)
    prove count == 1 or from.row == to.row
    for i in 1..count {
      needle.sew_to(patch.point(Spot { row: to.row, u: part_way(from.u, to.u, i, count) }), purpose)
    }

    needle.sew_to(patch.point(to), purpose)
    at = next
  }
}

fn part_way(from: Int, to: Int, done: Int, count: Int) -> Int {
  claim if 0 <= done <= count { min(from, to) <= result <= max(from, to) }
  claim ((result - from) * count - (to - from) * done).abs() < count.abs()

  from + (to - from) * done / count
}

// Crossing n goes from corner 2n + 1 to corner 2n + 2. The other stretches are along rows.
fn corners_of(route: Route) -> List<Spot> {
  claim are_corners(result, route)

  var corners: List<Spot> = [route.from]
  for crossing in route.crossings {
    corners.push(Spot { row: crossing.from, u: crossing.u })
    corners.push(Spot { row: crossing.to, u: crossing.u })
  }

  corners.push(route.to)
  corners
}

fn farthest_in_one_stitch(
  patch: Patch,
  route: Route,
  corners: [Spot],
  start: Size,
  length: Int,
) -> Size {
  proved require length > 0 and route.is_unbroken(patch) and are_corners(corners, route)
  claim result == start + 1 or is_shortcut(patch, route, corners, start, result, length)

  var farthest = start + 1
  for end in start + 2..corners.size {
    invariant farthest == start + 1 or is_shortcut(patch, route, corners, start, farthest, length)

    crossings = route.crossings[start / 2..end / 2]
    (from, to) = (patch.place(corners[start]), patch.place(corners[end]))
    (across, along) = (to.v - from.v, to.u - from.u)
    has_turned_back = across.abs() != crossings.size * patch.spacing
    if has_turned_back or across * across + along * along > length * length { break }
    proof goes_one_way(patch, crossings, corners[start].row, corners[end].row)
    if keeps_to_lanes(patch, crossings, from, to) { farthest = end }
  }

  farthest
}

fn keeps_to_lanes(patch: Patch, crossings: [Crossing], from: Place, to: Place) -> Bool {
  claim if result {
    every i in 0..crossings.size { is_line_in_lane(patch, crossings, i, from.u, to.u) }
  }

  for i, crossing in crossings {
    invariant every k in 0..i { is_line_in_lane(patch, crossings, k, from.u, to.u) }

    lane = patch.links[crossing.link].lane else panic("routes only cross by lanes")
    if [i, i + 1].any(row => not lane.has(part_way(from.u, to.u, row, crossings.size))) {
      return false
    }
  }

  true
}

// The rest of this file says what a covered route is.

pub spec fn Crossing.is_in_lane(self, patch: Patch) -> Bool {
  patch.links.get(@link) is some(link)
    and link.lane is some(lane)
    and lane.has(@u)
    and ((@from == link.lower and @to == link.upper) or (@from == link.upper and @to == link.lower))
}

// Says that the route only leaves a row by a lane, and carries on from the row that it comes to.
pub spec fn Route.is_unbroken(self, patch: Patch) -> Bool {
  @to.row == (if @crossings.last() is some(last) { last.to } else { @from.row })
    and every i, crossing in @crossings {
      crossing.is_in_lane(patch)
        and crossing.from == if i == 0 { @from.row } else { @crossings[i - 1].to }
    }
}

pub spec fn Route.is_on(self, patch: Patch) -> Bool {
  patch.has(@from) and patch.has(@to) and @is_unbroken(patch)
}

pub spec fn Route.avoids(self, is_sewn: [Bool]) -> Bool {
  is_sewn.get(@from.row) == false
    and every crossing in @crossings { is_sewn.get(crossing.to) == false }
}
