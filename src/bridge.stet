// Gets from one patch to the next without a trim, beneath a patch that's still to be sewn. That
// cover may be the next patch itself.

import ./frame { Place }
import ./layers { Bounds }
import ./machine { Point, ThreadWidth }
import ./needle { Needle }
import ./patch { Patch, Spot }
import ./spans { Span }
import ./travel { Route }

pub data Bridge {
  // Where the first patch has to end.
  exit: Spot,
  // The cover's index, and the way across it.
  cover: Size,
  route: Route,
  // Where the next patch is entered.
  entry: Spot,
}

// Looks for a way from the first of these patches to the second. They're in the order that they'll
// be sewn, and `bounds` has an item for each.
pub fn find(patches: [Patch], bounds: [Bounds], thread_width: ThreadWidth) -> Bridge? {
  claim if result is some(bridge) { bridge.is_on(patches) }

  (from, to) = (try patches.get(0), try patches.get(1))

  // An open fill would have to be trimmed as soon as it was entered.
  if from.color != to.color or not to.is_dense() { return none }
  for index in 1..patches.size {
    (cover, area) = (patches[index], bounds[index])
    if not area.meets(bounds[0]) or not area.meets(bounds[1]) { continue }
    exit = best_meeting(from, cover, area, bounds[1].middle(), thread_width) else continue
    entry = if index == 1 {
      Meeting { spot: exit.under, under: exit.under }
    } else {
      best_meeting(to, cover, area, from.point(exit.spot), thread_width) else continue
    }

    route = travel.find(cover, List.filled(cover.rows.size, false), exit.under, spot => {
      if spot.row == entry.under.row { entry.under.u } else { none }
    }) else continue

    return Bridge { exit: exit.spot, cover: index, route, entry: entry.spot }
  }

  none
}

pub fn cross(edit needle: Needle, patches: [Patch], bridge: Bridge) {
  proved require bridge.is_on(patches) and patches[0].has_needle(needle, bridge.exit)
  proved require every each in patches { each.machine == needle.machine }
  claim patches[1].has_needle(needle, bridge.entry) and needle.continues(old needle)

  cover = patches[bridge.cover]
  needle.sew_to(cover.point(bridge.route.from), :travel)
  travel.follow(edit needle, cover, bridge.route, :travel)
  needle.sew_to(patches[1].point(bridge.entry), :travel)
}

// A spot that lies in one of a cover's lanes, and the spot beside it on the cover's nearer row.
type Meeting { spot: Spot, under: Spot }

// Tries points a thread's width apart, and prefers one that's well inside the cover and near `aim`.
fn best_meeting(
  patch: Patch,
  cover: Patch,
  area: Bounds,
  aim: Point,
  step: ThreadWidth,
) -> Meeting? {
  claim if result is some(meeting) { patch.has(meeting.spot) and cover.has(meeting.under) }

  (along, across) = patch.frame.extents_of(area.corners()) else panic("there are four corners")
  var best: Meeting? = none, best_score = (false, 0)
  for index, row in patch.rows {
    // To end partway along a row, a fill goes back over the rest of it.
    if not across.has(row.v) or not patch.doubling.allows(index, row.sewn) { continue }
    stretch = row.sewn.overlap(along) else continue
    var u = stretch.start
    while u <= stretch.end {
      invariant if best is some(meeting) { patch.has(meeting.spot) and cover.has(meeting.under) }

      spot = Spot { row: index, u }
      u += step
      (under, lane) = lane_at(cover, patch.point(spot)) else continue
      score = (not lane.core(travel.comfort).has(under.u), patch.point(spot).squared_distance(aim))
      if best is none or score < best_score {
        (best, best_score) = (Meeting { spot, under }, score)
      }
    }
  }

  best
}

// Returns the lane that a point is in, and the nearest spot on one of its two rows.
fn lane_at(patch: Patch, point: Point) -> (Spot, Span)? {
  claim if result is some((spot, _)) { patch.has(spot) }

  Place { u, v } = patch.frame.place(point)
  rise = (v - patch.rows[0].v).floor_mod(patch.spacing)
  link = try patch.links.get(patch.links.partition_point(link => {
    (lower, upper) = (patch.rows[link.lower], patch.rows[link.upper])
    (lower.v, min(lower.sewn.end, upper.sewn.end)) < (v - rise, u)
  }))

  lane = try link.lane
  if patch.rows[link.lower].v != v - rise or not lane.has(u) { return none }
  (Spot { row: if 2 * rise <= patch.spacing { link.lower } else { link.upper }, u }, lane)
}

// Says that it leads from the first patch to the second, by the lanes of one that comes later.
pub spec fn Bridge.is_on(self, patches: [Patch]) -> Bool {
  1 <= @cover < patches.size
    and patches[0].has(@exit)
    and @route.is_on(patches[@cover])
    and patches[1].has(@entry)
    and patches[0].color == patches[1].color
}
