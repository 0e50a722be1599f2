// The terms that the claims inside travel.stet use, and why a shortcut stays covered.

part of travel

spec fn leads_to(
  row: Int,
  by: Crossing?,
  patch: Patch,
  start: Spot,
  reached: Map<Size, Crossing?>,
) -> Bool {
  if by is some(crossing) {
    crossing.is_in_lane(patch) and crossing.to == row and reached.has(crossing.from)
  } else {
    row == start.row
  }
}

spec fn are_corners(corners: [Spot], route: Route) -> Bool {
  corners.size == 2 * route.crossings.size + 2
    and corners[0] == route.from
    and corners[corners.size - 1] == route.to
    and every i in 1..corners.size - 1 {
      crossing = route.crossings[(i - 1) / 2]
      corners[i]
        == Spot { row: if i % 2 == 1 { crossing.from } else { crossing.to }, u: crossing.u }
    }
}

// Says that a straight stitch between two corners passes just the route's rows between them, and is
// in the lane from each to the next.
spec fn is_shortcut(
  patch: Patch,
  route: Route,
  corners: [Spot],
  start: Int,
  end: Int,
  length: Int,
) -> Bool {
  if not (0 <= start < end < corners.size and end / 2 <= route.crossings.size) { return false }
  crossings = route.crossings[start / 2..end / 2]
  (corners[end].u - corners[start].u).abs() <= length
    and is_one_way(patch, crossings)
    and every i in 0..crossings.size {
      is_line_in_lane(patch, crossings, i, corners[start].u, corners[end].u)
    }
}

// Says that a straight line over all the crossings is in one's lane at both of its rows, to within
// a micrometer.
spec fn is_line_in_lane(patch: Patch, crossings: [Crossing], i: Int, from: Int, to: Int) -> Bool {
  count = crossings.size
  0 <= i < count
    and patch.links.get(crossings[i].link)?.lane is some(lane)
    and (lane.start - 1 - from) * count < (to - from) * i < (lane.end + 1 - from) * count
    and (lane.start - 1 - from) * count < (to - from) * (i + 1) < (lane.end + 1 - from) * count
}

spec fn is_one_way(patch: Patch, crossings: [Crossing]) -> Bool {
  (every crossing in crossings {
    height(patch, crossing.to) == height(patch, crossing.from) + patch.spacing
  })
    or every crossing in crossings {
      height(patch, crossing.to) == height(patch, crossing.from) - patch.spacing
    }
}

spec fn height(patch: Patch, row: Int) -> Int { patch.rows.get(row)?.v else 0 }

// A route that gets as far as it can in so many crossings has never turned back.
proof fn goes_one_way(patch: Patch, crossings: [Crossing], first_row: Size, last_row: Size) {
  require last_row == if crossings.last() is some(last) { last.to } else { first_row }
  require every i, crossing in crossings {
    crossing.is_in_lane(patch)
      and crossing.from == if i == 0 { first_row } else { crossings[i - 1].to }
  }

  spec rise = height(patch, last_row) - height(patch, first_row)
  spec most = crossings.size * patch.spacing
  claim rise.abs() <= most
  claim if rise == most {
    every crossing in crossings {
      height(patch, crossing.to) == height(patch, crossing.from) + patch.spacing
    }
  }

  claim if rise == -most {
    every crossing in crossings {
      height(patch, crossing.to) == height(patch, crossing.from) - patch.spacing
    }
  }

  if crossings.last() is some(last) {
    goes_one_way(patch, crossings[..crossings.size - 1], first_row, last.from)
  }
}
