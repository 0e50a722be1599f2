// A stroke that lies nearly along its rows is too thin for columns. It gets a spine instead, which
// is a line of underlay that runs along the rows, and steps from one to the next to follow it.

part of underlay

// A part goes without a spine if it's all about this near to other underlay, or within the
// underlay's spacing of it.
const max_unbacked = 3_000

// Returns spines for the parts that have room for the inset, and are far from all of these runs.
fn spines_for(patch: Patch, underlay: Underlay, runs: [Route]) -> List<Route> {
  claim every spine in result { spine.is_on(patch) }
  claim every spine in result {
    every crossing in spine.crossings { is_inset(crossing, patch, underlay.inset) }
  }

  if not patch.is_dense() { return [] }
  var bare = Bare(patch, underlay)
  for run in runs { bare.back_with(patch, run) }

  var starts = List<(Int, Size, Span)>()
  for row, parts in bare.rows {
    for part in parts { starts.push((part.start, row, part)) }
  }

  starts.sort_by(start => start.0)
  var spines = List<Route>()
  for (_, row, whole) in starts {
    invariant bare.is_on(patch) and are_spines(spines, patch, underlay.inset)

    while spans.intersection([whole], bare.rows[row]).first() is some(part) {
      spine = bare.spine_from(patch, row, part, underlay.inset)
      spans.remove(edit bare.rows[row], part)
      if spine.to.u - spine.from.u < min_run { continue }
      bare.back_with(patch, spine)
      spines.push(spine)
    }
  }

  spines
}

// The parts of each row that are inset from every edge, and have no underlay within `reach`.
type Bare { rows: List<List<Span>>, reach: Size }

fn Bare.new(patch: Patch, underlay: Underlay) -> Bare {
  claim result.is_on(patch)

  depth = max(underlay.inset.ceil_div(patch.spacing), 1)
  radius = underlay.inset + patch.machine.outer_radius()

  // A row runs on past its edge for a corner beside it, so its two neighbors get the full inset
  // too.
  interior = Interior(patch.rows, patch.spacing, List.filled_by(depth + 1, n => {
    if n <= 1 { radius } else { half_chord(radius, min(n * patch.spacing, radius)) }
  }))

  // What's past the last column of a wide area is then too short for a run.
  reach = max(underlay.spacing, max_unbacked) - min_run
  Bare { rows: patch.rows.map(row => interior.parts_of(row)), reach }
}

fn Bare.back_with(edit self, patch: Patch, run: Route) {
  proved require @is_on(patch)
  claim @is_on(patch)

  var at = run.from
  for i, crossing in run.crossings {
    stretch = spans.between(at.u, crossing.u)

    // Partway up a column, each of the rows around has a crossing of its own.
    if i > 0 and stretch.length() == 0 {
      spans.remove(edit @rows[at.row], stretch.outset(@reach))
    } else {
      @back_around(patch, at.row, stretch)
    }

    at = Spot { row: crossing.to, u: crossing.u }
  }

  @back_around(patch, at.row, spans.between(at.u, run.to.u))
}

// It spreads by the lanes, so that one stroke's underlay doesn't count for another beside it.
fn Bare.back_around(edit self, patch: Patch, start: Size, stretch: Span) {
  proved require @is_on(patch)
  claim @is_on(patch)

  for is_upward in [false, true] {
    // Each row comes with the part of the stretch from which it was reached.
    var reached: List<(Size, Span)> = [(start, stretch)]
    for distance in 0..=@reach by patch.spacing {
      for (row, source) in replace(edit reached, []) {
        window = source.outset(half_chord(@reach, distance))
        spans.remove(edit @rows[row], window)
        for index in patch.rows[row].links {
          link = patch.links[index]
          lane = link.lane?.overlap(window) else continue
          if (link.lower == row) == is_upward {
            reached.push_unique((link.other(row), source.nearest_part(lane)))
          }
        }
      }
    }
  }
}

// Goes from the start of a bare part as far to the right as bare parts lead.
fn Bare.spine_from(self, patch: Patch, first_row: Size, first: Span, inset: Int) -> Route {
  proved require @is_on(patch)
    and first_row < patch.rows.size
    and patch.rows[first_row].drawn.holds(first)
  claim result.is_on(patch)
  claim every crossing in result.crossings { is_inset(crossing, patch, inset) }

  var crossings = List<Crossing>(), row = first_row, ahead = first
  while @step_from(patch, row, ahead, inset) is some((crossing, next)) {
    crossings.push(crossing)
    (row, ahead) = (crossing.to, next)
  }

  Route { from: Spot { row: first_row, u: first.start }, crossings, to: Spot { row, u: ahead.end } }
}

// Returns a way onto a row whose bare part goes farther than this one, and what's ahead on it.
fn Bare.step_from(self, patch: Patch, row: Size, ahead: Span, inset: Int) -> (Crossing, Span)? {
  proved require @is_on(patch)
  claim if result is some((crossing, next)) {
    crossing.from == row
      and crossing.is_in_lane(patch)
      and is_inset(crossing, patch, inset)
      and patch.rows[crossing.to].drawn.holds(next)
  }

  for index in patch.rows[row].links {
    link = patch.links[index]
    lane = inner_lane(patch, link, inset)?.overlap(ahead) else continue
    part = @rows[link.other(row)].first_where(each => each.has(ahead.end + 1)) else continue
    u = (lane.overlap(part) else continue).middle()
    crossing = Crossing { link: u32(index), from: u32(row), to: u32(link.other(row)), u: i32(u) }
    return (crossing, spans.between(u, part.end))
  }

  none
}

spec fn Bare.is_on(self, patch: Patch) -> Bool {
  @rows.size == patch.rows.size and every i, parts in @rows {
    every part in parts { patch.rows[i].drawn.holds(part) }
  }
}

spec fn are_spines(spines: [Route], patch: Patch, inset: Int) -> Bool {
  every spine in spines {
    spine.is_on(patch) and every crossing in spine.crossings { is_inset(crossing, patch, inset) }
  }
}
