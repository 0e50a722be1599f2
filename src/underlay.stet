// Tacks a patch to the cloth before it's filled, with sparse lines that cross beneath its rows.
// They keep to the same lanes as travel, so they're hidden too, and an open fill gets none.

import ./design { Underlay }
import ./needle { Needle }
import ./patch { Patch, Spot }
import ./spans { Span }
import ./travel { Crossing, Route }

// Returns where the needle ends, or none if its thread isn't on the patch.
pub fn sew(edit needle: Needle, patch: Patch, underlay: Underlay, start: Spot?) -> Spot? {
  runs = runs_of(patch, underlay)
  is_sewn = List.filled(patch.rows.size, false)

  // The runs that are left, by each row that one of them ends on.
  var waiting = Map<Size, List<End>>()
  for index, run in runs {
    for end in [run.from, run.to] {
      waiting.get_or_insert(end.row, []).push(End { run: index, u: end.u })
    }
  }

  var at = start
  for _ in runs {
    spot = go_to_nearest(edit needle, patch, is_sewn, at, waiting)
    index = (nearest_end(waiting, spot) else panic("the needle is at a run's end")).run
    run = if spot == runs[index].from { runs[index] } else { runs[index].reversed() }
    travel.follow(edit needle, patch, run, :underlay)
    at = run.to
    for end in [run.from, run.to] {
      edit ends = waiting.get(end.row) else panic("the run was waiting")
      ends.retain(each => each.run != index)
      if ends.is_empty() { _ = waiting.swap_remove(end.row) }
    }
  }

  at
}

type End { run: Size, u: Int }

fn nearest_end(waiting: Map<Size, List<End>>, spot: Spot) -> End? {
  (try waiting.get(spot.row)).min_by(end => (end.u - spot.u).abs())
}

fn go_to_nearest(
  edit needle: Needle,
  patch: Patch,
  is_sewn: [Bool],
  at: Spot?,
  waiting: Map<Size, List<End>>,
) -> Spot {
  if at is some(from)
      and travel.find(patch, is_sewn, from, spot => nearest_end(waiting, spot)?.u) is some(route) {
    travel.follow(edit needle, patch, route, :travel)
    return route.to
  }

  row = waiting.keys().min() else panic("a run is left")
  spot = Spot { row, u: waiting[row][0].u }
  needle.jump_to(patch.point(spot))
  spot
}

// A wide area gets evenly spaced columns. A narrow stroke could fall between those, so it gets one
// line along its middle.
type Track = column(Int) | middle

fn runs_of(patch: Patch, underlay: Underlay) -> List<Route> {
  // Each chain is a list of crossings going up, and `open` finds one by the row that it's reached.
  var chains = List<List<Crossing>>(), open = Map<(Size, Track), Size>()
  for index, link in patch.links {
    lane = link.lane?.inset(underlay.inset) else continue
    for track in tracks_in(lane, underlay.spacing) {
      chain = open.swap_remove((link.lower, track)) else chains.size
      if chain == chains.size { chains.push([]) }
      chains[chain].push(Crossing {
        link: index,
        u: if track is :column(u) { u } else { lane.middle() },
      })

      open[(link.upper, track)] = chain
    }
  }

  // The inset applies across the rows too. What's left of a chain has to be worth a stitch.
  margin = underlay.inset.ceil_div(patch.spacing)
  chains.filter(chain => (chain.size - 2 * margin) * patch.spacing >= min_run).map(chain => {
    crossings = chain[margin..chain.size - margin]
    (first, last) = (crossings[0], crossings[crossings.size - 1])
    Route {
      from: Spot { row: patch.links[first.link].lower, u: first.u },
      crossings,
      to: Spot { row: patch.links[last.link].upper, u: last.u },
    }
  })
}

const min_run = 800

fn tracks_in(lane: Span, spacing: Int) -> List<Track> {
  if lane.length() < spacing { return [:middle] }
  first = lane.start + (-lane.start).floor_mod(spacing)
  List.filled_by((lane.end - first) / spacing + 1, i => Track.column(first + i * spacing))
}
