// Tacks a patch to the cloth before it's filled, with sparse lines beneath its rows.
// They keep to the same lanes as travel, so they're hidden too, and an open fill gets none.

part spines

import ./design { Underlay }
import ./geometry { half_chord }
import ./interior { Interior }
import ./needle { Needle }
import ./patch { Link, Patch, Spot }
import ./spans { Span }
import ./travel { Crossing, Route }

// Returns where the needle ends, or none if its thread isn't on the patch.
pub fn sew(edit needle: Needle, patch: Patch, underlay: Underlay, start: Spot?) -> Spot? {
  proved require patch.may_have_needle(needle, start)
  claim patch.may_have_needle(needle, result) and needle.continues(old needle)

  var runs = runs_of(patch, underlay)
  runs.append(spines_for(patch, underlay, runs))
  is_sewn = List.filled(patch.rows.size, false)

  // The runs that are left, by each row that one of them ends on.
  var waiting = Map<Size, List<End>>()
  for index, run in runs {
    invariant are_ends(waiting, runs)

    for end in [run.from, run.to] {
      waiting.get_or_insert(end.row, []).push(End { run: index, u: end.u })
    }
  }

  var at = start
  for _ in runs {
    invariant are_ends(waiting, runs) and patch.may_have_needle(needle, at)

    spot = go_to_nearest(edit needle, patch, is_sewn, at, waiting)
    index = (nearest_end(waiting, spot) else panic("the needle is at a run's end")).run
    run = if spot == runs[index].from { runs[index] } else { runs[index].reversed() }
    travel.follow(edit needle, patch, run, :underlay)
    at = run.to
    for row in Set.of([run.from.row, run.to.row]) {
      edit ends = waiting.get(row) else panic("the run was waiting")
      ends.retain(each => each.run != index)
      if ends.is_empty() { _ = waiting.swap_remove(row) }
    }
  }

  at
}

type End { run: Size, u: Int }

fn nearest_end(waiting: Map<Size, List<End>>, spot: Spot) -> End? {
  claim if result is some(end) { waiting.get(spot.row) is some(ends) and ends.has(end) }
  claim if is_waiting(waiting, spot) { result?.u == spot.u }

  (try waiting.get(spot.row)).min_by(end => (end.u - spot.u).abs())
}

fn go_to_nearest(
  edit needle: Needle,
  patch: Patch,
  is_sewn: [Bool],
  at: Spot?,
  waiting: Map<Size, List<End>>,
) -> Spot {
  proved require patch.may_have_needle(needle, at)
  proved require every row, ends in waiting {
    every end in ends { patch.has(Spot { row, u: end.u }) }
  }

  claim patch.has_needle(needle, result) and is_waiting(waiting, result)
  claim needle.continues(old needle)

  if at is some(from)
      and travel.find(patch, is_sewn, from, spot => nearest_end(waiting, spot)?.u) is some(route) {
    travel.follow(edit needle, patch, route, :travel)
    return route.to
  }

  row = waiting.keys().min() else panic("a run is left")
  spot = Spot { row, u: waiting[row][0].u }
  needle.jump_to(patch.point(spot))
  spot
}

// A wide area gets evenly spaced columns. A narrow stroke could fall between those, so it gets one
// line along its middle.
type Track = column(Int) | middle

fn runs_of(patch: Patch, underlay: Underlay) -> List<Route> {
  claim every run in result { run.is_on(patch) }

  // The inset is from the shape itself, and not from the allowance for pull.
  claim every run in result {
    every crossing in run.crossings { is_inset(crossing, patch, underlay.inset) }
  }

  // Each chain is a list of crossings going up, and `open` finds one by the row that it's reached.
  var chains = List<List<Crossing>>(), open = Map<(Size, Track), Size>()
  for index, link in patch.links {
    invariant are_chains(chains, open, patch) and are_inset(chains, patch, underlay.inset)

    lane = inner_lane(patch, link, underlay.inset) else continue
    for track in tracks_in(lane, underlay.spacing) {
      invariant are_chains(chains, open, patch) and are_inset(chains, patch, underlay.inset)

      chain = open.swap_remove((link.lower, track)) else chains.size
      if chain == chains.size { chains.push([]) }
      chains[chain].push(Crossing {
        link: u32(index),
        from: u32(link.lower),
        to: u32(link.upper),
        u: i32(if track is :column(u) { u } else { lane.middle() }),
      })

      open[(link.upper, track)] = chain
    }
  }

  // The inset applies across the rows too. What's left of a chain has to be worth a stitch.
  margin = underlay.inset.ceil_div(patch.spacing)
  chains.retain(chain => (chain.size - 2 * margin) * patch.spacing >= min_run)
  chains.map(chain => {
    crossings = chain[margin..chain.size - margin]
    (first, last) = (crossings[0], crossings[crossings.size - 1])
    Route {
      from: Spot { row: first.from, u: first.u },
      crossings,
      to: Spot { row: last.to, u: last.u },
    }
  })
}

const min_run = 800

// A narrow part's lane is in the allowance for pull, so it's no guide to where the shape is.
fn inner_lane(patch: Patch, link: Link, inset: Int) -> Span? {
  drawn = try patch.rows[link.lower].drawn.overlap(patch.rows[link.upper].drawn)
  (try link.lane).overlap(try drawn.inset(patch.machine.outer_radius() + inset))
}

fn tracks_in(lane: Span, spacing: design.UnderlaySpacing) -> List<Track> {
  claim every track in result {
    if track is :column(u) { lane.has(u) }
  }

  if lane.length() < spacing { return [:middle] }
  first = lane.start + (-lane.start).floor_mod(spacing)
  List.filled_by((lane.end - first) / spacing + 1, i => Track.column(first + i * spacing))
}

// Says that the whole width of the thread is this far inside the drawn part of both rows.
spec fn is_inset(crossing: Crossing, patch: Patch, inset: Int) -> Bool {
  every index in [crossing.from, crossing.to] {
    patch.rows.get(index) is some(row)
      and 2 * (min(crossing.u - row.drawn.start, row.drawn.end - crossing.u) - inset)
        >= patch.machine.thread_width
  }
}

spec fn are_inset(chains: [List<Crossing>], patch: Patch, inset: Int) -> Bool {
  every chain in chains {
    every crossing in chain { is_inset(crossing, patch, inset) }
  }
}

spec fn is_waiting(waiting: Map<Size, List<End>>, spot: Spot) -> Bool {
  waiting.get(spot.row) is some(ends) and any end in ends { end.u == spot.u }
}

spec fn are_ends(waiting: Map<Size, List<End>>, runs: [Route]) -> Bool {
  every row, ends in waiting {
    every end in ends {
      spot = Spot { row, u: end.u }
      end.run < runs.size and (runs[end.run].from == spot or runs[end.run].to == spot)
    }
  }
}

// Says that each chain is unbroken, and that `open` has the row that it's reached.
spec fn are_chains(chains: [List<Crossing>], open: Map<(Size, Track), Size>, patch: Patch) -> Bool {
  (every chain in chains { is_chain(chain, patch) })
    and (every key, chain in open { chain < chains.size and chains[chain].last()?.to == key.0 })
    and every key, chain in open {
      every other_key, other in open { key == other_key or chain != other }
    }
}

spec fn is_chain(chain: [Crossing], patch: Patch) -> Bool {
  every i, crossing in chain {
    crossing.is_in_lane(patch) and (i == 0 or crossing.from == chain[i - 1].to)
  }
}
