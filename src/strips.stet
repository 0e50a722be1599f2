// Splits a patch into strips that can each be sewn in one go, and puts them in order.
//
// The rows are sewn in the order that a depth-first search from the last row finishes them. So the
// rows that are still to be sewn always hang together, and the needle is never cut off from one.

import ./patch { Patch }
import ./pieces { is_closed }

pub data Strip {
  rows: List<Size>,
  // The link by which each row is left. The last one leads onto a row of a later strip, and the
  // patch's final row has none.
  exits: List<Size>,
}

type Visit { row: Size, way_back: Size?, links_tried: Size = 0 }

pub fn strips_of(patch: Patch, last_row: Size) -> List<Strip> {
  claim every row in 0..patch.rows.size { is_in_any(row, result) }
  claim result.last() is some(final) and final.rows.last() == last_row
  claim every i, strip in result { strip.is_on(patch, i == result.size - 1) }

  var is_seen = List.filled(patch.rows.size, false), strips = List<Strip>()
  var path: List<Visit> = [Visit { row: last_row, way_back: none }]
  is_seen[last_row] = true

  // A strip begins at each dead end, and lasts until the search turns into another branch.
  var is_in_strip = false
  while path.last() is some(visit) {
    invariant is_seen.size == patch.rows.size and is_seen[last_row]
    invariant is_path(path, patch, last_row, is_seen)
    invariant every row in 0..is_seen.size {
      if is_seen[row] {
        (any each in path { each.row == row })
          or (is_in_any(row, strips) and has_tried(patch, row, patch.rows[row].links.size, is_seen))
      }
    }

    invariant every i, strip in strips {
      strip.is_on(patch, path.is_empty() and i == strips.size - 1)
    }

    invariant if path.last() is some(top) {
      not is_in_strip or (strips.last() is some(strip) and strip.leads_to(patch) == top.row)
    } else {
      strips.last() is some(strip) and strip.rows.last() == last_row
    }

    if patch.rows[visit.row].links.get(visit.links_tried) is some(link) {
      path[path.size - 1].links_tried += 1
      next = patch.links[link].other(visit.row)
      if is_seen[next] { continue }
      is_seen[next] = true
      path.push(Visit { row: next, way_back: link })
      is_in_strip = false
    } else {
      if not is_in_strip { strips.push(Strip { rows: [], exits: [] }) }
      strips[strips.size - 1].rows.push(visit.row)
      if visit.way_back is some(link) { strips[strips.size - 1].exits.push(link) }
      _ = path.pop()
      is_in_strip = true
    }
  }

  prove is_closed(is_seen, patch.rows.size, patch.links)
  strips
}

pub spec fn is_in_any(row: Int, strips: [Strip]) -> Bool {
  any strip in strips {
    any each in strip.rows { each == row }
  }
}

// Says that each of a strip's rows is left by one of its own links, which leads to the next.
pub spec fn Strip.is_on(self, patch: Patch, is_final: Bool) -> Bool {
  @rows.size > 0
    and @exits.size == (if is_final { @rows.size - 1 } else { @rows.size })
    and (every row in @rows { row < patch.rows.size })
    and every i, exit in @exits {
      patch.touches(exit, @rows[i])
        and (i + 1 == @rows.size or patch.links[exit].other(@rows[i]) == @rows[i + 1])
    }
}

spec fn Strip.leads_to(self, patch: Patch) -> Size? {
  (try patch.links.get(try @exits.last())).other(try @rows.last())
}

spec fn is_path(path: [Visit], patch: Patch, first_row: Size, is_seen: [Bool]) -> Bool {
  every i, visit in path {
    is_seen.get(visit.row) == true
      and has_tried(patch, visit.row, visit.links_tried, is_seen)
      and if visit.way_back is some(link) {
        i > 0
          and patch.touches(link, visit.row)
          and patch.links[link].other(visit.row) == path[i - 1].row
      } else {
        i == 0 and visit.row == first_row
      }
  }
}

// Says that a row's first `count` links all lead to rows that have been seen.
spec fn has_tried(patch: Patch, row: Size, count: Int, is_seen: [Bool]) -> Bool {
  row < patch.rows.size and every i, link in patch.rows[row].links {
    i >= count or (link < patch.links.size and is_seen.get(patch.links[link].other(row)) == true)
  }
}
