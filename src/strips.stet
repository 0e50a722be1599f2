// Splits a patch into strips that can each be sewn in one go, and puts them in order.
//
// The rows are sewn in the order that a depth-first search from the last row finishes them. So the
// rows that are still to be sewn always hang together, and the needle is never cut off from one.

import ./patch { Patch }

pub data Strip {
  first_row: Size,
  // The link by which each row is left. The last one leads onto a row of a later strip, except in
  // the patch's final strip, where it leads onto the final row.
  exits: List<Size>,
}

type Visit { row: Size, way_back: Size?, links_tried: Size = 0 }

pub fn strips_of(patch: Patch, last_row: Size) -> List<Strip> {
  var is_seen = List.filled(patch.rows.size, false), strips = List<Strip>()
  var path: List<Visit> = [Visit { row: last_row, way_back: none }]
  is_seen[last_row] = true

  // A strip begins at each dead end, and lasts until the search turns into another branch.
  var is_in_strip = false
  while path.last() is some(visit) {
    if patch.rows[visit.row].links.get(visit.links_tried) is some(link) {
      path[path.size - 1].links_tried += 1
      next = patch.links[link].other(visit.row)
      if is_seen[next] { continue }
      is_seen[next] = true
      path.push(Visit { row: next, way_back: link })
      is_in_strip = false
    } else {
      if not is_in_strip { strips.push(Strip { first_row: visit.row, exits: [] }) }
      if visit.way_back is some(link) { strips[strips.size - 1].exits.push(link) }
      _ = path.pop()
      is_in_strip = true
    }
  }

  strips
}
