// Sews the top stitching of a patch.

import ./design { Texture }
import ./machine { Purpose, has_ends }
import ./needle { Needle }
import ./patch { Patch, RowStitchLength, Spot }
import ./spans { Span }
import ./strips
import ./travel

// `start` is where the needle is, if its thread is already on the patch. The fill finishes at
// `end`, if there is one.
pub fn sew(edit needle: Needle, patch: Patch, start: Spot?, end: Spot?) {
  proved require patch.may_have_needle(needle, start)
  proved require if end is some(spot) { patch.has(spot) }
  proved require needle.color == patch.color
  claim patch.may_have_needle(needle, end) and needle.continues(old needle)
  claim patch.is_sewn_in(needle.commands)

  var is_sewn = List.filled(patch.rows.size, false), landing = start
  order = strips.strips_of(patch, end?.row else (patch.rows.size - 1))
  for index, strip in order {
    invariant needle.continues(old needle)
    invariant every row, is_done in is_sewn {
      if is_done { patch.has_row_in(needle.commands, row) }
    }

    // So any row that the needle may travel beneath is in a strip that's still to come.
    invariant every row, is_done in is_sewn { is_done == strips.is_in_any(row, order[..index]) }

    // If the last turn can't lead on to hidden travel, the strip ends without it.
    is_final = index == order.size - 1
    leads_on =
      not is_final and strip.exits.last() is some(link) and patch.links[link].lane is not none
    turns = if is_final or leads_on { strip.exits.size } else { strip.exits.size - 1 }
    exits = strip.exits[..turns]
    entry = go_to_row(edit needle, patch, is_sewn, landing, strip.rows[0], exits)
    stop = if is_final { end } else { none }
    landing = sew_strip(edit needle, patch, strip.rows, exits, entry, stop)
    for i, sewn in strip.rows {
      invariant every row, is_done in is_sewn {
        is_done == (strips.is_in_any(row, order[..index]) or strip.rows[..i].has(row))
      }

      is_sewn[sewn] = true
    }
  }
}

// Sews each of the rows, and leaves it by its link in `exits`. If the last has one too, this
// returns where that leads. Otherwise the needle stays on that row, at `stop` or else at its far
// end.
fn sew_strip(
  edit needle: Needle,
  patch: Patch,
  rows: [Size],
  exits: [Size],
  entry: Spot,
  stop: Spot?,
) -> Spot? {
  proved require patch.has_needle(needle, entry) and needle.color == patch.color
  proved require rows.first() == entry.row and leads_along(rows, exits, patch)
  proved require if stop is some(spot) {
    patch.has(spot) and rows.last() == spot.row and exits.size < rows.size
  }

  claim patch.may_have_needle(needle, result) and patch.may_have_needle(needle, stop)
  claim needle.continues(old needle)
  claim every row in rows { patch.has_row_in(needle.commands, row) }

  var at = entry
  for i, row in rows {
    // Each turn leaves the needle on the next row of the strip.
    invariant patch.has_needle(needle, at) and i <= exits.size
    invariant i == rows.size or at.row == rows[i]

    invariant every done in rows[..i] { patch.has_row_in(needle.commands, done) }

    is_last = i == exits.size
    turn = if is_last { none } else { turn_from(patch, at, exits[i]) }
    leave_at = if is_last { stop?.u } else { turn?.from }
    sew_row(edit needle, patch, at, leave_at else ends_from(patch.rows[row].sewn, at.u).1)
    if is_last { return none }

    if turn is some(step) {
      needle.sew_to(patch.point(step.to), :fill)
      at = step.to
    } else {
      at = jump_to_row(edit needle, patch, patch.links[exits[i]].other(row), exits[i + 1..])
    }
  }

  at
}

// Takes the needle to an end of the row, by hidden travel if it can. `exits` has the links that
// it's to turn by from there.
fn go_to_row(
  edit needle: Needle,
  patch: Patch,
  is_sewn: [Bool],
  from: Spot?,
  row: Size,
  exits: [Size],
) -> Spot {
  proved require patch.may_have_needle(needle, from)
  claim result.row == row and patch.has_needle(needle, result)
  claim needle.continues(old needle)
  claim before travel.follow(_, _, route, _) { route.avoids(is_sewn) }

  sewn = patch.rows[row].sewn
  if from is some(start)
      and travel.find(patch, is_sewn, start, spot => {
        if spot.row == row { ends_from(sewn, spot.u).0 } else { none }
      }) is some(route) {
    travel.follow(edit needle, patch, route, :travel)
    return route.to
  }

  jump_to_row(edit needle, patch, row, exits)
}

// Picks the end of the row from which the needle gets farther without another trim.
fn jump_to_row(edit needle: Needle, patch: Patch, row: Size, exits: [Size]) -> Spot {
  proved require needle.machine == patch.machine
  claim result.row == row and patch.has_needle(needle, result)
  claim needle.continues(old needle)

  sewn = patch.rows[row].sewn
  (start, end) = (Spot { row, u: sewn.start }, Spot { row, u: sewn.end })
  spot = if count_turns(patch, end, exits) > count_turns(patch, start, exits) { end } else { start }
  needle.jump_to(patch.point(spot))
  spot
}

fn count_turns(patch: Patch, entry: Spot, exits: [Size]) -> Size {
  var at = entry
  for i, link in exits {
    turn = turn_from(patch, at, link) else return i
    at = turn.to
  }

  exits.size
}

// Returns a row's nearer end, and then its farther one.
fn ends_from(row: Span, u: Int) -> (Int, Int) {
  if u <= row.middle() { (row.start, row.end) } else { (row.end, row.start) }
}

// Where the needle leaves the row that it has entered, and where it lands on the next.
data Step { from: Int, to: Spot }

// The needle goes twice over what's beyond the turn on each row, so there's no turn if that would
// show.
fn turn_from(patch: Patch, entry: Spot, exit: Size) -> Step? {
  claim if patch.touches(exit, entry.row) and result is some(step) {
    patch.has(Spot { ..entry, u: step.from })
      and patch.has(step.to)
      and step.to.row == patch.links[exit].other(entry.row)
  }

  link = patch.links[exit]
  (near, far) = ends_from(patch.rows[entry.row].sewn, entry.u)
  turn = if near <= far { link.turn_at_end } else { link.turn_at_start }
  (from, to) = if entry.row == link.lower {
    (turn.on_lower, turn.on_upper)
  } else {
    (turn.on_upper, turn.on_lower)
  }

  next = link.other(entry.row)
  is_unseen = patch.doubling.allows(entry.row, spans.between(from, far))
    and patch.doubling.allows(next, spans.between(to, ends_from(patch.rows[next].sewn, to).0))
  if is_unseen { Step { from, to: Spot { row: next, u: to } } } else { none }
}

// Sews a whole row, starting and ending anywhere on it.
fn sew_row(edit needle: Needle, patch: Patch, entry: Spot, exit: Int) {
  proved require patch.has_needle(needle, entry) and patch.has(Spot { ..entry, u: exit })
  proved require needle.color == patch.color
  claim patch.has_needle(needle, Spot { ..entry, u: exit })
  claim needle.continues(old needle) and patch.has_row_in(needle.commands, entry.row)

  passes = passes_over(patch.rows[entry.row].sewn, entry.u, exit)
  for i, pass in passes {
    invariant patch.has_needle(needle, Spot {
      ..entry,
      u: if i == 0 { entry.u } else { passes[i - 1].to },
    })

    invariant needle.continues(old needle)
    invariant every done in passes[..i] {
      has_ends(
        needle.commands,
        patch.color,
        patch.point_at(entry),
        patch.point_at(Spot { ..entry, u: done.to }),
      )
    }

    sew_along(edit needle, patch, entry.row, pass.from, pass.to, pass.purpose)
  }
}

data Pass { from: Int, to: Int, purpose: Purpose }

// To get to either end, the needle travels along a part of the row that it's about to cover.
fn passes_over(row: Span, entry: Int, exit: Int) -> [Pass; 4] {
  proved require row.has(entry) and row.has(exit)
  claim result[0].from == entry and result[3].to == exit
  claim every i, pass in result {
    row.has(pass.to) and (i == 0 or pass.from == result[i - 1].to)
  }

  claim (any pass in result { pass.to == row.start }) and any pass in result { pass.to == row.end }

  // The last thread over every part of the row is fill.
  claim every cell in row.start..row.end {
    result.last_where(pass => min(pass.from, pass.to) <= cell < max(pass.from, pass.to))?.purpose
      == :fill
  }

  (near, far) = ends_from(row, entry)
  [
    Pass { from: entry, to: near, purpose: :travel },
    Pass { from: near, to: exit, purpose: :fill },
    Pass { from: exit, to: far, purpose: :travel },
    Pass { from: far, to: exit, purpose: :fill },
  ]
}

fn sew_along(edit needle: Needle, patch: Patch, row: Size, from: Int, to: Int, purpose: Purpose) {
  proved require patch.has_needle(needle, Spot { row, u: from }) and patch.has(Spot { row, u: to })
  claim patch.has_needle(needle, Spot { row, u: to }) and needle.continues(old needle)
  claim has_ends(needle.commands, needle.color, (old needle).position(), needle.position())

  offset = offset_of(patch.texture, patch.rows[row].v.floor_div(patch.spacing), patch.stitch_length)
  holes = needle_holes(from, to, offset, patch.stitch_length)
  for u in holes { needle.sew_to(patch.point(Spot { row, u }), purpose) }
}

// Holes are on a grid that's shared by the whole shape, so that no seam shows between strips. One
// that would leave a very short stitch at either end is skipped.
fn needle_holes(from: Int, to: Int, offset: Int, length: RowStitchLength) -> List<Int> {
  claim result.last() == to and every u in result { min(from, to) <= u <= max(from, to) }

  var holes = List<Int>()
  if spans.between(from, to).inset(length / 5) is some(inner) {
    var u = inner.start + (offset - inner.start).floor_mod(length)
    while u <= inner.end {
      holes.push(u)
      u += length
    }
  }

  if to < from { holes.reverse() }
  holes.push(to)
  holes
}

// Returns how far a line's needle holes are shifted.
fn offset_of(texture: Texture, line: Int, length: Int) -> Int {
  quarters = match texture {
    :twill => line.floor_mod(4)
    :brick => 2 * line.floor_mod(2)
    :chevron => (line.floor_mod(12) - 6).abs()
  }

  quarters * length / 4
}

// Says that each row, or each but the last, is left by one of its own links, which leads to the
// next.
spec fn leads_along(rows: [Size], exits: [Size], patch: Patch) -> Bool {
  rows.size - 1 <= exits.size <= rows.size and every i, exit in exits {
    patch.touches(exit, rows[i])
      and (i + 1 == rows.size or patch.links[exit].other(rows[i]) == rows[i + 1])
  }
}
