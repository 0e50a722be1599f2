// Makes masks of the cloth that one shape's stitching covers, from all of that shape's patches.

import ./frame { Place }
import ./geometry { Sweep, half_chord }
import ./mask { Mask, grain, rounding }
import ./patch { Patch }
import ./spans { Span }
import ./turns { Turn }

// Returns no more than what the rows cover. The fill has to be dense.
pub fn inside_rows(patches: [Patch]) -> Mask {
  (across, spacing) = (extent_of_rows(patches), patches[0].spacing)
  var slices = List.filled(across.length() / spacing + 1, List<Span>())
  for patch in patches {
    for row in patch.rows { slices[(row.v - across.start) / spacing].push(row.sewn) }
  }

  for edit slice in slices { slice = spans.union(slice.take()) }
  Mask(patches[0].frame, across.start - spacing / 2, spacing, slices)
}

// Returns no less than what the rows cover, with a margin all round.
pub fn around_rows(patches: [Patch], margin: Size = 0) -> Mask {
  radius = patches[0].machine.outer_radius() + margin
  across = extent_of_rows(patches).outset(radius)
  var slices = List.filled(across.length().ceil_div(grain), List<Span>())
  for patch in patches {
    for row in patch.rows {
      v = row.v - across.start
      for i in (v - radius) / grain..(v + radius).ceil_div(grain) {
        distance = spans.between(i * grain, (i + 1) * grain).distance_to(v)
        slices[i].push(row.sewn.outset(half_chord(radius, distance) + 1))
      }
    }
  }

  for edit slice in slices { slice = spans.union(slice.take()) }
  Mask(patches[0].frame, across.start, grain, slices)
}

// Like `around_rows`, but with the turns too, and all that's fenced in between them. Which end of a
// row gets its turn isn't known until it's sewn, so both count.
pub fn around_rows_and_turns(patches: [Patch], margin: Size) -> Mask {
  radius = patches[0].machine.outer_radius() + margin
  var covered = around_rows(patches, margin)
  for patch in patches {
    for link in patch.links {
      across = spans.between(patch.rows[link.lower].v, patch.rows[link.upper].v)
      at_start = sweep_of(link.turn_at_start, across, radius)
      at_end = sweep_of(link.turn_at_end, across, radius)
      covered.add(across.outset(radius), band => {
        spans.between(at_start.left_in(band) - rounding, at_end.right_in(band) + rounding)
      })
    }
  }

  covered
}

// Where a sweep falls short, round the turn's ends, the rows' own masks make up for it.
fn sweep_of(turn: Turn, across: Span, radius: Size) -> Sweep {
  lower = Place { u: turn.on_lower, v: across.start }
  Sweep { lower, upper: Place { u: turn.on_upper, v: across.end }, radius }
}

fn extent_of_rows(patches: [Patch]) -> Span {
  spans.around(patches.flat_map(patch => patch.rows.map(row => row.v))) else panic("it has a row")
}
