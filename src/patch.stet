// A patch is one connected piece of a shape, as rows of thread and the links between them.

part remains

import ./design { Fabric, Shape, Spacing, Texture }
import ./doubling { Doubling }
import ./frame { Frame, Place }
import ./layout { Gate, is_laid }
import ./lines
import ./machine { Command, Machine, Point, has_ends, is_in_hoop }
import ./needle { Needle }
import ./pieces { is_connected, is_like, lists_links }
import ./spans { Span, covers }
import ./survey { Density }
import ./turns { Turn, turn_at }

pub data Row {
  v: Int,
  // The part that's in the shape.
  drawn: Span,
  // The part that's sewn, which is longer by the allowance for pull.
  sewn: Span,
  links: List<Size> = [],
} where sewn.start <= drawn.start and drawn.end <= sewn.end

pub data Link {
  lower: Size,
  upper: Size,
  // Where a thread can cross and be covered by the two rows.
  lane: Span?,
  turn_at_start: Turn,
  turn_at_end: Turn,
}

pub fn Link.other(self, row: Size) -> Size {
  if row == @lower { @upper } else { @lower }
}

// A stitch length, less any room for rounding.
pub type RowStitchLength = Int where 998 <= it <= 100_000

// The rows are in order of v and then u, and the links are in order of their lower rows.
pub type Patch {
  pub readonly machine: Machine,
  pub readonly color: u32,
  pub readonly frame: Frame,
  pub readonly spacing: Spacing,
  pub readonly stitch_length: RowStitchLength,
  pub readonly texture: Texture,
  pub readonly rows: List<Row>,
  pub readonly links: List<Link>,
  pub readonly doubling: Doubling,
}
  claim every row in @rows { @frame.row_fits(row.v, row.sewn, @machine) }
  claim every link in @links { link.is_sound(@rows, @spacing, @machine.thread_width) }
  claim lists_links(@rows, @links) and is_connected(@rows.size, @links)

// A position on one of a patch's rows.
pub data Spot { row: Size, u: Int }

pub fn Patch.is_dense(self) -> Bool { @machine.rows_touch(@spacing) }

pub fn Patch.place(self, spot: Spot) -> Place { Place { u: spot.u, v: @rows[spot.row].v } }

pub fn Patch.point(self, spot: Spot) -> Point {
  claim result == @point_at(spot)
  claim if @has(spot) { is_in_hoop(result, @machine) }

  @frame.point(@place(spot))
}

pub fn patches_of(shape: Shape, fabric: Fabric, machine: Machine) -> List<Patch> {
  spec laid = lines.lay(shape, Frame(shape.angle), machine)
  claim every patch in result {
    patch.has_settings(shape, Frame(shape.angle), stitch_length_for(shape, machine), machine)
  }

  // Each span of each line becomes a row. There are no other rows, and pull closes no gap.
  claim every line in laid {
    every span in line.spans {
      any patch in result {
        any row in patch.rows { row.v == line.v and row.drawn == span }
      }
    }
  }

  claim every patch in result {
    every row in patch.rows { is_laid(row.v, row.drawn, row.sewn, laid, machine) }
  }

  draft_of(shape, fabric, machine).patches(shape, machine)
}

// All of a shape's rows, before they're linked and dealt out to patches.
type Draft { rows: List<Row>, gates: List<Gate>, density: Density }

fn draft_of(shape: Shape, fabric: Fabric, machine: Machine) -> Draft {
  spec laid = lines.lay(shape, Frame(shape.angle), machine)
  claim result.is_sound(Frame(shape.angle), shape.spacing, machine)
  claim every line in laid {
    every span in line.spans {
      any row in result.rows { row.v == line.v and row.drawn == span }
    }
  }

  claim every row in result.rows { is_laid(row.v, row.drawn, row.sewn, laid, machine) }

  frame = Frame(shape.angle)
  all_lines = lines.lay(shape, frame, machine)
  density = survey.density_of(shape, frame, all_lines, machine)
  (slots, gates) = layout.lay_out(all_lines, density, shape.spacing, frame, machine)
  Draft { rows: layout.widen(slots, gates, fabric, machine), gates, density }
}

fn Draft.patches(self, shape: Shape, machine: Machine) -> List<Patch> {
  proved require @is_sound(Frame(shape.angle), shape.spacing, machine)
  claim every patch in result {
    patch.has_settings(shape, Frame(shape.angle), stitch_length_for(shape, machine), machine)
  }

  // No row is lost, and none is made up.
  claim every row in @rows {
    any patch in result {
      any each in patch.rows { is_like(each, row) }
    }
  }

  claim every patch in result {
    every each in patch.rows {
      any row in @rows { is_like(each, row) }
    }
  }

  frame = Frame(shape.angle)
  links = @gates.map(gate => link_through(gate, @rows, @density, machine))
  prove every link in links { link.is_sound(@rows, shape.spacing, machine.thread_width) }

  found = pieces.separate(@rows, links)
  var doublings = doubling.for_pieces(found, @rows, shape, machine)
  spec given = found
  var patches = List<Patch>()
  for at, piece in take found {
    invariant patches.size == at and every i, patch in patches {
      patch.has_settings(shape, frame, stitch_length_for(shape, machine), machine)
        and patch.rows == given[i].rows
    }

    patches.push(Patch {
      machine,
      color: shape.color,
      frame,
      spacing: shape.spacing,
      stitch_length: stitch_length_for(shape, machine),
      texture: shape.texture,
      doubling: replace(edit doublings[at], :anywhere),
      rows: take piece.rows,
      links: take piece.links,
    })
  }

  patches
}

// On slanted rows, rounding both ends of a stitch can lengthen it by nearly 2 micrometers. That
// mustn't take it over the limit, or it would be sewn in two halves.
fn stitch_length_for(shape: Shape, machine: Machine) -> RowStitchLength {
  claim min(shape.stitch_length, machine.max_stitch - 2) <= result <= shape.stitch_length

  min(shape.stitch_length, machine.max_stitch - if shape.angle % 90 == 0 { 0 } else { 2 })
}

fn link_through(gate: Gate, rows: [Row], density: Density, machine: Machine) -> Link {
  claim result.lower == gate.lower and result.upper == gate.upper
  claim if rows[gate.lower].drawn.holds(gate.door) and rows[gate.upper].drawn.holds(gate.door) {
    result.is_sound(rows, rows[gate.upper].v - rows[gate.lower].v, machine.thread_width)
  }

  Link {
    lower: gate.lower,
    upper: gate.upper,
    lane: lane_between(rows[gate.lower], rows[gate.upper], machine),
    turn_at_start: turn_at(:start, gate, rows, density, machine),
    turn_at_end: turn_at(:end, gate, rows, density, machine),
  }
}

fn lane_between(lower: Row, upper: Row, machine: Machine) -> Span? {
  claim if result is some(lane) { is_covered(lane, lower, upper, machine.thread_width) }

  if not machine.rows_touch(upper.v - lower.v) { return none }

  // Pull takes the allowance back, so that's only relied on where the shape itself is too narrow.
  radius = machine.outer_radius()
  drawn = try lower.drawn.overlap(upper.drawn)
  drawn.inset(radius) else (try lower.sewn.overlap(upper.sewn)).inset(radius)
}

pub spec fn Patch.has_settings(
  self,
  shape: Shape,
  frame: Frame,
  stitch_length: Int,
  machine: Machine,
) -> Bool {
  @machine == machine
    and @color == shape.color
    and identical(@frame, frame)
    and @spacing == shape.spacing
    and @texture == shape.texture
    and @stitch_length == stitch_length
}

pub spec fn Patch.point_at(self, spot: Spot) -> Point {
  @frame.point_at(Place { u: spot.u, v: @rows.get(spot.row)?.v else 0 })
}

pub spec fn Patch.has(self, spot: Spot) -> Bool {
  spot.row < @rows.size and @rows[spot.row].sewn.has(spot.u)
}

// Says that the run has a stitch of the patch's color at each end of the row.
pub spec fn Patch.has_row_in(self, run: [Command], row: Size) -> Bool {
  row < @rows.size
    and has_ends(
      run,
      @color,
      @point_at(Spot { row, u: @rows[row].sewn.start }),
      @point_at(Spot { row, u: @rows[row].sewn.end }),
    )
}

pub spec fn Patch.is_sewn_in(self, run: [Command]) -> Bool {
  every row in 0..@rows.size { @has_row_in(run, row) }
}

pub spec fn Patch.touches(self, link: Int, row: Int) -> Bool {
  0 <= link < @links.size and (@links[link].lower == row or @links[link].upper == row)
}

// The needle may also be nowhere on the patch, with no spot to say where.
pub spec fn Patch.may_have_needle(self, needle: Needle, spot: Spot?) -> Bool {
  needle.machine == @machine and if spot is some(known) { @has_needle(needle, known) } else { true }
}

pub spec fn Patch.has_needle(self, needle: Needle, spot: Spot) -> Bool {
  needle.machine == @machine and @has(spot) and needle.position() == @point_at(spot)
}

pub spec fn Link.is_sound(self, rows: [Row], spacing: Int, thread_width: Int) -> Bool {
  if @lower >= rows.size or @upper >= rows.size { return false }
  (lower, upper) = (rows[@lower], rows[@upper])
  upper.v == lower.v + spacing
    and @turn_at_start.is_on(lower, upper)
    and @turn_at_end.is_on(lower, upper)
    and if @lane is some(lane) { is_covered(lane, lower, upper, thread_width) } else { true }
}

// The two rows leave no cloth between them, and each reaches past the whole of a crossing thread.
pub spec fn is_covered(lane: Span, lower: Row, upper: Row, thread_width: Int) -> Bool {
  upper.v - lower.v <= thread_width
    and 2 * (lane.start - max(lower.sewn.start, upper.sewn.start)) >= thread_width
    and 2 * (min(lower.sewn.end, upper.sewn.end) - lane.end) >= thread_width
}

spec fn Draft.is_sound(self, frame: Frame, spacing: Int, machine: Machine) -> Bool {
  (every row in @rows {
    row.links.is_empty() and frame.row_fits(row.v, row.sewn, machine)
  }) and every gate in @gates { gate.is_between(@rows, spacing) }
}
