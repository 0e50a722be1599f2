// Cuts a shape's rows down to the parts that are needed. That's done once they've been laid and
// widened, so what remains lies just where it would have, and a cut is never taken for a hole.

part of patch

// `needed_by` says which spans of a row's line still need its thread.
pub fn remains_of(
  shape: Shape,
  fabric: Fabric,
  machine: Machine,
  needed_by: pure fn(Row) -> List<Span>,
) -> List<Patch> {
  spec rows = draft_of(shape, fabric, machine).rows
  claim every patch in result {
    patch.has_settings(shape, Frame(shape.angle), stitch_length_for(shape, machine), machine)
  }

  // There's no thread where the whole shape would have had none.
  claim every patch in result {
    every part in patch.rows {
      any row in rows { part.is_part_of(row) }
    }
  }

  // All the thread that's needed stays.
  claim every row in rows {
    every cell in row.sewn.start..row.sewn.end {
      if covers(needed_by(row), cell) {
        any patch in result {
          any part in patch.rows { part.v == row.v and part.has_cell(cell) }
        }
      }
    }
  }

  whole = draft_of(shape, fabric, machine)
  margins = Margins { pull: fabric.pull, radius: machine.outer_radius(), spacing: shape.spacing }

  parts = whole.rows.map(row => row.parts_for(needed_by(row), margins))
  cut = whole.split_into(parts)
  prove every i, row in rows {
    every cell in row.sewn.start..row.sewn.end {
      if covers(needed_by(row), cell) {
        (any part in parts[i] { part.has_cell(cell) })
          and any part in cut.rows { part.v == row.v and part.has_cell(cell) }
      }
    }
  }

  cut.patches(shape, machine)
}

// The lengths by which a row goes past what's needed. The radius is half the thread's width.
type Margins { pull: design.Allowance, radius: Size, spacing: Spacing }

fn Row.parts_for(self, needed: [Span], margins: Margins) -> List<Row> {
  claim every part in result { part.is_part_of(self) and part.links.is_empty() }
  claim every cell in @sewn.start..@sewn.end {
    if covers(needed, cell) {
      any part in result { part.has_cell(cell) }
    }
  }

  kept = spans.union(needed.map(span => @stretch_for(span, margins)))
  spans.within(kept, @sewn).map(sewn => {
    // A cut end is half a thread past the drawn part, so that rows which meet there have a lane.
    core = sewn.core(margins.radius)
    start = if sewn.start == @sewn.start { sewn.start } else { core.start }
    end = if sewn.end == @sewn.end { sewn.end } else { core.end }
    Row { v: @v, drawn: @drawn.nearest_part(Span { start, end }), sewn }
  })
}

// Returns the thread to keep for one span.
fn Row.stretch_for(self, needed: Span, margins: Margins) -> Span {
  claim result.holds(@sewn.nearest_part(needed.outset(margins.pull)))

  Margins { pull, radius, spacing } = margins
  drawn = @drawn.nearest_part(needed)

  // It's a thread's width long, as any row is. At a row's end, it's moved in to make room for that,
  // but by no more than the spacing, which limits how far a row may go into a hidden place.
  neck = @sewn.core(min(radius, spacing)).nearest_part(needed).outset(radius)
  var stretch = @sewn.nearest_part(needed.outset(pull).joined(neck).joined(drawn))

  // At the shape's own edge, the row ends where it did.
  if drawn.start == @drawn.start { stretch.start = @sewn.start }
  if drawn.end == @drawn.end { stretch.end = @sewn.end }
  stretch
}

// `parts` has a list for each row. Two parts get a gate if both reach their rows' door.
fn Draft.split_into(self, parts: [List<Row>]) -> Draft {
  proved require parts.size == @rows.size
  proved require every i, its in parts {
    every part in its { part.is_part_of(@rows[i]) }
  }

  claim every its in parts {
    every part in its { result.rows.has(part) }
  }

  claim every part in result.rows {
    any its in parts { its.has(part) }
  }

  claim every spacing: Int {
    if every gate in @gates { gate.is_between(@rows, spacing) } {
      every gate in result.gates { gate.is_between(result.rows, spacing) }
    }
  }

  var rows = List<Row>(), firsts = List<Size>()
  for at, its in parts {
    invariant firsts.size == at and are_listed(parts, firsts, rows)

    firsts.push(rows.size)
    rows.extend(its)
  }

  var gates = List<Gate>()
  for gate in @gates {
    for i, lower in parts[gate.lower] {
      way = lower.drawn.overlap(gate.door) else continue
      uppers = parts[gate.upper]
      for j in uppers.partition_point(upper => upper.drawn.end < way.start)..uppers.size {
        door = way.overlap(uppers[j].drawn) else break
        seam = spans.within(gate.seam, lower.drawn.joined(uppers[j].drawn))
        gates.push(Gate {
          lower: firsts[gate.lower] + i,
          upper: firsts[gate.upper] + j,
          door,
          seam,
        })
      }
    }
  }

  Draft { rows, gates, density: @density }
}

spec fn Row.is_part_of(self, whole: Row) -> Bool {
  @v == whole.v and whole.sewn.holds(@sewn) and whole.drawn.holds(@drawn)
}

spec fn Row.has_cell(self, cell: Int) -> Bool { @sewn.start <= cell < @sewn.end }

// Says that each list of parts is in `rows`, from its place in `firsts`.
spec fn are_listed(parts: [List<Row>], firsts: [Size], rows: [Row]) -> Bool {
  firsts.size <= parts.size and every i, first in firsts {
    first + parts[i].size <= rows.size and every j, part in parts[i] { rows[first + j] == part }
  }
}
