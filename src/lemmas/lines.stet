// The terms that the claims in lines.stet use.

part of lines

spec fn Level.is_in_order(self) -> Bool { are_in_order(@above.base) and are_in_order(@reach) }

spec fn Level.is_sound(self, frame: Frame, machine: Machine) -> Bool {
  @is_in_order() and every span in @reach { frame.row_fits(@v, span, machine) }
}

// Says that they're the same lines, and that `lines` have no thread where `others` have none.
spec fn has_no_more(lines: [Line], others: [Line]) -> Bool {
  lines.size == others.size and every i in 0..lines.size {
    lines[i].v == others[i].v and every cell: Int {
      if covers(lines[i].spans, cell) { covers(others[i].spans, cell) }
    }
  }
}

// Says that each line has thread wherever it crosses the shape.
spec fn has_bases(lines: [Line], levels: [Level]) -> Bool {
  lines.size == levels.size and every i in 0..lines.size {
    lines[i].v == levels[i].v and are_in_order(lines[i].spans) and every cell: Int {
      if covers(levels[i].above.base, cell) { covers(lines[i].spans, cell) }
    }
  }
}

spec fn keeps_to_shape(lines: [Line], levels: [Level]) -> Bool {
  lines.size == levels.size and every i in 0..lines.size {
    every cell: Int {
      if covers(lines[i].spans, cell) { is_near_shape(levels, i, cell) }
    }
  }
}

// Says whether the shape is at this cell anywhere from the line before to the line after.
spec fn is_near_shape(levels: [Level], i: Int, cell: Int) -> Bool {
  0 <= i < levels.size
    and (covers(levels[i].above.base, cell)
      or covers(levels[i].above.touched, cell)
      or covers(levels[i].below.touched, cell)
      or (i > 0 and covers(levels[i - 1].above.touched, cell))
      or (i + 1 < levels.size and covers(levels[i + 1].below.touched, cell)))
}

// Says that the first `count` bands between two lines are filled.
spec fn fills_bands(lines: [Line], levels: [Level], count: Int) -> Bool {
  every i in 0..count {
    fills_half(lines, levels, i, i + 1) and fills_half(lines, levels, i + 1, i)
  }
}

// Says that whatever the shape has in half of a band, however thin, has thread on one of the band's
// two lines, if the hoop lets both go there.
spec fn fills_half(lines: [Line], levels: [Level], nearer: Int, farther: Int) -> Bool {
  if not (0 <= nearer < lines.size and 0 <= farther < lines.size and lines.size == levels.size) {
    return false
  }

  half = if nearer < farther { levels[nearer].above.touched } else { levels[nearer].below.touched }
  every cell: Int {
    if covers(half, cell)
        and covers(levels[nearer].reach, cell)
        and covers(levels[farther].reach, cell) {
      covers(lines[nearer].spans, cell) or covers(lines[farther].spans, cell)
    }
  }
}

spec fn are_rising(lines: [Line]) -> Bool {
  every j in 0..lines.size {
    every i in 0..j { lines[i].v < lines[j].v }
  }
}

// Says that wherever `whole` has thread, `lines` have some within a row and a thread's width.
spec fn stays_beside(lines: [Line], whole: [Line], spacing: Int, thread_width: Int) -> Bool {
  every line in whole {
    every cell: Int {
      if covers(line.spans, cell) {
        has_thread_near(lines, line.v, cell, max(spacing, thread_width), thread_width)
      }
    }
  }
}

spec fn has_thread_near(lines: [Line], v: Int, cell: Int, across: Int, along: Int) -> Bool {
  any line in lines {
    (line.v - v).abs() <= across
      and any other: Int { (other - cell).abs() <= along and covers(line.spans, other) }
  }
}

spec fn is_cut(cuts: Map<Int, List<Span>>, line: Int, cell: Int) -> Bool {
  cuts.get(line) is some(cut) and covers(cut, cell)
}

spec fn stays_near(
  lines: [Line],
  cuts: Map<Int, List<Span>>,
  v: Int,
  cell: Int,
  across: Int,
  along: Int,
) -> Bool {
  any j in 0..lines.size {
    (lines[j].v - v).abs() <= across and any other: Int {
      (other - cell).abs() <= along and covers(lines[j].spans, other) and not is_cut(cuts, j, other)
    }
  }
}

spec fn is_anchored(
  lines: [Line],
  cuts: Map<Int, List<Span>>,
  i: Int,
  cut: [Span],
  across: Int,
  along: Int,
) -> Bool {
  0 <= i < lines.size and are_in_order(cut) and every cell: Int {
    if covers(cut, cell) {
      is_cut(cuts, i, cell) and stays_near(lines, cuts, lines[i].v, cell, across, along)
    }
  }
}
