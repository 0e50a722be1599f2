// Finds the parts of rows that are far from every edge, hole and cut, by the rows around them.

import ./design { Spacing }
import ./patch { Row }
import ./spans { Span }

// Line n is `n * spacing` above the bottom.
pub type Interior { bottom: Int, spacing: Spacing, lines: List<List<Span>> }

// A place is in it if, on each line that's n away, a row runs `margins[n]` past it both ways. The
// rows have to be in order.
pub fn Interior.new(rows: [Row], spacing: Spacing, margins: [Size]) -> Interior {
  depth = margins.size - 1
  (bottom, top) = (rows.first()?.v else 0, rows.last()?.v else 0)
  var drawn = List.filled((top - bottom) / spacing + 1, List<Span>())
  for row in rows { spans.add(edit drawn[(row.v - bottom) / spacing], row.drawn) }

  lines = List.filled_by(drawn.size, i => {
    if i < depth or i + depth >= drawn.size { return [] }
    var line = drawn[i]
    for apart in -depth..=depth {
      margin = margins[apart.abs()]
      line = spans.intersection(line, drawn[i + apart].filter_map(span => span.inset(margin)))
    }

    line
  })

  Interior { bottom, spacing, lines }
}

pub fn Interior.parts_of(self, row: Row) -> List<Span> {
  spans.intersection([row.drawn], @lines[(row.v - @bottom) / @spacing])
}
