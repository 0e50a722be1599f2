// Deals rows and their links out to the connected pieces that they form.

part lemmas/pieces

import graph { UnionFind }

import ./patch { Link, Row }

pub data Piece { rows: List<Row> = [], links: List<Link> = [] }

// Where a row has been put.
data Home { piece: Size, row: Size }

// The rows and the links keep their order, and the pieces are in the order of their first rows.
pub fn separate(rows: [Row], links: [Link]) -> List<Piece> {
  proved require every row in rows { row.links.is_empty() }
  proved require every link in links { link.lower < rows.size and link.upper < rows.size }

  // No row is lost, and no row or link is made up.
  claim every row in rows {
    any piece in result {
      any each in piece.rows { is_like(each, row) }
    }
  }

  claim every piece in result { is_taken_from(piece, rows, links) }
  claim every piece in result {
    lists_links(piece.rows, piece.links) and is_connected(piece.rows.size, piece.links)
  }

  roots = roots_of(rows.size, links)
  var pieces = List<Piece>(), homes = List<Home>()
  for i, row in rows {
    invariant homes.size == i and are_homes(homes, pieces, rows, roots)
    invariant every piece in pieces {
      piece.links.is_empty() and every each in piece.rows { each.links.is_empty() }
    }

    if roots[i] == i { pieces.push(Piece {}) }
    piece = if roots[i] == i { pieces.size - 1 } else { homes[roots[i]].piece }
    homes.push(Home { piece, row: pieces[piece].rows.size })
    pieces[piece].rows.push(row)
  }

  for at, link in links {
    // Each piece has all the links that joined its rows, which is why it's connected.
    invariant has_links(homes, pieces, links[..at])
    invariant are_homes(homes, pieces, rows, roots)
    invariant every piece in pieces {
      lists_links(piece.rows, piece.links) and is_taken_from(piece, rows, links)
    }

    (lower, upper) = (homes[link.lower], homes[link.upper])
    pieces[lower.piece].add(Link { ..link, lower: lower.row, upper: upper.row })
  }

  prove every p in 0..pieces.size { is_connected(pieces[p].rows.size, pieces[p].links) } by {
    hangs_together(p, pieces, homes, rows, links, roots)
  }

  pieces
}

fn Piece.add(edit self, link: Link) {
  proved require link.lower < @rows.size and link.upper < @rows.size
  proved require lists_links(@rows, @links)
  claim lists_links(@rows, @links) and @links == old @links + [link]
  claim @rows.size == old @rows.size
    and every i in 0..@rows.size { is_like(@rows[i], (old @rows)[i]) }

  @rows[link.lower].links.push(@links.size)
  @rows[link.upper].links.push(@links.size)
  @links.push(link)
}

// Returns the first row of each row's piece.
fn roots_of(count: Size, links: [Link]) -> List<Size> {
  proved require every link in links { link.lower < count and link.upper < count }
  claim are_roots(result, count, links)

  var sets = UnionFind()
  for at, link in links {
    invariant every each in links[..at] {
      sets.smallest_in_set(each.lower) == sets.smallest_in_set(each.upper)
    }

    invariant every marks: List<Bool> {
      if is_closed(marks, count, links) {
        every k in 0..count { marks[k] == marks[sets.smallest_in_set(k)] }
      }
    }

    _ = sets.union(link.lower, link.upper)
  }

  sets.labels(count)
}

pub spec fn is_like(a: Row, b: Row) -> Bool {
  a.v == b.v and a.drawn == b.drawn and a.sewn == b.sewn
}

pub spec fn is_taken_from(piece: Piece, rows: [Row], links: [Link]) -> Bool {
  (every each in piece.rows {
    any row in rows { is_like(each, row) }
  })
    and every each in piece.links {
      any link in links { is_moved(each, piece.rows, link, rows) }
    }
}

pub spec fn is_moved(a: Link, a_rows: [Row], b: Link, b_rows: [Row]) -> Bool {
  a.lower < a_rows.size
    and a.upper < a_rows.size
    and b.lower < b_rows.size
    and b.upper < b_rows.size
    and is_like(a_rows[a.lower], b_rows[b.lower])
    and is_like(a_rows[a.upper], b_rows[b.upper])
    and a.lane == b.lane
    and a.turn_at_start == b.turn_at_start
    and a.turn_at_end == b.turn_at_end
}

// Says that each row lists the links that touch it, and no others.
pub spec fn lists_links(rows: [Row], links: [Link]) -> Bool {
  (every i, row in rows {
    every index in row.links {
      index < links.size and (links[index].lower == i or links[index].upper == i)
    }
  })
    and every index, link in links {
      link.lower < rows.size
        and link.upper < rows.size
        and rows[link.lower].links.has(index)
        and rows[link.upper].links.has(index)
    }
}

// Says that no link leads from a marked row to one that isn't marked.
pub spec fn is_closed(marks: [Bool], count: Int, links: [Link]) -> Bool {
  marks.size == count and every link in links {
    link.lower < count and link.upper < count and marks[link.lower] == marks[link.upper]
  }
}

// Says that there are rows, and that they can't be split in two without cutting a link.
pub spec fn is_connected(count: Int, links: [Link]) -> Bool {
  opaque
  count > 0 and every marks: List<Bool> {
    if is_closed(marks, count, links) {
      every i in 0..count { marks[i] == marks[0] }
    }
  }
}
