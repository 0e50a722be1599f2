// Why each piece is connected.

part of pieces

spec fn are_roots(roots: [Size], count: Int, links: [Link]) -> Bool {
  roots.size == count
    and (every k in 0..count { roots[k] <= k and roots[roots[k]] == roots[k] })
    and (every link in links {
      link.lower < count and link.upper < count and roots[link.lower] == roots[link.upper]
    })
    and every marks: List<Bool> {
      if is_closed(marks, count, links) {
        every k in 0..count { marks[k] == marks[roots[k]] }
      }
    }
}

spec fn are_homes(homes: [Home], pieces: [Piece], rows: [Row], roots: [Size]) -> Bool {
  homes.size <= rows.size
    and homes.size <= roots.size
    and (every k, home in homes {
      home.piece < pieces.size
        and home.row < pieces[home.piece].rows.size
        and is_like(pieces[home.piece].rows[home.row], rows[k])
        and roots[k] <= k
        and homes[roots[k]] == Home { piece: home.piece, row: 0 }
    })
    and every p, piece in pieces {
      piece.rows.size > 0 and every j in 0..piece.rows.size {
        any home in homes { home.piece == p and home.row == j }
      }
    }
}

spec fn has_links(homes: [Home], pieces: [Piece], links: [Link]) -> Bool {
  every link in links {
    link.lower < homes.size
      and link.upper < homes.size
      and homes[link.lower].piece < pieces.size
      and any each in pieces[homes[link.lower].piece].links {
        each.lower == homes[link.lower].row and each.upper == homes[link.upper].row
      }
  }
}

proof fn hangs_together(
  p: Size,
  pieces: [Piece],
  homes: [Home],
  rows: [Row],
  links: [Link],
  roots: [Size],
) {
  require p < pieces.size, homes.size == rows.size, rows.size <= 1 << 48
  require are_roots(roots, rows.size, links),
    are_homes(homes, pieces, rows, roots),
    has_links(homes, pieces, links)
  claim is_connected(pieces[p].rows.size, pieces[p].links)

  spec count = pieces[p].rows.size
  prove every marks: List<Bool> {
    if is_closed(marks, count, pieces[p].links) {
      every i in 0..count { marks[i] == marks[0] }
    }
  } by {
    spec spread = homes.map(home => home.piece == p and marks.get(home.row) == true)
    prove is_closed(spread, rows.size, links)
    prove every k in 0..rows.size { spread[k] == spread[roots[k]] }
  }
}
