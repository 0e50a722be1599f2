type Place = Int where 0 <= it <= 12

fn from_pairs(pairs: [(Place, Place)]) -> List<Span> {
  union(pairs.filter(((a, b)) => a != b).map(((a, b)) => between(a, b)))
}

// The cell n is the stretch from n to n + 1.
fn has_cell(spans: [Span], cell: Int) -> Bool { spans.any(span => span.start <= cell < span.end) }

fn is_tidy(spans: [Span]) -> Bool {
  spans.all(span => span.start < span.end)
    and every i in 1..spans.size { spans[i - 1].end < spans[i].start }
}

test "lists of spans act as sets of cells" (
  first: List<(Place, Place)>,
  second: List<(Place, Place)>,
) {
  a = from_pairs(first)
  b = from_pairs(second)
  expect is_tidy(a) and is_tidy(intersection(a, b)) and is_tidy(difference(a, b))
  for cell in 0..12 {
    expect has_cell(a, cell) == first.any(((p, q)) => min(p, q) <= cell < max(p, q))
    expect has_cell(intersection(a, b), cell) == (has_cell(a, cell) and has_cell(b, cell))
    expect has_cell(difference(a, b), cell) == (has_cell(a, cell) and not has_cell(b, cell))
  }
}

test "removing a span in place gives the difference" (
  pairs: List<(Place, Place)>,
  a: Place,
  b: Place,
) {
  var left = from_pairs(pairs)
  remove(edit left, between(a, b))
  expect left == difference(from_pairs(pairs), from_pairs([(a, b)]))
}

test "adding a span in place gives the union" (pairs: List<(Place, Place)>, a: Place, b: Place) {
  var more = from_pairs(pairs)
  add(edit more, between(a, b))
  expect more == union(from_pairs(pairs) + [between(a, b)])
}

test "an inset can leave a single point, but no less" {
  expect between(0, 10).inset(5) == between(5, 5)
  expect between(0, 10).inset(6) is none
}
