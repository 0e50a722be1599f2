import ./drawing { box, ring }

fn scan(outline: [Point], holes: [List<Point>], low: Int, high: Int) -> Band {
  var scanner = Scanner(Frame(0), outline, holes)
  scanner.band(low, high)
}

fn pairs(list: [Span]) -> List<(Int, Int)> { list.map(span => (span.start, span.end)) }

test "a band of a triangle" {
  band = scan(ring([(0, 0), (200, 0), (100, 100)]), [], 10, 30)
  expect pairs(band.base) == [(10, 190)] and pairs(band.touched) == [(10, 190)]
  expect pairs(band.solid) == [(30, 170)]
}

test "a spike that's between the band's edges is found" {
  band = scan(ring([(0, 0), (50, 0), (50, 14), (900, 15), (50, 16), (50, 90), (0, 90)]), [], 10, 30)
  expect pairs(band.base) == [(0, 50)] and pairs(band.solid) == [(0, 50)]
  expect pairs(band.touched) == [(0, 900)]
}

test "holes may overlap, wind either way and stick out" {
  holes = [box(20, 0, 50, 90), box(40, 0, 60, 90).reversed(), box(90, 12, 150, 14)]
  band = scan(box(0, 0, 100, 100), holes, 10, 30)
  expect pairs(band.touched) == [(0, 20), (60, 100)]
  expect pairs(band.solid) == [(0, 20), (60, 90)]
}

test "both halves of an outline that crosses itself are inside" {
  band = scan(ring([(0, 0), (100, 100), (100, 0), (0, 100)]), [], 40, 70)
  expect pairs(band.base) == [(0, 40), (60, 100)] and pairs(band.touched) == [(0, 100)]
  expect pairs(band.solid) == [(0, 30), (70, 100)]
}

test "a hole that shares the outline's edges leaves no sliver, at any angle" {
  outline = ring([(0, 0), (9_000, 3_000), (3_000, 9_000)])
  hole = ring([(0, 0), (3_000, 1_000), (9_000, 3_000), (6_000, 6_000), (3_000, 9_000)])
  for degrees in 0..180 {
    var scanner = Scanner(Frame(degrees), outline, [hole])
    expect scanner.band(-20_000, 20_000).touched.is_empty()
  }
}
