import ./drawing { box, ring }
import ./frame { Place }

fn scan(outline: [Point], holes: [List<Point>], low: Int, high: Int) -> Band {
  var scanner = Scanner(Frame(0), outline, holes)
  scanner.band(low, high)
}

fn pairs(list: [Span]) -> List<(Int, Int)> { list.map(span => (span.start, span.end)) }

test "a band of a triangle" {
  band = scan(ring([(0, 0), (200, 0), (100, 100)]), [], 10, 30)
  expect pairs(band.base) == [(10, 190)] and pairs(band.touched) == [(10, 190)]
  expect pairs(band.solid) == [(30, 170)]
}

test "a spike that's between the band's edges is found" {
  band = scan(ring([(0, 0), (50, 0), (50, 14), (900, 15), (50, 16), (50, 90), (0, 90)]), [], 10, 30)
  expect pairs(band.base) == [(0, 50)] and pairs(band.solid) == [(0, 50)]
  expect pairs(band.touched) == [(0, 900)]
}

test "holes may overlap, wind either way and stick out" {
  holes = [box(20, 0, 50, 90), box(40, 0, 60, 90).reversed(), box(90, 12, 150, 14)]
  band = scan(box(0, 0, 100, 100), holes, 10, 30)
  expect pairs(band.touched) == [(0, 20), (60, 100)]
  expect pairs(band.solid) == [(0, 20), (60, 90)]
}

test "both halves of an outline that crosses itself are inside" {
  band = scan(ring([(0, 0), (100, 100), (100, 0), (0, 100)]), [], 40, 70)
  expect pairs(band.base) == [(0, 40), (60, 100)] and pairs(band.touched) == [(0, 100)]
  expect pairs(band.solid) == [(0, 30), (70, 100)]
}

test "a hole that shares the outline's edges leaves no sliver, at any angle" {
  outline = ring([(0, 0), (9_000, 3_000), (3_000, 9_000)])
  hole = ring([(0, 0), (3_000, 1_000), (9_000, 3_000), (6_000, 6_000), (3_000, 9_000)])
  for degrees in 0..180 {
    var scanner = Scanner(Frame(degrees), outline, [hole])
    expect scanner.band(-20_000, 20_000).touched.is_empty()
  }
}

// The answer mustn't depend on which is first.
fn overlap(a: [Point], b: [Point], holes_in_a: [List<Point>] = []) -> Bool {
  all = spans.between(-100_000, 100_000)
  answer = share_area(all, all, frame => (Scanner(frame, a, holes_in_a), Scanner(frame, b, [])))
  expect answer
    == share_area(all, all, frame => (Scanner(frame, b, []), Scanner(frame, a, holes_in_a)))
  answer
}

test "shapes that only meet don't overlap, but a micrometer more does" {
  square = box(0, 0, 900, 900)
  expect not overlap(
    square,
    each(box(900, 0, 1_500, 400), box(0, 900, 400, 1_500), box(900, 900, 1_500, 1_500)),
  )
  expect overlap(square, each(box(899, 0, 1_500, 400), box(0, 899, 400, 1_500), square))
}

test "a shape in a hole doesn't overlap, and nor does a spike with no width" {
  (outline, hole) = (box(0, 0, 900, 900), ring([(100, 130), (800, 270), (330, 810)]))
  expect not overlap(outline, hole, [hole]) and overlap(outline, hole)
  expect not overlap(outline, ring([(950, 0), (990, 0), (990, 500), (500, 400), (990, 500)]))
}

test "hairlines overlap where they cross, far from any corner" {
  rising = ring([(0, 0), (1, 0), (9_001, 7_000), (9_000, 7_000)])
  falling = ring([(0, 9_000), (1, 9_000), (9_001, -10), (9_000, -10)])
  level = ring([(100, 500), (8_000, 501), (100, 501)])
  expect overlap(rising, falling) and overlap(box(0, 0, 9_000, 900), level)
}

test "corners that were rounded onto a slanted edge don't overlap it, but deeper ones do" {
  for degrees in 1..90 {
    frame = Frame(degrees)
    turned = [(-9_000, 0, 20_000), (0, 7_000, 3_333), (-4, 7_000, 3_333)].map(
      ((low, high, side)) => {
        box(-side, low, side, high).map(each => frame.point(Place { u: each.x, v: each.y }))
      }
    )

    expect not overlap(turned[0], turned[1]) and overlap(turned[0], turned[2])
  }
}

type Step = Int where 0 <= it <= 6
type Triangle = [(Step, Step); 3]

// It's positive if c is to the left of the line from a to b.
fn side_of(a: Point, b: Point, c: Point) -> Int {
  ((b.x - a.x) * (c.y - a.y) - (b.y - a.y) * (c.x - a.x)).sign()
}

// Says whether the line of some edge of `a` has none of `b` on the side where `a` is.
fn has_edge_between(a: [Point], b: [Point]) -> Bool {
  [(0, 1), (1, 2), (2, 0)].any(((from, to)) => {
    b.all(corner => side_of(a[from], a[to], corner) * side_of(a[0], a[1], a[2]) <= 0)
  })
}

// The coarse grid makes corners and edges coincide.
test "two triangles overlap unless a line parts them" (first: Triangle, second: Triangle) {
  a = first.map(((x, y)) => Point { x: 1_000 * x, y: 1_000 * y })
  b = second.map(((x, y)) => Point { x: 1_000 * x, y: 1_000 * y })
  expect overlap(a, b) == not (has_edge_between(a, b) or has_edge_between(b, a))
}
