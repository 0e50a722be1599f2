import ./drawing { box, ring, workshop }
import ./frame { Place }

const triangle = ring([(1_000, 200), (5_000, 200), (3_000, 1_800)])

fn describe(outline: List<Point>, holes: List<List<Point>> = []) -> Text {
  lines = lay(Shape { color: 0, outline, holes }, Frame(0), workshop)
    .filter(line => not line.spans.is_empty())
  lines
    .map(line => "{line.v}:" + line.spans.map(span => " {span.start}-{span.end}").join(""))
    .join(", ")
}

test "lines are centered on the shape" {
  expect describe(box(0, 0, 900, 1_000)) == "100: 0-900, 500: 0-900, 900: 0-900"
  expect describe(box(0, 0, 900, 50)) == "25: 0-900"
  expect describe([]) == ""
}

test "a tip between two lines goes to the nearer one" {
  spike = ring([(0, 0), (900, 0), (900, 440), (5_000, 450), (900, 460), (900, 800), (0, 800)])
  expect describe(spike) == "200: 0-900, 600: 0-5000"
}

test "a slit between two lines is cut from the nearer one" {
  expect describe(box(0, 0, 4_000, 1_200), [box(1_000, 420, 3_000, 500)])
    == "200: 0-4000, 600: 0-800 3200-4000, 1000: 0-4000"
}

test "a slit across the lines is widened, but not through its walls" {
  expect describe(box(0, 0, 4_000, 1_600), [box(1_950, 100, 2_050, 1_300)])
    == "200: 0-4000, 600: 0-1600 2400-4000, 1000: 0-1600 2400-4000, 1400: 0-4000"
  expect describe(box(1_700, 0, 4_000, 1_200), [box(1_950, 500, 2_050, 700)])
    == "200: 1700-4000, 600: 1700-1900 2400-4000, 1000: 1700-4000"
}

test "a tip between two arms of a thin hole isn't cut away" {
  // The arms are 0.7 mm wide, and the tip runs between them along the line at 1,400.
  fork = ring([
    (1_000, 650),
    (5_000, 650),
    (5_000, 1_350),
    (1_100, 1_350),
    (1_100, 1_450),
    (5_000, 1_450),
    (5_000, 2_150),
    (1_000, 2_150),
  ])

  expect describe(box(0, 0, 6_000, 2_800), [fork]).contains("1400: 0-800 1200-4800 5200-6000")
}

test "a wide hole is left as it is" {
  expect describe(box(0, -400, 6_000, 2_000), [triangle])
    == "-200: 0-6000, 200: 0-1000 5000-6000, 600: 0-1500 4500-6000, 1000: 0-2000 4000-6000, "
      + "1400: 0-2500 3500-6000, 1800: 0-6000"
}

test "a hole's wall is kept, even if no line crosses it" {
  expect describe(box(0, 0, 6_000, 2_000), [triangle])
    .starts_with("200: 0-6000, 600: 0-1500 4500-6000")
}

test "a hairline along the hoop's edge is sewn from end to end, inside the hoop" {
  frame = Frame(2)
  hairline = Shape { color: 0, outline: box(-40_000, 49_950, 40_000, 50_000) }
  var sewn = List<Span>()
  for line in lay(hairline, frame, workshop) {
    for span in line.spans {
      ends = [span.start, span.end].map(u => frame.point(Place { u, v: line.v }))
      expect ends.all(end => workshop.reaches(end))
      sewn.push(spans.between(ends[0].x - 20, ends[1].x + 20))
    }
  }

  expect spans.union(sewn).size == 1 and spans.union(sewn)[0].length() >= 80_000
}

test "a tip that ends on the hoop's edge is reached, even if it's past the last line" {
  frame = Frame(86)
  tip = Shape {
    color: 0,
    outline: ring([(-50_000, 0), (-49_300, 9_000), (-50_000, 9_000)]),
    angle: 86,
  }

  ends = lay(tip, frame, workshop).flat_map(line => {
    line.spans.map(span => frame.point(Place { u: span.start, v: line.v }))
  })

  expect ends.any(end => end.squared_distance(tip.outline[0]) <= 400 * 400)
}

test "a corner that only just passes a line's end is added to that line" {
  outline =
    ring([(0, 0), (1_000, 0), (1_000, 300), (5_050, 390), (5_000, 600), (5_000, 800), (0, 800)])
  expect describe(outline) == "200: 0-1000, 600: 0-5050"
}
