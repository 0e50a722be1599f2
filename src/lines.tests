import ./drawing { box, ring, workshop }
import ./frame { Place }

const triangle = ring([(1_000, 200), (3_000, 200), (2_000, 1_200)])

fn describe(outline: List<Point>, holes: List<List<Point>> = []) -> Text {
  lines = lay(Shape { color: 0, outline, holes }, Frame(0), workshop)
  lines
    .map(line => "{line.v}:" + line.spans.map(span => " {span.start}-{span.end}").join(""))
    .join(", ")
}

test "lines are centered on the shape" {
  expect describe(box(0, 0, 900, 1_000)) == "100: 0-900, 500: 0-900, 900: 0-900"
  expect describe(box(0, 0, 900, 50)) == "25: 0-900"
  expect describe([]) == ""
}

test "a tip between two lines goes to the nearer one" {
  spike = ring([(0, 0), (900, 0), (900, 440), (5_000, 450), (900, 460), (900, 800), (0, 800)])
  expect describe(spike) == "200: 0-900, 600: 0-5000"
}

test "a slit between two lines is cut from the nearer one" {
  expect describe(box(0, 0, 4_000, 1_200), [box(1_000, 420, 3_000, 500)])
    == "200: 0-4000, 600: 0-1000 3000-4000, 1000: 0-4000"
}

test "a slit across the lines is widened, and a wide hole is left as it is" {
  expect describe(box(0, 0, 4_000, 1_200), [box(1_950, 100, 2_050, 900)])
    == "200: 0-1600 2400-4000, 600: 0-1600 2400-4000, 1000: 0-4000"
  expect describe(box(0, -400, 4_000, 1_600), [triangle])
    == "-200: 0-4000, 200: 0-1000 3000-4000, 600: 0-1400 2600-4000, 1000: 0-1800 2200-4000, "
      + "1400: 0-4000"
}

test "a hole's walls are kept, even if no line crosses them" {
  expect describe(box(0, 0, 4_000, 1_200), [triangle])
    == "200: 0-4000, 600: 0-1400 2600-4000, 1000: 0-4000"
}

test "a hairline along the hoop's edge is sewn from end to end, inside the hoop" {
  frame = Frame(2)
  hairline = Shape { color: 0, outline: box(-40_000, 49_950, 40_000, 50_000) }
  var sewn = List<Span>()
  for line in lay(hairline, frame, workshop) {
    for span in line.spans {
      ends = [span.start, span.end].map(u => frame.point(Place { u, v: line.v }))
      expect ends.all(end => workshop.reaches(end))
      sewn.push(spans.between(ends[0].x - 20, ends[1].x + 20))
    }
  }

  expect spans.union(sewn).size == 1 and spans.union(sewn)[0].length() >= 80_000
}
