import ./design { Allowance, Fabric, Shape, Spacing }
import ./drawing { box, ring, workshop }
import ./machine { Point }

fn describe(outline: List<Point>, holes: List<List<Point>> = []) -> Text {
  piece = patch.patches_of(Shape { color: 0, outline, holes }, Fabric { pull: 200 }, workshop)[0]
  runs_of(piece, Underlay { spacing: 2_000, inset: 400 })
    .map(run => {
      "{run.from.u}: {piece.place(run.from).v}-{piece.place(run.to).v}"
    })
    .join(", ")
}

test "columns are inset from every edge" {
  expect describe(box(-500, 0, 6_600, 4_000)) == "2000: 600-3400, 4000: 600-3400, 6000: 600-3400"
}

test "a column stops short of a hole, and the narrow parts beside it get their own lines" {
  expect describe(box(-3_000, 0, 3_000, 8_000), [box(-700, 3_200, 700, 4_800)])
    == "-2000: 600-2600, 0: 600-2600, 2000: 600-2600, -1850: 3400-4600, 1850: 3400-4600, "
      + "-2000: 5400-7400, 0: 5400-7400, 2000: 5400-7400"
}

test "a stroke between two columns gets a line along its middle, and a hairline gets none" {
  expect describe(box(200, 0, 1_600, 4_000)) == "900: 600-3400"
  expect describe(box(200, 0, 800, 4_000)) == ""
}

// Returns each spine's corners.
fn spines_in(
  outline: List<Point>,
  holes: List<List<Point>> = [],
  spacing: Spacing = 400,
  inset: Allowance = 500,
) -> Text {
  shape = Shape { color: 0, outline, holes, spacing }
  piece = patch.patches_of(shape, Fabric { pull: 200 }, workshop)[0]
  underlay = Underlay { spacing: 2_000, inset }
  spines_for(piece, underlay, runs_of(piece, underlay))
    .map(spine => {
      spots =
        [spine.from] + spine.crossings.map(each => Spot { row: each.to, u: each.u }) + [spine.to]
      spots.map(spot => "{spot.u},{piece.place(spot).v}").join(" ")
    })
    .join("; ")
}

test "a stroke along the rows gets a spine, if it has room for the inset and its fill is dense" {
  expect spines_in(box(0, 0, 9_000, 2_000)) == "700,1000 8300,1000"
  expect spines_in(box(0, 0, 9_000, 1_600)) == ""
  expect spines_in(box(0, 0, 9_000, 9_000), spacing: 401) == ""
}

test "a spine steps from row to row to follow a stroke" {
  expect spines_in(ring([(0, 0), (12_000, 1_200), (12_000, 3_400), (0, 2_200)]))
    == "700,900 850,1300 4000,1700 8000,2100 11300,2100"
}

test "a wide area gets no spine, and a stroke's begins where the columns leave off" {
  expect spines_in(box(-2_690, 0, 8_690, 9_000)) == ""
  expect spines_in(box(0, 0, 15_000, 6_000), [box(5_000, 2_000, 16_000, 7_000)])
    == "6200,1000 14300,1000"
}

test "each of two strokes that lie close together gets its own spine" {
  expect spines_in(box(0, 0, 15_000, 3_200), [box(800, 1_200, 16_000, 2_000)], inset: 400)
    == "600,600 14400,600; 1516,2600 14400,2600"
}
