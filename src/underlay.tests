import ./design { Fabric, Shape }
import ./drawing { box, workshop }
import ./machine { Point }

fn describe(outline: List<Point>, holes: List<List<Point>> = []) -> Text {
  piece = patch.patches_of(Shape { color: 0, outline, holes }, Fabric { pull: 200 }, workshop)[0]
  runs_of(piece, Underlay { spacing: 2_000, inset: 400 })
    .map(run => {
      "{run.from.u}: {piece.place(run.from).v}-{piece.place(run.to).v}"
    })
    .join(", ")
}

test "columns are inset from every edge" {
  expect describe(box(-500, 0, 6_600, 4_000)) == "2000: 600-3400, 4000: 600-3400, 6000: 600-3400"
}

test "a column stops short of a hole, and the narrow parts beside it get their own lines" {
  expect describe(box(-3_000, 0, 3_000, 8_000), [box(-700, 3_200, 700, 4_800)])
    == "-2000: 600-2600, 0: 600-2600, 2000: 600-2600, -1850: 3400-4600, 1850: 3400-4600, "
      + "-2000: 5400-7400, 0: 5400-7400, 2000: 5400-7400"
}

test "a stroke between two columns gets a line along its middle, and a hairline gets none" {
  expect describe(box(200, 0, 1_600, 4_000)) == "900: 600-3400"
  expect describe(box(200, 0, 800, 4_000)) == ""
}
