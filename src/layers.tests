fn layer(color: u32, left: Int, right: Int) -> Layer {
  Layer { color, bounds: Bounds { x: spans.between(left, right), y: spans.between(0, 9) } }
}

test "a color is gathered when nothing is in the way" {
  expect sewing_order([layer(1, 0, 9), layer(2, 10, 19), layer(1, 20, 29), layer(2, 0, 29)])
    == [0, 2, 1, 3]
}

test "a layer waits for those beneath it, even of its own color" {
  expect sewing_order([layer(1, 0, 9), layer(2, 10, 19), layer(1, 15, 29), layer(1, 25, 39)])
    == [0, 1, 2, 3]
}
