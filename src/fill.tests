test "needle holes keep to the grid in both directions, and away from the ends" {
  expect needle_holes(-3_000, 6_100, 0, 2_000) == [-2_000, 0, 2_000, 4_000, 6_100]
  expect needle_holes(6_100, -3_000, 500, 2_000) == [4_500, 2_500, 500, -1_500, -3_000]
  expect needle_holes(-100, 100, 0, 2_000) == [100]
}

test "no texture puts the needle holes of neighboring rows side by side" {
  texture = each(Texture.all)
  for line in -20..20 {
    expect (offset_of(texture, line, 4_000) - offset_of(texture, line + 1, 4_000)).floor_mod(4_000)
      != 0
  }
}
