test "a side view turns left at a positive bend, and right at a negative one" {
  view = Part { flanges: [30, 40, 20, 100], bends: [90, -90, -30] }.side_view()
  expect view.map(it => (it.x, it.y))
    == [(0, 0), (30_000, 0), (30_000, 40_000), (50_000, 40_000), (136_602, -10_000)]
}
