test "a side view turns left at a positive bend, and right at a negative one" {
  view = Part { flanges: [30, 40, 20, 100], bends: [90, -90, -30] }.side_view()
  expect view.map(it => (it.x, it.y))
    == [(0, 0), (30_000, 0), (30_000, 40_000), (50_000, 40_000), (136_602, -10_000)]
}

test "a part is the same from its other end or turned over, and in no other way" {
  part = Part { flanges: [50, 120, 80, 30], bends: [90, -90, 120] }
  flanges = each<List<Length>>([50, 120, 80, 30], [30, 80, 120, 50], [50, 80, 120, 30])
  bends = each<List<Angle>>(
    [90, -90, 120],
    [-90, 90, -120],
    [120, -90, 90],
    [-120, 90, -90],
    [90, 90, 120],
  )
  is_forward = flanges[1] == 120 and bends[0].abs() == 90 and bends[0] != bends[1]
  is_backward = flanges[0] == 30 and bends[0].abs() == 120
  expect part.is_same_as(Part { flanges, bends }) == (is_forward or is_backward)
  expect not part.is_same_as(Part { flanges: [50, 120, 80], bends: [90, -90] })
}
