import ./samples { zed }

test "a side view has the sheet, with y running down, and its labels" {
  picture = side_view(zed()).xml()
  expect picture.contains(`points="0,0 400,0 400,-400 800,-400"`)
  expect picture.count(">40<") == 3 and picture.count(">90°<") == 2
  expect picture.contains(">start<") and picture.contains(">2<")
}
