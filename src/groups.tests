import ./plain { wall }

test "a shadow covers what's behind a wall, but not what's in line with its ends" {
  shadow = Shadow.of(each(wall(-1, 2, 1, 2), wall(1, 2, -1, 2)), Point(0, 0))
  expect shadow.covers_all(Bounds { low: Point(-1, 3), high: Point(1, 9) })
  expect not shadow.covers(each(Point(0, 1), Point(0, 2), Point(2, 4), Point(-2, 4), Point(0, -3)))
}

test "a wall that's seen edge on casts no shadow" {
  expect not Shadow.of(wall(1, 0, -1, 0), Point(0, 0)).covers(each(Point(0, -1), Point(0, 1)))
}
