import ./plain { wall }

test "a point is left of a line, right of it or on it" {
  expect side(Point(0, 0), Point(4, 0), Point(2, 1)) > 0
  expect side(Point(0, 0), Point(4, 0), Point(2, -1)) < 0
  expect side(Point(0, 0), Point(4, 2), Point(6, 3)) == 0
}

test "the narrowest miss is seen across the whole range of coordinates" {
  far = max_coordinate
  expect side(Point(-far, -far), Point(far, far - 1), Point(far - 1, far - 2)) == -1
  expect side(Point(-far, -far), Point(far, -far), Point(far, far)) == 4 * far * far
}

test "segments that only touch don't cross" {
  level = wall(0, 0, 4, 0)
  expect level.crosses(wall(2, -1, 2, 1))
  touching = each(wall(2, 0, 2, 1), wall(4, -1, 4, 1), wall(3, 0, 9, 0))
  expect level.touches(touching) and not level.crosses(touching)
  expect not level.touches(each(wall(5, 0, 9, 0), wall(5, -1, 5, 1), wall(0, 1, 4, 1)))
}

test "bounds hold every point" {
  bounds = Bounds.around([Point(3, -1), Point(-2, 5), Point(0, 0)])
  expect bounds == Bounds { low: Point(-2, -1), high: Point(3, 5) }
  expect (bounds.width(), bounds.height()) == (5, 6)
}
