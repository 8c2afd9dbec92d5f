fn segment(x1: Int, y1: Int, x2: Int, y2: Int) -> Segment {
  Segment { from: Point(x1, y1), to: Point(x2, y2) }
}

test "a point is left of a line, right of it or on it" {
  expect side(Point(0, 0), Point(4, 0), Point(2, 1)) > 0
  expect side(Point(0, 0), Point(4, 0), Point(2, -1)) < 0
  expect side(Point(0, 0), Point(4, 2), Point(6, 3)) == 0
}

test "the narrowest miss is seen across the whole range of coordinates" {
  far = max_coordinate
  expect side(Point(-far, -far), Point(far, far - 1), Point(far - 1, far - 2)) == -1
  expect side(Point(-far, -far), Point(far, -far), Point(far, far)) == 4 * far * far
}

test "segments that only touch don't cross" {
  wall = segment(0, 0, 4, 0)
  expect wall.crosses(segment(2, -1, 2, 1))
  touching = each(segment(2, 0, 2, 1), segment(4, -1, 4, 1), segment(3, 0, 9, 0))
  expect wall.touches(touching) and not wall.crosses(touching)
  expect not wall.touches(each(segment(5, 0, 9, 0), segment(5, -1, 5, 1), segment(0, 1, 4, 1)))
}

test "bounds hold every point" {
  bounds = Bounds.around([Point(3, -1), Point(-2, 5), Point(0, 0)])
  expect bounds == Bounds { low: Point(-2, -1), high: Point(3, 5) }
  expect (bounds.width(), bounds.height()) == (5, 6)
}
