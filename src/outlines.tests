fn outline(pairs: [(Int, Int)]) -> Outline? { Outline.of(pairs.map(((x, y)) => Point(x, y))) }

test "two points make a rectangle, and an outline may end where it began" {
  expect outline([(4, 0), (0, 3)]) == outline([(0, 0), (4, 0), (4, 3), (0, 3)])
  expect outline([(0, 0), (4, 0), (4, 3), (0, 0)]) == outline([(0, 0), (4, 0), (4, 3)])
  expect outline([(0, 0), (4, 0), (4, 3)])?.edges.size == 3
}

test "an outline has to enclose something, and not meet itself" {
  expect outline([(1, 1)]) is none
  expect outline([(1, 1), (1, 1)]) is none
  expect outline([(0, 0), (0, 5)]) is none
  expect outline([(0, 0), (1, 1), (3, 3)]) is none
  expect outline([(0, 0), (4, 4), (4, 0), (0, 4)]) is none
  expect outline([(0, 0), (6, 0), (4, 0), (4, 4)]) is none
  expect outline([(0, 0), (4, 0), (4, 4), (0, 0), (4, 0), (4, 4)]) is none
}

test "an outline covers its inside and its edges" {
  notched = outline([(0, 0), (8, 0), (8, 6), (4, 2), (0, 6)]) else panic("it's an outline")
  expect notched.covers(each(Point(1, 2), Point(4, 1), Point(4, 2), Point(8, 6), Point(3, 0)))
  expect not notched.covers(each(Point(4, 3), Point(-1, 2), Point(-1, 6), Point(4, 6), Point(9, 0)))
}
