type ShortSide = Int where -short_reach <= it <= short_reach

fn expect_plain_length(from: Point, to: Point) {
  length = between(from, to)
  expect of_long(from, to) == length and may_be_under(from, to, length + 1)
}

test "a leg's length by floats is the plain one's" (from: Point, to: Point) {
  expect_plain_length(from, to)
}

test "a short leg's length by floats is the plain one's" (across: ShortSide, up: ShortSide) {
  (from, to) = (Point(0, 0), Point(across, up))
  expect of_short(from, to) == between(from, to)
}

test "a leg's length is the plain one's when the float's root is rounded down to a whole tick" {
  expect_plain_length(Point(0, 0), Point(49_342_121, 65_838_277))
  expect_plain_length(Point(-1_000_000_000, 0), Point(1_000_000_000, 1))
}
