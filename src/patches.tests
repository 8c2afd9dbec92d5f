type Leg = Int where 0 <= it < max_float_leg

fn expect_plain_length(across: Int, up: Int) {
  (x, y) = (F64(across * ticks_per_unit), F64(up * ticks_per_unit))
  expect rounded_up_root(x * x + y * y) == lengths.between(Point(0, 0), Point(across, up))
}

test "a leg's length by floats is the plain one's" (across: Leg, up: Leg) {
  expect_plain_length(across, up)
}

test "so it is when the float's root is rounded down to a whole tick" {
  expect_plain_length(49_342_121, 65_838_277)
}
