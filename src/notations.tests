test "a walk is rounded up to a tenth of a metre" {
  (unit, length, written) = each(
    ("mm", 0, "0.0"),
    ("mm", 1, "0.1"),
    ("mm", 500 * 1024, "0.5"),
    ("mm", 15_861 * 1024, "15.9"),
    ("mm", 18_000 * 1024, "18.0"),
    ("mm", 18_000 * 1024 + 1, "18.1"),
    ("mm", 999_901 * 1024, "1000.0"),
    ("cm", 500 * 1024, "5.0"),
    ("cm", 500 * 1024 + 1, "5.1"),
    ("cm", Int.max_value(), "90071992547410.0"),
  )

  expect Notation(unit, in_metres: true).walk(length) == written
}

test "a limit has as many decimals as it needs, and at least one" {
  (unit, distance, written) = each(
    ("mm", 1, "0.001"),
    ("mm", 250, "0.25"),
    ("mm", 7005, "7.005"),
    ("mm", 18_000, "18.0"),
    ("mm", 30_500, "30.5"),
    ("mm", 100_000, "100.0"),
    ("mm", 999_999_999_999, "999999999.999"),
    ("cm", 1, "0.01"),
    ("cm", 705, "7.05"),
    ("cm", 1_000_000_000_000, "10000000000.0"),
  )

  expect Notation(unit, in_metres: true).exact(distance) == written
}

expect Notation("mm", in_metres: true).limits(LimitRange { lowest: 9000, highest: 22_860 })
  == "9.0-22.86"

test "only mm and cm can be written as metres" {
  unit = each("m", "MM", "Cm", "dm", "mm.", "mm cm", "millimetres", "units")
  expect Notation(unit, in_metres: true) fails Mistake { line: none, .. }
  expect Notation(unit).unit == unit
}
