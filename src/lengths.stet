// Lengths are whole numbers of ticks, so they add up and compare exactly, in any order.
part quick_lengths

import ./geometry { Offset, Point, max_offset }

// A tick is this fraction of the plan's unit.
pub const ticks_per_unit = 1024

const squared_unit = ticks_per_unit * ticks_per_unit

pub type Ticks = Int where it >= 0

// No two points are farther apart than this.
pub const max_leg = 1 << 42

// The straight distance between two points, rounded up to a whole tick.
pub fn between(from: Point, to: Point) -> Ticks {
  // It's never less than the true distance, and one tick fewer would be.
  claim result * result >= squared_ticks(from, to)
  claim result == 0 or (result - 1) * (result - 1) < squared_ticks(from, to)
  claim result == leg(from, to)

  across = Int(to.x - from.x)
  up = Int(to.y - from.y)
  squared_units = across * across + up * up
  squared = i128(squared_units) * squared_unit

  // The float is only a first guess, which the loops correct.
  guess = (F64(squared_units).sqrt() * F64(ticks_per_unit)).ceil()
  var ticks: Ticks = guess.to_int(0, max_leg) else panic("coordinates are within their limit")
  while i128(ticks) * ticks < squared { ticks += 1 }
  while ticks > 0 and i128(ticks - 1) * (ticks - 1) >= squared { ticks -= 1 }
  ticks
}

// The length that `between` gives, for claims to use.
pub spec fn leg(from: Point, to: Point) -> Int { root_of(squared_ticks(from, to)) }

spec fn squared_ticks(from: Point, to: Point) -> Int {
  across = (Int(to.x) - from.x) * ticks_per_unit
  up = (Int(to.y) - from.y) * ticks_per_unit
  across * across + up * up
}

// The square root, rounded up.
pub spec fn root_of(square: Int) -> Int {
  opaque

  claim is_root_of(square, result)

  if square <= 0 { return 0 }
  below = root_of(square - 1)
  if below * below >= square { below } else { below + 1 }
}

spec fn is_root_of(square: Int, root: Int) -> Bool {
  root >= 0 and root * root >= square and (root == 0 or (root - 1) * (root - 1) < square)
}

// A length in whole units, rounded up, so a walk that's over a limit never prints as within it.
pub fn whole_units(length: Ticks) -> Int {
  claim (result - 1) * ticks_per_unit < length <= result * ticks_per_unit

  length.ceil_div(ticks_per_unit)
}

expect between(Point(1, 1), Point(4, 5)) == 5 * 1024
expect between(Point(0, 0), Point(1, 1)) == 1449
expect between(Point(7, 7), Point(7, 7)) == 0

// A float alone would round this one down to exactly 2,000,000,000 units.
expect whole_units(between(Point(-1_000_000_000, 0), Point(1_000_000_000, 1))) == 2_000_000_001
