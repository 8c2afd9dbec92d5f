// The lengths of legs, in steps that vectors can take.
part of lengths

// Vectors can only convert a float to an integer that's below 2^30. A leg has fewer ticks than that
// if it's within this many units each way.
pub const short_reach = 700_000

pub spec fn is_short(from: Point, to: Point) -> Bool {
  -short_reach <= Int(to.x) - from.x <= short_reach
    and -short_reach <= Int(to.y) - from.y <= short_reach
}

// The same as `between` for a short leg, with no loop, so that vectors can use it. Floats give the
// nearest tick, and integers say whether that's enough.
pub inline fn of_short(from: Point, to: Point) -> Ticks {
  proved require is_short(from, to)
  claim result == leg(from, to)

  offset = from.offset_to(to)
  proof short_legs_fit(from, to)
  near = nearest_narrow(rough_ticks(offset))
  proof is_one_of_two(leg(from, to), rough_ticks(offset), near)
  near + Int(near * near < square_of(offset) *% squared_unit)
}

proof fn short_legs_fit(from: Point, to: Point) {
  require is_short(from, to)
  claim squared_ticks(from, to) < 1 << 60, leg(from, to) < 1_050_000_000
}

// The same for any leg, and a little slower.
pub inline fn of_long(from: Point, to: Point) -> Ticks {
  claim result == leg(from, to)

  offset = from.offset_to(to)
  near = nearest_whole(rough_ticks(offset))
  proof is_one_of_two(leg(from, to), rough_ticks(offset), near)

  // Both products may overflow, but they're so close that their difference is right.
  prove -(1 << 44) < near * near - square_of(offset) * squared_unit < (1 << 44)
  excess = (near *% near) -% (square_of(offset) *% squared_unit)
  near + Int(excess < 0)
}

// A quicker test, which is true whenever the leg is shorter than `length`. There's then a whole
// tick to spare, which is far more than the floats' rounding.
pub inline fn may_be_under(from: Point, to: Point, length: Int) -> Bool {
  claim if leg(from, to) < length { result }

  offset = from.offset_to(to)
  proof has_a_tick_to_spare(square_of(offset), rough_square(offset), length)
  rough_square(offset) * F64(squared_unit) < F64(length) * F64(length).abs()
}

proof fn has_a_tick_to_spare(square: Square, rough: F64, length: Int) {
  require is_close(rough, square), Int.min_value() <= length <= Int.max_value()
  claim if length > 0 and square * squared_unit <= (length - 1) * (length - 1) {
    rough * F64(squared_unit) < F64(length) * F64(length).abs()
  }
}

type Square = Int where 0 <= it <= 2 * max_offset * max_offset

inline fn square_of(offset: Offset) -> Square {
  Int(offset.x) * Int(offset.x) + Int(offset.y) * Int(offset.y)
}

inline fn rough_square(offset: Offset) -> F64 {
  claim is_close(result, square_of(offset))

  F64(offset.x).mul_add(F64(offset.x), F64(offset.y) * F64(offset.y))
}

spec fn is_close(rough: F64, square: Square) -> Bool {
  0.0 <= rough <= 1e19 and (rough - F64(square)).abs() <= 1e-15 * F64(square)
}

inline fn rough_ticks(offset: Offset) -> F64 {
  spec root = root_of(square_of(offset) * squared_unit)
  claim 0 <= root < 3_000_000_000_000, 0.0 <= result <= 4e12
  claim F64(root) - 1.1 <= result <= F64(root) + 0.1

  proof float_root_is_close(square_of(offset), rough_square(offset), root)
  rough_square(offset).sqrt() * F64(ticks_per_unit)
}

proof fn float_root_is_close(square: Square, rough: F64, root: Int) {
  require is_close(rough, square), is_root_of(square * squared_unit, root)
  claim root < 3_000_000_000_000
  claim F64(root) - 1.1 <= rough.sqrt() * F64(ticks_per_unit) <= F64(root) + 0.1
}

proof fn is_one_of_two(root: Int, ticks: F64, near: Int) {
  require 0 <= root < 1 << 42, 0 <= near < 1 << 42, 0.0 <= ticks <= 4e12
  require F64(root) - 1.1 <= ticks <= F64(root) + 0.1, (F64(near) - ticks).abs() <= 0.6
  claim root - 1 <= near <= root
}

inline fn nearest_narrow(ticks: F64) -> Int {
  proved require 0.0 <= ticks <= 1.07e9
  claim (F64(result) - ticks).abs() <= 0.6, 0 <= result <= 1 << 30

  Int(i32((ticks + 0.5).to_int_clamped(0, 1 << 30)))
}

// It's converted in two halves, each of which is narrow enough for vectors.
inline fn nearest_whole(ticks: F64) -> Int {
  proved require 0.0 <= ticks <= 4e12
  claim (F64(result) - ticks).abs() <= 0.6, 0 <= result < (1 << 42)

  high = i32((ticks / F64(1 << 21)).to_int_clamped(0, 1 << 22))
  low = i32((ticks - F64(high) * F64(1 << 21) + 0.5).to_int_clamped(0, 1 << 22))
  Int(high) * (1 << 21) + Int(low)
}
