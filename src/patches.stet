// Finds the two shortest walks from each point of a square of the grid, eight points at a time.
import masks
import ./geometry { Offset, Point }
import ./grids { Grid }
import ./lengths { Ticks, ticks_per_unit }
import ./sectors { HalfPlane }
import ./sight_lines { each_bit }
import ./strips { lanes }
import ./walks { Choices, ExitId, Walk }

pub const patch_side = 32
pub const patch_size = patch_side * patch_side

// A set of a patch's points, with a bit for each column of each row.
pub type Stencil = [u32; patch_side]

// The length that stands for no walk at all.
pub const no_way = Int.max_value()

// The length that stands for a point that isn't sampled. No walk can beat it.
pub const not_sampled = -1

// A walk's exit and first turn are kept together in one lane, as its tag.
const no_tag = -1

inline fn tag_of(walk: Walk) -> Int { (Int(walk.exit) << 31) | walk.via }

pub inline fn exit_in(tag: Int) -> Int { tag >> 31 }

// Where a patch is. One at the top or the right of the grid may not be full.
pub data Area { left: Int, bottom: Int, columns: Int, rows: Int, origin: Point, spacing: Int }

pub fn Area.new(grid: Grid, left: Int, bottom: Int) -> Area {
  Area {
    left,
    bottom,
    columns: min(grid.columns.count - left, patch_side),
    rows: min(grid.rows.count - bottom, patch_side),
    origin: Point(grid.columns.at(left), grid.rows.at(bottom)),
    spacing: grid.columns.spacing,
  }
}

pub inline fn Area.point(self, column: Int, row: Int) -> Point {
  Point(@origin.x + column * @spacing, @origin.y + row * @spacing)
}

pub fn Area.middle(self) -> Point {
  geometry.Bounds { low: @origin, high: @point(@columns - 1, @rows - 1) }.middle()
}

// Floats hold a half-plane's depths well enough to find exact columns, while they're below this.
const max_float_depth = 1e15

// Removes the points that aren't in a half-plane around `eye`. Returns false if that's all of them.
pub inline fn Area.trim(self, edit stencil: Stencil, eye: Point, half: HalfPlane) -> Bool {
  depth = half.depth(eye.offset_to(@origin))
  (per_column, per_row) = (-Int(half.along.y) * @spacing, Int(half.along.x) * @spacing)
  (across, up) = (per_column * (@columns - 1), per_row * (@rows - 1))
  if depth + min(across, 0) + min(up, 0) >= 0 { return true }
  if depth + max(across, 0) + max(up, 0) < 0 { return false }

  // Each row starts with a run of columns that are all in, or else all out.
  flip = if per_column > 0 { u32.max_value() } else { 0 }
  (start, rise) = if per_column > 0 { (-1 - depth, -per_row) } else { (depth, per_row) }
  fall = per_column.abs()
  if F64(start).abs() + F64(rise).abs() * F64(patch_side) < max_float_depth {
    // The half keeps each quotient well away from a whole number.
    scale = 1.0 / max(F64(fall), 0.01)
    (first, step) = ((F64(start) + 0.5) * scale + 1.0, F64(rise) * scale)
    var counts = [i32(0); patch_side]
    for row in 0..patch_side {
      counts[row] = i32((first + F64(i32(row)) * step).to_int_clamped(0, patch_side))
    }

    for row in 0..patch_side { stencil[row] &= first_columns(counts[row]) ^ flip }
  } else {
    for row in 0..@rows {
      in_row = start + row * rise
      count = if in_row < 0 { 0 } else if fall == 0 { patch_side } else { in_row / fall + 1 }
      stencil[row] &= first_columns(i32(min(count, patch_side))) ^ flip
    }
  }

  true
}

inline fn first_columns(count: i32) -> u32 {
  if count >= patch_side { u32.max_value() } else { ~(u32.max_value() <<% Int(count & 31)) }
}

// Each point's choices, a row at a time, as the lengths and tags of its best and backup walks.
pub type Patch {
  pub readonly best: [Int; patch_size] = [no_way; patch_size],
  pub readonly backup: [Int; patch_size] = [no_way; patch_size],
  pub readonly best_tag: [Int; patch_size] = [no_tag; patch_size],
  pub readonly backup_tag: [Int; patch_size] = [no_tag; patch_size],
}

pub fn Patch.new() -> Patch { Patch {} }

pub inline fn Patch.reset(edit self, sampled: Stencil) {
  for row in 0..patch_side {
    for column in 0..patch_side {
      at = row * patch_side + column
      length = if (Int(sampled[row]) & (1 << column)) != 0 { no_way } else { not_sampled }
      (@best[at], @backup[at]) = (length, length)
      (@best_tag[at], @backup_tag[at]) = (no_tag, no_tag)
    }
  }
}

// A point's best walk if `rank` is 0, and otherwise its backup.
pub fn Patch.ranked(self, at: Int, rank: Int) -> Walk? {
  (length, tag) = if rank == 0 {
    (@best[at], @best_tag[at])
  } else {
    (@backup[at], @backup_tag[at])
  }

  if tag == no_tag { return none }
  Walk { length, exit: u32(exit_in(tag)), via: u32(tag & 0x7fff_ffff) }
}

// Below this, the square of a leg's length is exact as a float.
const max_float_leg = 1 << 26

// Offers each point of a stencil the walk that goes straight to `corner`, and on from there.
pub inline fn Patch.offer(edit self, area: Area, stencil: Stencil, corner: Point, onward: Walk) {
  Offset { x, y } = corner.offset_to(area.origin)
  if max(Int(x).abs(), Int(y).abs()) + patch_side * area.spacing >= max_float_leg {
    @offer_from_afar(area, stencil, corner, onward)
    return
  }

  (left, bottom) = (F64(x) * F64(ticks_per_unit), F64(y) * F64(ticks_per_unit))
  step = F64(area.spacing) * F64(ticks_per_unit)
  (tag, rest) = (tag_of(onward), Int(onward.length))
  for quarter in 0..patch_side / lanes {
    var across = [0.0; lanes]
    for lane in 0..lanes {
      distance = left + F64(quarter * lanes + lane) * step
      across[lane] = distance * distance
    }

    rows = masks.bitmask_x32(row => (stencil[row] & (u32(0xff) << (quarter * lanes))) != 0)
    each_bit(rows, bit => {
      row = bit & 31
      up = bottom + F64(row) * step
      var legs = [0; lanes]
      for lane in 0..lanes { legs[lane] = rounded_up_root(across[lane] + up * up) }
      @offer_lanes(
        row * patch_side + quarter * lanes,
        stencil[row] >> (quarter * lanes),
        legs,
        rest,
        tag,
      )
    })
  }
}

// The float's root may have been rounded down to a whole number, which the fused product shows.
inline fn rounded_up_root(square: F64) -> Int {
  root = square.sqrt().ceil()
  exact = if root.mul_add(root, -square) < 0.0 { root + 1.0 } else { root }

  // Adding 2^52 leaves a whole number in the low bits, which vectors can read.
  Int((exact + F64(1 << 52)).bits() & ((1 << 52) - 1))
}

fn Patch.offer_from_afar(edit self, area: Area, stencil: Stencil, corner: Point, onward: Walk) {
  for row in 0..area.rows {
    for first in 0..area.columns by lanes {
      wanted = (stencil[row] >> first) & 0xff
      if wanted == 0 { continue }

      var legs = [0; lanes]
      each_bit(wanted, lane => {
        legs[lane] = lengths.between(area.point(first + lane, row), corner)
      })

      @offer_lanes(row * patch_side + first, wanted, legs, onward.length, tag_of(onward))
    }
  }
}

// This is `Choices.offer`, for each of the wanted lanes.
inline fn Patch.offer_lanes(
  edit self,
  first: Int,
  wanted: u32,
  legs: [Int; lanes],
  rest: Int,
  tag: Int,
) {
  require 0 <= first <= patch_size - lanes

  var best = [0; lanes], backup = [0; lanes], best_tag = [0; lanes], backup_tag = [0; lanes]
  for lane in 0..lanes {
    (best[lane], best_tag[lane]) = (@best[first + lane], @best_tag[first + lane])
    (backup[lane], backup_tag[lane]) = (@backup[first + lane], @backup_tag[first + lane])
  }

  for lane in 0..lanes {
    length = if (Int(wanted) & (1 << lane)) != 0 { legs[lane] + rest } else { no_way }
    is_best = length < best[lane]
    is_backup = (length < backup[lane]) & (exit_in(best_tag[lane]) != exit_in(tag))
    (runner_up, its_tag) = if is_best { (best[lane], best_tag[lane]) } else { (length, tag) }
    backup[lane] = if is_backup { runner_up } else { backup[lane] }
    backup_tag[lane] = if is_backup { its_tag } else { backup_tag[lane] }
    best[lane] = if is_best { length } else { best[lane] }
    best_tag[lane] = if is_best { tag } else { best_tag[lane] }
  }

  for lane in 0..lanes {
    (@best[first + lane], @best_tag[first + lane]) = (best[lane], best_tag[lane])
    (@backup[first + lane], @backup_tag[first + lane]) = (backup[lane], backup_tag[lane])
  }
}
