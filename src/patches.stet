// Finds the two shortest walks from each point of a square of the grid, eight points at a time.
import masks
import ./geometry { Coordinate, Point }
import ./grids { Grid }
import ./lengths
import ./stencils { Stencil }
import ./strips { lanes }
import ./walks { ExitId, Walk }

pub const patch_side = 32
pub const patch_size = patch_side * patch_side

// The length that stands for no walk at all.
pub const no_way = Int.max_value()

// The length that stands for a point that isn't sampled. No walk can beat it.
pub const not_sampled = -1

// A walk's exit and first turn are kept together in one lane, as its tag.
const no_tag = -1

inline fn tag_of(walk: Walk) -> Int {
  require walk.via < 1 << 31
  claim exit_in(result) == walk.exit

  (Int(walk.exit) << 31) | walk.via
}

pub inline fn exit_in(tag: Int) -> Int { tag >> 31 }

// Where a patch is, and the coordinates of its columns and rows. One at the top or the right of the
// grid may not be full, and then repeats its last ones.
pub data Area {
  left: Int,
  bottom: Int,
  columns: Int,
  rows: Int,
  x: [Coordinate; patch_side],
  y: [Coordinate; patch_side],
}

pub fn Area.new(grid: Grid, left: Int, bottom: Int) -> Area {
  claim result.left == left, result.columns == min(grid.columns.count - left, patch_side)
  claim result.bottom == bottom, result.rows == min(grid.rows.count - bottom, patch_side)
  claim every column in 0..result.columns { result.x[column] == grid.columns.at(left + column) }
  claim every row in 0..result.rows { result.y[row] == grid.rows.at(bottom + row) }

  columns = min(grid.columns.count - left, patch_side)
  rows = min(grid.rows.count - bottom, patch_side)
  var x = [Coordinate(0); patch_side], y = [Coordinate(0); patch_side]
  for line in 0..patch_side {
    x[line] = Coordinate(grid.columns.at(left + min(line, columns - 1)))
    y[line] = Coordinate(grid.rows.at(bottom + min(line, rows - 1)))
  }

  Area { left, bottom, columns, rows, x, y }
}

pub inline fn Area.point(self, column: Int, row: Int) -> Point {
  Point { x: @x[column], y: @y[row] }
}

inline fn Area.is_near(self, corner: Point) -> Bool {
  claim if result {
    every row in 0..patch_side {
      every column in 0..patch_side { lengths.is_short(corner, @point(column, row)) }
    }
  }

  var reach: u32 = 0
  for line in 0..patch_side {
    reach = max(reach, max((@x[line] - corner.x).abs(), (@y[line] - corner.y).abs()))
  }

  reach <= lengths.short_reach
}

pub fn Area.middle(self) -> Point {
  geometry.Bounds { low: @point(0, 0), high: @point(@columns - 1, @rows - 1) }.middle()
}

// Each point's choices, a row at a time, as the lengths and tags of its best and backup walks.
pub type Patch {
  pub readonly best: [Int; patch_size] = [no_way; patch_size],
  pub readonly backup: [Int; patch_size] = [no_way; patch_size],
  pub readonly best_tag: [Int; patch_size] = [no_tag; patch_size],
  pub readonly backup_tag: [Int; patch_size] = [no_tag; patch_size],
}
  claim every at in 0..patch_size { @is_in_order(at) }

// The backup is no shorter than the best, and is to another exit. A point that isn't sampled has
// neither.
spec fn Patch.is_in_order(self, at: Int) -> Bool {
  not_sampled <= @best[at] <= @backup[at]
    and (@best[at] == not_sampled) == (@backup[at] == not_sampled)
    and (@backup_tag[at] == no_tag or exit_in(@best_tag[at]) != exit_in(@backup_tag[at]))
}

// The length of a point's walk while the given exit is closed.
pub spec fn Patch.shortest(self, at: Int, closed: ExitId?) -> Int {
  if closed is some(exit) and exit == exit_in(@best_tag[at]) { @backup[at] } else { @best[at] }
}

pub proof fn closing_an_exit_never_shortens_a_walk(patch: Patch, at: Int, closed: ExitId) {
  require 0 <= at < patch_size
  claim patch.shortest(at, none) <= patch.shortest(at, closed)
}

pub fn Patch.new() -> Patch { Patch {} }

pub inline fn Patch.reset(edit self, sampled: Stencil) {
  // A sampled point starts with no way out, and nothing is left of the last patch.
  claim every at in 0..patch_size { @is_blank(at, sampled) }

  for row in 0..patch_side {
    for column in 0..patch_side {
      at = row * patch_side + column
      length = if (Int(sampled[row]) & (1 << column)) != 0 { no_way } else { not_sampled }
      (@best[at], @backup[at]) = (length, length)
      (@best_tag[at], @backup_tag[at]) = (no_tag, no_tag)
    }
  }
}

spec fn Patch.is_blank(self, at: Int, sampled: Stencil) -> Bool {
  length = if is_in(sampled, at) { no_way } else { not_sampled }
  @best[at] == length
    and @backup[at] == length
    and @best_tag[at] == no_tag
    and @backup_tag[at] == no_tag
}

pub spec fn is_in(stencil: Stencil, at: Int) -> Bool {
  has_lane(stencil[at / patch_side], at % patch_side)
}

spec fn has_lane(mask: u32, lane: Int) -> Bool { (Int(mask) & (1 << lane)) != 0 }

// A point's best walk if `rank` is 0, and otherwise its backup.
pub fn Patch.ranked(self, at: Int, rank: Int) -> Walk? {
  (length, tag) = if rank == 0 {
    (@best[at], @best_tag[at])
  } else {
    (@backup[at], @backup_tag[at])
  }

  if tag == no_tag { return none }
  Walk { length, exit: u32(exit_in(tag)), via: u32(tag & 0x7fff_ffff) }
}

// Any leg can be added to a walk that's no longer than this.
const max_onward = no_way - lengths.max_leg

// Offers each point of a stencil the walk that goes straight to `corner`, and on from there.
pub inline fn Patch.offer(edit self, area: Area, stencil: Stencil, corner: Point, onward: Walk) {
  require onward.length <= max_onward

  // Whichever exit is closed, each of those points is left the shorter of that walk and its old
  // one. The other points keep theirs.
  claim every at in 0..patch_size {
    if is_in(stencil, at) {
      @has_taken(old self, at, onward.exit, length_by(area, at, corner, onward))
    } else {
      @has_kept(old self, at)
    }
  }

  is_near = area.is_near(corner)
  for half in 0..2 {
    invariant every at in 0..patch_size {
      if is_in(stencil, at) and at % patch_side < 16 * half {
        @has_taken(old self, at, onward.exit, length_by(area, at, corner, onward))
      } else {
        @has_kept(old self, at)
      }
    }

    var blocks = blocks_in(stencil, half)
    spec var from = 0
    while blocks != 0 {
      invariant 0 <= from <= 64
      invariant every bit in 0..64 {
        has_bit(blocks, bit) == (bit >= from and has_bit(blocks_in(stencil, half), bit))
      }

      invariant every at in 0..patch_size {
        if is_in(stencil, at) and block_of(at) < 64 * half + from {
          @has_taken(old self, at, onward.exit, length_by(area, at, corner, onward))
        } else {
          @has_kept(old self, at)
        }
      }

      bit = masks.first_set_bit(blocks)
      blocks = masks.clear_first_set_bit(blocks)
      (row, column) = (bit % 32, 16 * half + bit / 32 * lanes)
      @offer_block(area, row, column, stencil[row] >> column, corner, onward, is_near)
      spec from = bit + 1
    }
  }
}

// The length of the walk from a point that goes straight to `corner`, and on from there.
pub spec fn length_by(area: Area, at: Int, corner: Point, onward: Walk) -> Int {
  point = Point { x: area.x[at % patch_side], y: area.y[at / patch_side] }
  lengths.leg(corner, point) + onward.length
}

// A point has the shorter of its walk before and one to this exit, whichever exit is closed.
pub spec fn Patch.has_taken(self, before: Patch, at: Int, exit: Int, length: Int) -> Bool {
  every closed: ExitId? {
    known = before.shortest(at, closed)
    @shortest(at, closed) == if leads_out(exit, closed) { min(known, length) } else { known }
  }
}

pub spec fn Patch.has_kept(self, before: Patch, at: Int) -> Bool {
  every closed: ExitId? { @shortest(at, closed) == before.shortest(at, closed) }
}

// A block is a vector's worth of points in a row. They're numbered up each column of blocks.
spec fn block_of(at: Int) -> Int { at % patch_side / lanes * patch_side + at / patch_side }

// A bit for each block in one half of a stencil that has any points.
inline fn blocks_in(stencil: Stencil, half: Int) -> u64 {
  require 0 <= half < 2
  claim every at in 0..patch_size {
    if is_in(stencil, at) and at % patch_side / 16 == half {
      has_bit(result, block_of(at) - 64 * half)
    }
  }

  low = masks.bitmask_x32(row => (stencil[row] & (u32(0xff) << (16 * half))) != 0)
  high = masks.bitmask_x32(row => (stencil[row] & (u32(0xff00) << (16 * half))) != 0)
  u64(low) | (u64(high) << 32)
}

// The same for the wanted lanes of the block that starts at a row and a column.
inline fn Patch.offer_block(
  edit self,
  area: Area,
  row: Int,
  column: Int,
  wanted: u32,
  corner: Point,
  onward: Walk,
  is_near: Bool,
) {
  require 0 <= row < patch_side, 0 <= column <= patch_side - lanes
  proved require onward.length <= max_onward, if is_near { area.is_near(corner) }
  claim every at in 0..patch_size {
    lane = at - (row * patch_side + column)
    if 0 <= lane < lanes and has_lane(wanted, lane) {
      @has_taken(old self, at, onward.exit, length_by(area, at, corner, onward))
    } else {
      @has_kept(old self, at)
    }
  }

  (x, y) = (area.x[column..column + lanes], area.y[row])
  (first, tag, rest) = (row * patch_side + column, tag_of(onward), Int(onward.length))
  useful = wanted & @could_gain(first, x, y, corner, rest, tag)
  if useful == 0 { return }

  @offer_lanes(first, useful, legs_to(corner, x, y, is_near), rest, tag)
}

inline fn legs_to(corner: Point, x: [Coordinate], y: Coordinate, is_near: Bool) -> [Int; lanes] {
  require x.size == lanes
  proved require if is_near {
    every lane in 0..lanes { lengths.is_short(corner, Point { x: x[lane], y }) }
  }

  claim every lane in 0..lanes { result[lane] == lengths.leg(corner, Point { x: x[lane], y }) }

  claim every leg in result { leg <= lengths.max_leg }

  var legs = [0; lanes]
  if is_near {
    for lane in 0..lanes {
      legs[lane] = lengths.of_short(corner, Point { x: x[lane], y })
    }
  } else {
    for lane in 0..lanes {
      legs[lane] = lengths.of_long(corner, Point { x: x[lane], y })
    }
  }

  legs
}

// The lanes for which a walk by this corner might be of use.
inline fn Patch.could_gain(
  self,
  first: Int,
  x: [Coordinate],
  y: Coordinate,
  corner: Point,
  rest: Int,
  tag: Int,
) -> u32 {
  require 0 <= first <= patch_size - lanes, x.size == lanes
  proved require rest >= 0

  // No lane is left out that the walk would be of use to.
  claim every lane in 0..lanes {
    if lengths.leg(corner, Point { x: x[lane], y }) + rest < @to_beat(first + lane, tag) {
      has_lane(result, lane)
    }
  }

  var gains: u8 = 0
  for lane in 0..lanes {
    spare = @to_beat(first + lane, tag) -% rest
    gains |= if lengths.may_be_under(corner, Point { x: x[lane], y }, spare) {
      u8(1) << lane
    } else {
      0
    }
  }

  gains
}

// This is `Choices.length_to_beat`.
inline fn Patch.to_beat(self, at: Int, tag: Int) -> Int {
  (best, backup) = (@best[at], @backup[at])
  if exit_in(@best_tag[at]) == exit_in(tag) { best } else { backup }
}

spec fn leads_out(exit: Int, closed: ExitId?) -> Bool {
  not (closed is some(shut) and shut == exit)
}

spec fn Patch.is_alike_at(self, other: Patch, at: Int) -> Bool {
  @best[at] == other.best[at]
    and @backup[at] == other.backup[at]
    and @best_tag[at] == other.best_tag[at]
    and @backup_tag[at] == other.backup_tag[at]
}

// This is `Choices.offer`, for each of the wanted lanes.
inline fn Patch.offer_lanes(
  edit self,
  first: Int,
  wanted: u32,
  legs: [Int; lanes],
  rest: Int,
  tag: Int,
) {
  require 0 <= first <= patch_size - lanes
  proved require 0 <= rest <= max_onward, every leg in legs { 0 <= leg <= lengths.max_leg }

  // Whichever exit is closed, a wanted point's walk is the shorter of its old one and the new.
  claim every lane in 0..lanes {
    every closed: ExitId? {
      @shortest(first + lane, closed)
        == if has_lane(wanted, lane) and leads_out(exit_in(tag), closed) {
          min((old self).shortest(first + lane, closed), legs[lane] + rest)
        } else {
          (old self).shortest(first + lane, closed)
        }
    }
  }

  // All the other points are left alone.
  claim every at in 0..patch_size { first <= at < first + lanes or @is_alike_at(old self, at) }

  var best = [0; lanes], backup = [0; lanes], best_tag = [0; lanes], backup_tag = [0; lanes]
  for lane in 0..lanes {
    (best[lane], best_tag[lane]) = (@best[first + lane], @best_tag[first + lane])
    (backup[lane], backup_tag[lane]) = (@backup[first + lane], @backup_tag[first + lane])
  }

  for lane in 0..lanes {
    length = if (Int(wanted) & (1 << lane)) != 0 { legs[lane] +% rest } else { no_way }
    is_best = length < best[lane]
    is_backup = (length < backup[lane]) & (exit_in(best_tag[lane]) != exit_in(tag))
    (runner_up, its_tag) = if is_best { (best[lane], best_tag[lane]) } else { (length, tag) }
    backup[lane] = if is_backup { runner_up } else { backup[lane] }
    backup_tag[lane] = if is_backup { its_tag } else { backup_tag[lane] }
    best[lane] = if is_best { length } else { best[lane] }
    best_tag[lane] = if is_best { tag } else { best_tag[lane] }
  }

  for lane in 0..lanes {
    (@best[first + lane], @best_tag[first + lane]) = (best[lane], best_tag[lane])
    (@backup[first + lane], @backup_tag[first + lane]) = (backup[lane], backup_tag[lane])
  }
}
