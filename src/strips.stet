// Cuts a plan into parallel strips, and sorts what's in each along its length. Whatever a narrow
// beam can meet as it crosses a strip is then side by side in memory, ready for vector code.
import ./geometry { Bounds, Coordinate, Point, Segment, max_coordinate }

pub const lanes = 8

// The axis that leads from one strip to the next.
pub type Axis = x | y

// A position as (across the strips, along them).
pub inline fn Axis.split(self, x: Int, y: Int) -> (Int, Int) {
  if self is :x { (x, y) } else { (y, x) }
}

type Shift = Int where 0 <= it <= 33
type Position = Int where -max_coordinate <= it <= max_coordinate
type Count = Int where 1 <= it <= 2 * max_coordinate + 1

// A strip is 2^shift units wide and includes its low edge. It's divided into cells, each a quarter
// as long as it's wide.
pub type Strips {
  pub readonly axis: Axis,
  pub readonly count: Count,
  start: Position,
  end: Position,
  side: Position,
  shift: Shift,
  cell_shift: Shift,
  cells_each: Count,
}
  claim @count == ((@end - @start) >> @shift) + 1

const walls_per_square = 2

// The narrowest strips that leave a few walls to each square of their width.
pub fn Strips.new(axis: Axis, bounds: Bounds, wall_count: Int) -> Strips {
  (start, side) = axis.split(bounds.low.x, bounds.low.y)
  (width, length) = axis.split(bounds.width(), bounds.height())
  var shift: Shift = 0
  while ((width >> shift) + 1) * ((length >> shift) + 1) > max(wall_count / walls_per_square, 1) {
    shift += 1
  }

  cell_shift = max(shift - 2, 0)
  Strips {
    axis,
    count: (width >> shift) + 1,
    start,
    end: start + width,
    side,
    shift,
    cell_shift,
    cells_each: (length >> cell_shift) + 1,
  }
}

pub inline fn Strips.holding(self, across: Int) -> Int { (across - @start) >> @shift }

// The same, for claims to use.
pub spec fn Strips.number_of(self, across: Int) -> Int { (across - @start) >> @shift }

pub spec fn Strips.span(self, across: Int) -> Bool { @start <= across <= @end }

pub inline fn Strips.nearest(self, across: Int) -> Int { @holding(min(max(across, @start), @end)) }

pub fn Strips.width(self) -> Int { 1 << @shift }

pub inline fn Strips.cell_length(self) -> Int { 1 << @cell_shift }

// Where a strip starts. The one after the last starts at the edge of the plan.
pub inline fn Strips.edge(self, strip: Int) -> Int { min(@start + (strip << @shift), @end) }

// The cell of a strip that's nearest to a position along it.
pub inline fn Strips.cell(self, strip: Int, along: Int) -> Int {
  strip * @cells_each + min(max(along - @side, 0) >> @cell_shift, @cells_each - 1)
}

pub inline fn Strips.cell_holding(self, point: Point) -> Int {
  (across, along) = @axis.split(point.x, point.y)
  @cell(@holding(across), along)
}

fn Strips.cell_count(self) -> Int { @count * @cells_each }

// A float's whole part, for a position that may be far outside the plan.
pub inline fn whole(position: F64) -> Int { position.to_int_clamped(-(1 << 40), 1 << 40) }

// Visits runs of cells, by their first and last, that hold all of a wall between them. A long wall
// is taken in short runs, or it would seem to be near everything that's beside it. Any part that
// sticks out of the strips goes in the nearest cells.
inline fn Strips.each_run(self, wall: Segment, visit: fn(Int, Int)) {
  (from, to) = (@axis.split(wall.from.x, wall.from.y), @axis.split(wall.to.x, wall.to.y))
  (near, far) = if from.0 <= to.0 { (from, to) } else { (to, from) }
  (first_strip, last_strip) = (@nearest(near.0), @nearest(far.0))
  var entering = near.1
  for strip in first_strip..=last_strip {
    leaving = if strip == last_strip {
      far.1
    } else {
      near.1 + (@edge(strip + 1) - near.0) * (far.1 - near.1) / (far.0 - near.0)
    }

    // The division may be out by one.
    last = @cell(strip, max(entering, leaving) + 1)
    var first = @cell(strip, min(entering, leaving) - 1)
    while first <= last {
      visit(first, min(first + 3, last))
      first += 4
    }

    entering = leaving
  }
}

// Turns a count for each cell into the position where that cell's items end.
fn add_up(edit counts: [u32]) {
  for cell in 1..counts.size { counts[cell] += counts[cell - 1] }
}

// A column for each coordinate of the walls, with a spare vector's worth at the end. `number` is a
// wall's position in the list that it came from.
pub type WallTable {
  starts: List<u32>,
  earliest: List<u32>,
  pub readonly from_x: List<Coordinate>,
  pub readonly from_y: List<Coordinate>,
  pub readonly to_x: List<Coordinate>,
  pub readonly to_y: List<Coordinate>,
  pub readonly number: List<u32>,
}

// One of its rows has this wall, or has it reversed.
pub spec fn WallTable.has_either_way(self, wall: Segment) -> Bool {
  any row in 0..@from_x.size { @row_is(row, wall) or @row_is(row, wall.reversed()) }
}

spec fn WallTable.row_is(self, row: Int, wall: Segment) -> Bool {
  @from_x.get(row) == wall.from.x
    and @from_y.get(row) == wall.from.y
    and @to_x.get(row) == wall.to.x
    and @to_y.get(row) == wall.to.y
}

// Each row is one of these walls, or is spare and has no length.
pub spec fn WallTable.holds_only(self, walls: [Segment]) -> Bool {
  every row in 0..@from_x.size {
    every wall: Segment {
      if @row_is(row, wall) { wall.from == wall.to or walls.has(wall) }
    }
  }
}

pub fn WallTable.new(strips: Strips, walls: [Segment]) -> WallTable {
  claim result.holds_only(walls)

  var starts = List.filled(strips.cell_count() + 1, u32(0))
  for wall in walls {
    strips.each_run(wall, (first, _) => { starts[first] += 1 })
  }

  add_up(edit starts)
  count = starts[strips.cell_count()]
  size = Int(count) + lanes
  var filed = WallTable {
    starts,
    earliest: List.filled(strips.cell_count(), count),
    from_x: List.filled(size, Coordinate(0)),
    from_y: List.filled(size, Coordinate(0)),
    to_x: List.filled(size, Coordinate(0)),
    to_y: List.filled(size, Coordinate(0)),
    number: List.filled(size, u32(0)),
  }

  for number, wall in walls {
    strips.each_run(wall, (first, last) => {
      filed.starts[first] -= 1
      row = filed.starts[first]
      (filed.from_x[row], filed.from_y[row]) = (wall.from.x, wall.from.y)
      (filed.to_x[row], filed.to_y[row]) = (wall.to.x, wall.to.y)
      filed.number[row] = u32(number)
      filed.earliest[last] = min(filed.earliest[last], row)
    })
  }

  for cell in reverse 1..filed.earliest.size {
    filed.earliest[cell - 1] = min(filed.earliest[cell - 1], filed.earliest[cell])
  }

  filed
}

// A range of rows that has every wall in these cells of one strip, and perhaps a few more.
pub inline fn WallTable.rows(self, first_cell: Int, last_cell: Int) -> (Int, Int) {
  (@earliest[first_cell], @starts[last_cell + 1])
}

pub inline fn WallTable.wall(self, row: Int) -> Segment {
  Segment {
    from: Point { x: @from_x[row], y: @from_y[row] },
    to: Point { x: @to_x[row], y: @to_y[row] },
  }
}

// The same for points, each of which has exactly one row.
pub type PointTable {
  starts: List<u32>,
  pub readonly x: List<Coordinate>,
  pub readonly y: List<Coordinate>,
  pub readonly number: List<u32>,
}

pub fn PointTable.new(strips: Strips, points: [Point]) -> PointTable {
  var starts = List.filled(strips.cell_count() + 1, u32(0))
  for point in points { starts[strips.cell_holding(point)] += 1 }
  add_up(edit starts)
  var filed = PointTable {
    starts,
    x: List.filled(points.size + lanes, Coordinate(0)),
    y: List.filled(points.size + lanes, Coordinate(0)),
    number: List.filled(points.size + lanes, u32(0)),
  }

  for number, point in points {
    cell = strips.cell_holding(point)
    filed.starts[cell] -= 1
    row = filed.starts[cell]
    (filed.x[row], filed.y[row], filed.number[row]) = (point.x, point.y, u32(number))
  }

  filed
}

pub inline fn PointTable.rows(self, first_cell: Int, last_cell: Int) -> (Int, Int) {
  (@starts[first_cell], @starts[last_cell + 1])
}

pub inline fn PointTable.point(self, row: Int) -> Point { Point { x: @x[row], y: @y[row] } }
