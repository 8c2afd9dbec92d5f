// Chooses the points of the floor that are sampled.
import ./geometry { Bounds, Point, Segment }
import ./outlines { Outline }
import ./plans { Distance, Plan }

// Points along one axis. The first is half a step in from the edge of the floor.
pub type Axis { first: Int, pub readonly spacing: Distance, pub readonly count: Size }

fn Axis.new(low: Int, high: Int, spacing: Distance) -> Axis {
  first = low + spacing / 2
  Axis { first, spacing, count: (high - first).floor_div(spacing) + 1 }
}

pub fn Axis.at(self, position: Int) -> Int { @first + position * @spacing }

// How many of the points are below a coordinate.
fn Axis.count_below(self, coordinate: Int) -> Size {
  (coordinate - @first).ceil_div(@spacing).clamp(0, @count)
}

// How far a coordinate is from the nearest point, if the points went on forever.
fn Axis.distance_from(self, coordinate: Int) -> Int {
  past = (coordinate - @first).floor_mod(@spacing)
  min(past, @spacing - past)
}

// Points are numbered a row at a time, from the bottom left.
pub data Grid { columns: Axis, rows: Axis }

pub fn Grid.new(bounds: Bounds, spacing: Distance) -> Grid {
  Grid {
    columns: Axis(bounds.low.x, bounds.high.x, spacing),
    rows: Axis(bounds.low.y, bounds.high.y, spacing),
  }
}

pub fn Grid.count(self) -> Int { @columns.count * @rows.count }

pub fn Grid.index(self, column: Int, row: Int) -> Int { row * @columns.count + column }

pub fn Grid.point(self, index: Int) -> Point {
  Point(@columns.at(index % @columns.count), @rows.at(index / @columns.count))
}

// No point of the grid is nearer to this one than the result, unless it's the very same.
pub fn Grid.clearance(self, point: Point) -> F64 {
  (across, up) = (F64(@columns.distance_from(point.x)), F64(@rows.distance_from(point.y)))
  if across + up == 0.0 { F64(@columns.spacing) } else { (across * across + up * up).sqrt() }
}

// For each point, whether someone could stand there: on the floor, and not in a wall or furniture.
pub fn Grid.standing_room(self, plan: Plan) -> List<Bool> {
  var is_free = List.filled(@count(), false)
  @fill(edit is_free, plan.floor, true)
  for piece in plan.furniture { @fill(edit is_free, piece, false) }
  for barrier in plan.barriers() { @clear_along(edit is_free, barrier) }
  is_free
}

// Sets the points inside an outline. Those that are exactly on it may be set or not.
fn Grid.fill(self, edit is_free: [Bool], outline: Outline, value: Bool) {
  var crossings = List<Int>()
  for edge in outline.edges {
    (low, high) = edge.ends_from_bottom()
    for row in @rows.count_below(low.y)..@rows.count_below(high.y) {
      x = low.x + ((@rows.at(row) - low.y) * (high.x - low.x)).ceil_div(high.y - low.y)
      crossings.push(@index(@columns.count_below(x), row))
    }
  }

  // Each row goes in and out of the outline the same number of times.
  crossings.sort()
  for pair in crossings.chunks(2) { is_free[pair[0]..pair[1]].fill(value) }
}

fn Grid.clear_along(self, edit is_free: [Bool], wall: Segment) {
  (low, high) = wall.ends_from_bottom()
  for row in @rows.count_below(low.y)..@rows.count_below(high.y + 1) {
    // If the wall meets this row between whole numbers, left ends up past right.
    (left, right) = if low.y == high.y {
      (Int(min(low.x, high.x)), Int(max(low.x, high.x)))
    } else {
      scaled = (@rows.at(row) - low.y) * (high.x - low.x)
      (low.x + scaled.ceil_div(high.y - low.y), low.x + scaled.floor_div(high.y - low.y))
    }

    for column in @columns.count_below(left)..@columns.count_below(right + 1) {
      is_free[@index(column, row)] = false
    }
  }
}
