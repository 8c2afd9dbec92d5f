// Chooses the points of the floor that are sampled.
import sorted/numbers
import ./geometry { Bounds, Point, Segment }
import ./outlines { Outline }
import ./plans { Distance, Plan }

// Points along one axis, centred between the edges of the floor.
pub type Axis { first: Int, pub readonly spacing: Distance, pub readonly count: Size }

fn Axis.new(low: Int, high: Int, spacing: Distance) -> Axis {
  spec before = result.first - low
  spec after = high - (result.first + (result.count - 1) * spacing)

  // Neither edge is favored by more than the odd unit, or is left with much over half a step.
  claim if result.count > 0 {
    0 < before <= after <= before + 1 and after <= spacing / 2 + 1
  }

  // There's no room for one more point, unless the spacing is too wide to have any.
  claim result.spacing == spacing
  claim if spacing < 2 * (high - low) {
    result.count * spacing > high - low - 2
  } else {
    result.count == 0
  }

  length = high - low
  count = if spacing < 2 * length { (length - 2).floor_div(spacing) + 1 } else { 0 }
  Axis { first: low + (length - (count - 1) * spacing) / 2, spacing, count }
}

// One more point at each end.
fn Axis.with_rim(self) -> Axis { Axis { ..self, first: @first - @spacing, count: @count + 2 } }

pub fn Axis.at(self, position: Int) -> Int { @first + position * @spacing }

// How many of the points are below a coordinate.
pub fn Axis.count_below(self, coordinate: Int) -> Size {
  (coordinate - @first).ceil_div(@spacing).clamp(0, @count)
}

// How far a coordinate is from the nearest point, if the points went on forever.
fn Axis.distance_from(self, coordinate: Int) -> Int {
  past = (coordinate - @first).floor_mod(@spacing)
  min(past, @spacing - past)
}

// Points are numbered a row at a time, from the bottom left.
pub data Grid { columns: Axis, rows: Axis }

// The grid that the user is told of, whose points are all strictly within the bounds. It's the one
// that `--max-points` counts. Nothing is surveyed or drawn on it.
pub fn Grid.centred(bounds: Bounds, spacing: Distance) -> Grid {
  Grid {
    columns: Axis(bounds.low.x, bounds.high.x, spacing),
    rows: Axis(bounds.low.y, bounds.high.y, spacing),
  }
}

// The grid that a plan is surveyed and drawn on, and so the one that points' indexes refer to. It's
// the centred grid, but at a spacing of 1 it also has a rim of points on the floor's bounds.
//
// No point of the rim is ever sampled. It's there to start the patches at the floor's edge, as
// they're cut from the first column and row, and a point's patch decides which of two equal walks
// is shown. Without it, some reports would show the other one.
pub fn Grid.for_survey(plan: Plan) -> Grid {
  centred = Grid.centred(plan.floor.bounds, plan.spacing)
  if plan.spacing > 1 { return centred }

  Grid { columns: centred.columns.with_rim(), rows: centred.rows.with_rim() }
}

pub fn Grid.count(self) -> Int { @columns.count * @rows.count }

pub fn Grid.index(self, column: Int, row: Int) -> Int { row * @columns.count + column }

pub fn Grid.point(self, index: Int) -> Point {
  Point(@columns.at(index % @columns.count), @rows.at(index / @columns.count))
}

// No point of the grid is nearer to this one than the result, unless it's the very same.
pub fn Grid.clearance(self, point: Point) -> F64 {
  (across, up) = (F64(@columns.distance_from(point.x)), F64(@rows.distance_from(point.y)))
  if across + up == 0.0 { F64(@columns.spacing) } else { (across * across + up * up).sqrt() }
}

// The points of a row from the column `first` up to `end`. There may be none.
pub data Span { row: Int, first: Int, end: Int }

// Visits each 32 columns that have any of the points, by their position, with a bit for each point.
pub inline fn Span.each_word(self, visit: fn(Int, u32)) {
  var column = @first
  while column < @end {
    count = min(@end - column, 32 - column % 32)
    visit(column / 32, u32(((1 << count) - 1) << (column % 32)))
    column += count
  }
}

// A set of the grid's points, with a bit for each. A row starts a new word.
pub type PointSet { words_per_row: Int, words: List<u32> }

// The 32 points from a column that's a multiple of 32.
pub inline fn PointSet.word(self, column: Int, row: Int) -> u32 {
  @words[row * @words_per_row + column / 32]
}

// Adds or removes the points of a span.
fn PointSet.set(edit self, span: Span, value: Bool) {
  span.each_word((position, bits) => {
    edit word = @words[span.row * @words_per_row + position]
    word = if value { word | bits } else { word & ~bits }
  })
}

// The points where someone could stand: on the floor, and not in a wall or furniture.
pub fn Grid.standing_room(self, plan: Plan) -> PointSet {
  words_per_row = @columns.count.ceil_div(32)
  var free = PointSet { words_per_row, words: List.filled(words_per_row * @rows.count, u32(0)) }
  if @count() == 0 { return free }

  var crossings = List<Int>()
  @fill(edit free, plan.floor, true, edit crossings)
  for piece in plan.furniture {
    @fill(edit free, piece, false, edit crossings)
    for edge in piece.edges { @clear_along(edit free, edge) }
  }

  for edge in plan.floor.edges { @clear_along(edit free, edge) }
  for wall in plan.walls { @clear_along(edit free, wall) }
  free
}

// Sets the points inside an outline. Those that are exactly on it may be set or not.
fn Grid.fill(self, edit free: PointSet, outline: Outline, value: Bool, edit crossings: List<Int>) {
  @each_span_inside(outline, 0, @rows.count, edit crossings, span => free.set(span, value))
}

fn Grid.clear_along(self, edit free: PointSet, wall: Segment) {
  @each_span_along(wall, 0, @rows.count, span => free.set(span, false))
}

// Visits the points that are inside an outline or on it, in the rows from `bottom` up to `top`. A
// point may be in several spans.
pub fn Grid.each_span_covered(self, outline: Outline, bottom: Int, top: Int, visit: fn(Span)) {
  var crossings = List<Int>()
  @each_span_inside(outline, bottom, top, edit crossings, visit)
  for edge in outline.edges { @each_span_along(edge, bottom, top, visit) }
}

// `crossings` is scratch space, for a row and a column in each number.
fn Grid.each_span_inside(
  self,
  outline: Outline,
  bottom: Int,
  top: Int,
  edit crossings: List<Int>,
  visit: fn(Span),
) {
  crossings.clear()
  for edge in outline.edges {
    (low, high) = edge.ends_from_bottom()
    for row in max(@rows.count_below(low.y), bottom)..min(@rows.count_below(high.y), top) {
      x = low.x + ((@rows.at(row) - low.y) * (high.x - low.x)).ceil_div(high.y - low.y)
      crossings.push((row << 32) | @columns.count_below(x))
    }
  }

  // Each row goes in and out of the outline the same number of times.
  numbers.sort_ints(edit crossings)
  for pair in crossings.chunks(2) {
    visit(Span { row: pair[0] >> 32, first: pair[0] & 0xffff_ffff, end: pair[1] & 0xffff_ffff })
  }
}

fn Grid.each_span_along(self, wall: Segment, bottom: Int, top: Int, visit: fn(Span)) {
  (low, high) = wall.ends_from_bottom()
  if low.x == high.x and @columns.distance_from(low.x) > 0 { return }

  for row in max(@rows.count_below(low.y), bottom)..min(@rows.count_below(high.y + 1), top) {
    // If the wall meets this row between whole numbers, left ends up past right.
    (left, right) = if low.y == high.y {
      (Int(min(low.x, high.x)), Int(max(low.x, high.x)))
    } else {
      scaled = (@rows.at(row) - low.y) * (high.x - low.x)
      (low.x + scaled.ceil_div(high.y - low.y), low.x + scaled.floor_div(high.y - low.y))
    }

    visit(Span { row, first: @columns.count_below(left), end: @columns.count_below(right + 1) })
  }
}
