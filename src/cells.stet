// Divides a plan into square cells, so that a line need only meet the walls in the cells it passes.
import ./geometry { Bounds, Point, Segment }

type Shift = Int where 0 <= it <= 31

// Each cell is 2^shift units wide, and includes its left and bottom edges.
pub type Cells { bounds: Bounds, shift: Shift, columns: Int, rows: Int }

// The smallest cells of which no more than `max_count` cover the bounds.
pub fn Cells.new(bounds: Bounds, max_count: Int) -> Cells {
  require max_count >= 1

  var shift: Shift = 0
  loop {
    columns = (bounds.width() >> shift) + 1
    rows = (bounds.height() >> shift) + 1
    if columns * rows <= max_count { return Cells { bounds, shift, columns, rows } }
    shift += 1
  }
}

pub fn Cells.count(self) -> Int { @columns * @rows }

pub fn Cells.holding(self, point: Point) -> Int {
  require @bounds.has(point)

  column = Int(point.x - @bounds.low.x) >> @shift
  row = Int(point.y - @bounds.low.y) >> @shift
  row * @columns + column
}

// Visits every cell that holds any point of the line, from its start to its end, until `stops_at`
// returns true. It may also visit a cell that the line only touches.
pub inline fn Cells.walk(self, line: Segment, stops_at: fn(Int) -> Bool) {
  require @bounds.has(line.from), @bounds.has(line.to)

  start_x = Int(line.from.x - @bounds.low.x)
  start_y = Int(line.from.y - @bounds.low.y)
  across = Int(line.to.x - line.from.x)
  up = Int(line.to.y - line.from.y)
  last_column = (start_x + across) >> @shift
  var column = start_x >> @shift, row = start_y >> @shift
  loop {
    // The height at which the line leaves this column. Rounding it down keeps it in its row.
    leaving_y = if column == last_column {
      start_y + up
    } else {
      edge_x = (column + Int(across > 0)) << @shift
      start_y + ((edge_x - start_x) * up).floor_div(across)
    }

    loop {
      if stops_at(row * @columns + column) { return }
      if row == leaving_y >> @shift { break }
      row += up.sign()
    }

    if column == last_column { return }
    column += across.sign()
  }
}
