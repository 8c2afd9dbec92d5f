type Small = Int where -12 <= it <= 12

test "a walk visits every cell that holds a point of the line" (ends: [Small; 4], max_count: u8) {
  cells = Cells(Bounds { low: Point(-12, -12), high: Point(12, 12) }, Int(max_count) + 1)
  line = Segment { from: Point(ends[0], ends[1]), to: Point(ends[2], ends[3]) }
  var visited = List<Int>()
  cells.walk(line, cell => {
    visited.push(cell)
    false
  })

  expect visited.first() == cells.holding(line.from)
  expect visited.last() == cells.holding(line.to)

  // These steps include each place where the line meets a whole x or y, and one between each two.
  (across, up) = (ends[2] - ends[0], ends[3] - ends[1])
  steps = 2 * max(across.abs(), 1) * max(up.abs(), 1)
  for step in 0..=steps {
    x = ends[0] + (across * step).floor_div(steps)
    y = ends[1] + (up * step).floor_div(steps)
    expect visited.has(cells.holding(Point(x, y)))
  }
}
