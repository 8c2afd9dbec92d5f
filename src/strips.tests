type Small = Int where -12 <= it <= 12

const bounds = Bounds { low: Point(-12, -12), high: Point(12, 12) }

test "a wall is filed in every cell that holds a point of it" (
  ends: [Small; 4],
  axis: Axis,
  wall_count: u8,
) {
  // The wall may stick out of the smaller area.
  area = each(bounds, Bounds { low: Point(-5, -3), high: Point(6, 4) })
  strips = Strips(axis, area, wall_count)
  wall = Segment { from: Point(ends[0], ends[1]), to: Point(ends[2], ends[3]) }
  filed = WallTable(strips, [wall])

  // These steps include each place where the wall meets a whole x or y, and one between each two.
  (across, up) = (ends[2] - ends[0], ends[3] - ends[1])
  steps = 2 * max(across.abs(), 1) * max(up.abs(), 1)
  for step in 0..=steps {
    x = ends[0] + (across * step).floor_div(steps)
    y = ends[1] + (up * step).floor_div(steps)
    if not area.has(Point(x, y)) { continue }

    cell = strips.cell_holding(Point(x, y))
    (first, end) = filed.rows(cell, cell)
    expect first < end and filed.wall(first) == wall
  }
}

test "a point is filed in its own cell and no other" (
  pairs: List<(Small, Small)>,
  axis: Axis,
  wall_count: u8,
) {
  strips = Strips(axis, bounds, wall_count)
  points = pairs.map(((x, y)) => Point(x, y))
  filed = PointTable(strips, points)
  expect filed.rows(0, strips.cell_count() - 1) == (0, points.size)
  expect Set.of(filed.number[..points.size]).size == points.size
  for cell in 0..strips.cell_count() {
    (first, end) = filed.rows(cell, cell)
    for row in first..end {
      expect filed.point(row) == points[filed.number[row]]
      expect strips.cell_holding(filed.point(row)) == cell
    }
  }
}
