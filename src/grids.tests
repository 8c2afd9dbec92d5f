import random
import ./plain
import ./sketches { Scale }

test "points are centred, and numbered a row at a time" {
  grid = Grid.centred(Bounds { low: Point(-10, 0), high: Point(15, 20) }, 10)
  expect List.filled_by(grid.count(), index => "{grid.point(index)}").join(" ")
    == "-8,5 2,5 12,5 -8,15 2,15 12,15"
  expect Grid.centred(Bounds { low: Point(0, 0), high: Point(4, 20) }, 10).count() == 0
}

type Length = Int where 1 <= it <= 60

// Tries each number of points in turn, from the most.
fn plain_axis(low: Int, high: Int, spacing: Int) -> List<Int> {
  if spacing >= 2 * (high - low) { return [] }

  for count in reverse 1..high - low {
    for first in low + 1..high {
      points = List.filled_by(count, position => first + position * spacing)
      if high - points[count - 1] - (first - low) is 0 | 1 { return points }
    }
  }

  []
}

test "as many columns and rows as fit are centred on the floor" (
  x: i8,
  y: i8,
  width: Length,
  height: Length,
  spacing: Length,
) {
  Bounds { low, high } = Bounds { low: Point(x, y), high: Point(Int(x) + width, Int(y) + height) }
  Grid { columns, rows } = Grid.centred(Bounds { low, high }, spacing)
  expect List.filled_by(columns.count, column => columns.at(column))
    == plain_axis(low.x, high.x, spacing)
  expect List.filled_by(rows.count, row => rows.at(row)) == plain_axis(low.y, high.y, spacing)
}

test "standing room matches a test of each point" (seed: u32, scale: Scale) {
  var rng = random.new(seed)
  var plan = sketches.any_plan(edit rng, scale, 6)
  plan.spacing = max(plan.spacing / each(1, 5), 1)
  grid = Grid.for_survey(plan)
  barriers = plain.barriers(plan)
  expected = List.filled_by(grid.count(), index => {
    point = grid.point(index)
    plan.floor.covers(point)
      and not plan.furniture.any(piece => piece.covers(point))
      and not barriers.any(barrier => barrier.has(point))
  })

  room = grid.standing_room(plan)
  expect plain.members(room, grid) == expected
  expect room.words.sum(word => word.count_ones()) == expected.count(is_free => is_free)
}

test "the survey's grid has a rim only at a spacing of 1, and no point of that is sampled" (
  seed: u32,
  scale: Scale,
) {
  var rng = random.new(seed)
  var plan = sketches.any_plan(edit rng, scale, 6)
  plan.spacing = max(plan.spacing / each(1, 5), 1)
  (grid, bounds) = (Grid.for_survey(plan), plan.floor.bounds)
  if plan.spacing == 1 {
    expect grid.point(0) == bounds.low and grid.point(grid.count() - 1) == bounds.high
  } else {
    expect grid == Grid.centred(bounds, plan.spacing)
  }

  var sampled = List<Point>()
  for index, is_sampled in plain.members(grid.standing_room(plan), grid) {
    if is_sampled { sampled.push(grid.point(index)) }
  }

  expect sampled == plain.sampled_points(plan)
}
