// Slow and obvious versions, for the tests to compare the program with.
import ./geometry { Point, Segment }
import ./grids { Grid, PointSet }
import ./lengths
import ./plans { Plan }
import ./sight { Corner }

// Tests the line against every wall, one at a time.
pub fn is_clear(walls: [Segment], from: Corner, to: Corner) -> Bool {
  line = Segment { from: from.at, to: to.at }
  var blocked = sight.blocked_at_ends(from, to)
  for wall in walls {
    blocked = blocked.with_those_of(sight.blocked_sides(wall, line))
  }

  not (blocked.left and blocked.right)
}

pub fn wall(x1: Int, y1: Int, x2: Int, y2: Int) -> Segment {
  Segment { from: Point(x1, y1), to: Point(x2, y2) }
}

// Everything that a route can't cross. An exit doesn't open the wall that it's on, so no route
// leaves by one exit and comes back by another.
pub fn barriers(plan: Plan) -> List<Segment> {
  plan.floor.edges + plan.walls + plan.furniture.flat_map(piece => copy piece.edges)
}

// Every corner from which one exit can be reached, with the length of its shortest walk there.
pub fn corner_walks(walls: [Segment], exit: Point) -> List<(Corner, Int)> {
  ends = Set.of(walls.map(wall => wall.from) + walls.map(wall => wall.to)).keys()
  corners = ends.filter_map(end => Corner.among(walls, end))
  start = (Corner.in_the_open(exit), 0)
  var reached: List<(Corner, Int)> = [start]
  loop {
    var next: List<(Corner, Int)> = [start]
    for corner in corners {
      if walk_length(walls, reached, corner) is some(length) { next.push((corner, length)) }
    }

    if next == reached { return reached }
    reached = next
  }
}

// The minimum over all the visible corners.
pub fn walk_length(walls: [Segment], reached: [(Corner, Int)], from: Corner) -> Int? {
  visible = reached.filter(((corner, _)) => is_clear(walls, from, corner))
  visible.map(((corner, length)) => length + lengths.between(from.at, corner.at)).min()
}

// The lengths of a route's legs, added up.
pub fn route_length(route: [Point]) -> Int {
  List.filled_by(route.size - 1, i => lengths.between(route[i], route[i + 1])).sum()
}

// The shortest of the walks to each exit, leaving out the one that's closed.
pub fn shortest(by_exit: [Int?], closed: u32?) -> Int? {
  var open = List<Int>()
  for exit, length in by_exit {
    if u32(exit) != closed and length is some(known) { open.push(known) }
  }

  open.min()
}

// The lowest limit that the point's rooms give for a check, or else the floor's.
pub fn limit_at(plan: Plan, point: Point, closed: u32?) -> Int {
  rooms = plan.rooms.filter(room => room.outline.covers(point))
  if closed is none {
    return rooms.filter_map(room => room.limit).min() else plan.limit
  }

  rooms.filter_map(room => room.limit_closed else room.limit).min() else plan.limit_closed
}

// No exit closed, and then each one in turn.
pub fn closures(exit_count: Size) -> List<u32?> {
  List.filled_by(exit_count + 1, index => if index == 0 { none } else { u32(index - 1) })
}

// They're taken from the centred grid, so that what's expected owes nothing to the survey's rim.
pub fn sampled_points(plan: Plan) -> List<Point> {
  grid = Grid.centred(plan.floor.bounds, plan.spacing)
  var points = List<Point>()
  for index, is_sampled in members(grid.standing_room(plan), grid) {
    if is_sampled { points.push(grid.point(index)) }
  }

  points
}

// For each point of the grid, whether it's in the set.
pub fn members(set: PointSet, grid: Grid) -> List<Bool> {
  List.filled_by(grid.count(), index => {
    (column, row) = (index % grid.columns.count, index / grid.columns.count)
    ((set.word(column - column % 32, row) >> (column % 32)) & 1) == 1
  })
}
