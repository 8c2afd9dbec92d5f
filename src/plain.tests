// Slow and obvious versions, for the tests to compare the program with.
import ./geometry { Point, Segment }
import ./sight { Corner }

// Tests the line against every wall, one at a time.
pub fn is_clear(walls: [Segment], from: Corner, to: Corner) -> Bool {
  line = Segment { from: from.at, to: to.at }
  var blocked = sight.blocked_at_ends(from, to)
  for wall in walls {
    blocked = blocked.with_those_of(sight.blocked_sides(wall, line))
  }

  not blocked.are_both()
}

pub fn wall(x1: Int, y1: Int, x2: Int, y2: Int) -> Segment {
  Segment { from: Point(x1, y1), to: Point(x2, y2) }
}
