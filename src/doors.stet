// A door is an opening that's cut from the walls that it lies along.
import ./geometry { Point, Segment }

// Along any one line, the order of points is the order in which it passes them.
fn ends_in_order(segment: Segment) -> (Point, Point) {
  if segment.from < segment.to { (segment.from, segment.to) } else { (segment.to, segment.from) }
}

// Whether the door and the wall share a stretch, and not just a point.
pub fn lies_along(door: Segment, wall: Segment) -> Bool {
  if not wall.is_in_line_with(door) { return false }

  (door_start, door_end) = ends_in_order(door)
  (wall_start, wall_end) = ends_in_order(wall)
  door_start < wall_end and wall_start < door_end
}

pub fn cut(edit walls: List<Segment>, door: Segment) {
  opened = walls.filter(wall => lies_along(door, wall))
  walls.retain(wall => not lies_along(door, wall))
  (door_start, door_end) = ends_in_order(door)
  for wall in opened {
    (wall_start, wall_end) = ends_in_order(wall)
    if wall_start < door_start { walls.push(Segment { from: wall_start, to: door_start }) }
    if door_end < wall_end { walls.push(Segment { from: door_end, to: wall_end }) }
  }
}
