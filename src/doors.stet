// A door is an opening that's cut from the walls that it lies along.
import ./geometry { Point, Segment }

// Along any one line, the order of points is the order in which it passes them.
fn ends_in_order(segment: Segment) -> (Point, Point) {
  if segment.from < segment.to { (segment.from, segment.to) } else { (segment.to, segment.from) }
}

// Whether the door and the wall share a stretch, and not just a point.
pub fn lies_along(door: Segment, wall: Segment) -> Bool {
  if not wall.is_in_line_with(door) { return false }

  (door_start, door_end) = ends_in_order(door)
  (wall_start, wall_end) = ends_in_order(wall)
  door_start < wall_end and wall_start < door_end
}

// Every segment along one line has the same one of these.
type Line { across: Int, up: Int, offset: Int }

fn Line.of(segment: Segment) -> Line {
  (start, end) = ends_in_order(segment)
  (x, y) = (Int(end.x - start.x), Int(end.y - start.y))
  (across, up) = if x == 0 or y == 0 { (x.sign(), y.sign()) } else { (x / x.gcd(y), y / x.gcd(y)) }
  Line { across, up, offset: across * start.y - up * start.x }
}

// A number that sorts as its point does.
fn position(point: Point) -> Int { Int(point.x) * (1 << 32) + point.y }

// The positions of a wall's ends, and its place in a list.
type Span { start: Int, end: Int, number: Size }

fn Span.of(wall: Segment, number: Size) -> Span {
  (start, end) = ends_in_order(wall)
  Span { start: position(start), end: position(end), number }
}

fn Span.overlaps(self, other: Span) -> Bool { (@start < other.end) & (other.start < @end) }

type Straight { uncut: List<Span> = [], standing: List<Span> = [] }

// Walls are filed by their line, so a door need only meet those on its own. A wall that's cut
// becomes none, and what's left of it goes at the end.
pub type Cutter { walls: List<Segment?>, straights: Map<Line, Straight> }

pub fn Cutter.new(walls: [Segment]) -> Cutter {
  var straights = Map<Line, Straight>()
  for number, wall in walls {
    edit straight = straights.get_or_insert(Line.of(wall), Straight {})
    straight.uncut.push(Span.of(wall, number))
    straight.standing.push(Span.of(wall, number))
  }

  Cutter { walls: walls.map(wall => some(wall)), straights }
}

// Returns whether the door lies along a wall, even one that another door has already opened.
pub fn Cutter.cut(edit self, door: Segment) -> Bool {
  edit straight = @straights.get(Line.of(door)) else return false
  gap = Span.of(door, 0)
  (door_start, door_end) = ends_in_order(door)
  first_new = @walls.size
  while straight.standing.find_where(span => span.overlaps(gap)) is some(at) {
    wall = @walls[straight.standing.remove(at).number].take() else panic("it's still standing")
    (wall_start, wall_end) = ends_in_order(wall)
    for (from, to) in [(wall_start, door_start), (door_end, wall_end)] {
      if from < to {
        straight.standing.push(Span.of(Segment { from, to }, @walls.size))
        @walls.push(Segment { from, to })
      }
    }
  }

  @walls.size > first_new or straight.uncut.any(span => span.overlaps(gap))
}

pub fn Cutter.standing_walls(self) -> List<Segment> { @walls.filter_map(wall => wall) }
