// A door is an opening that's cut from the walls that it lies along. This says where one may be,
// and cuts it.
import parallel
import ./geometry { Point, Segment }
import ./mistakes { Mistake }
import ./outlines { Outline }

// `line` is its line number in the plan.
pub data Door { line: Int, opening: Segment }

// Returns what's left of the walls, or fails at the first door that's out of place. Each door is
// judged by the walls as they were drawn, so one may end in another's opening.
pub fn cut_from(
  walls: [Segment],
  doors: [Door],
  floor: Outline,
  furniture: [Outline],
) -> List<Segment> {
  var (cutter, loose) = parallel.both_complete(
    () => Cutter(walls),
    () => loose_ends(doors.map(door => door.opening), drawn_edges(floor, walls, furniture)),
  )

  for Door { line, opening } in doors {
    if floor.edges.any(edge => lies_along(opening, edge)) {
      fail Mistake {
        line,
        message: "a door can't be on the floor's outline: if it's a way out, make it an exit",
      }
    }

    if loose.has(opening.from) or loose.has(opening.to) {
      fail Mistake {
        line,
        message: "a door must lie exactly along a wall, or span a gap between walls",
      }
    }

    cutter.cut(opening)
  }

  cutter.standing_walls()
}

// Everything that a door may end on.
fn drawn_edges(floor: Outline, walls: [Segment], furniture: [Outline]) -> List<Segment> {
  claim every edge in result {
    floor.edges.has(edge) or walls.has(edge) or any piece in furniture { piece.edges.has(edge) }
  }

  var edges = floor.edges + walls
  for piece in furniture { edges.extend(piece.edges) }
  edges
}

// Along any one line, the order of points is the order in which it passes them.
fn ends_in_order(segment: Segment) -> (Point, Point) {
  if segment.from < segment.to { (segment.from, segment.to) } else { (segment.to, segment.from) }
}

// Whether the door and the wall share a stretch, and not just a point. The tests' plain version
// of `Cutter` is built on this, so `Cutter` mustn't use it.
fn lies_along(door: Segment, wall: Segment) -> Bool {
  if not wall.is_in_line_with(door) { return false }

  (door_start, door_end) = ends_in_order(door)
  (wall_start, wall_end) = ends_in_order(wall)
  door_start < wall_end and wall_start < door_end
}

// An endless straight line. Every segment that's along it has the same one of these.
type Alignment { across: Int, up: Int, offset: Int }

fn Alignment.of(segment: Segment) -> Alignment {
  (start, end) = ends_in_order(segment)
  (x, y) = (Int(end.x - start.x), Int(end.y - start.y))
  (across, up) = if x == 0 or y == 0 { (x.sign(), y.sign()) } else { (x / x.gcd(y), y / x.gcd(y)) }
  Alignment { across, up, offset: across * start.y - up * start.x }
}

// The two ways to sort points. `x_first` is their usual order.
type Order = x_first | y_first

// A number that sorts as the point does in this order.
fn Order.position(self, point: Point) -> Int {
  (major, minor) = if self is :x_first { (point.x, point.y) } else { (point.y, point.x) }
  Int(major) * (1 << 32) + minor
}

// The part of its alignment that a wall or a door takes up, by the positions of its ends.
type Extent { start: Int, end: Int }

fn Extent.of(segment: Segment) -> Extent {
  (start, end) = ends_in_order(segment)
  Extent { start: Order.x_first.position(start), end: Order.x_first.position(end) }
}

fn Extent.overlaps(self, other: Extent) -> Bool { (@start < other.end) & (other.start < @end) }

// `number` is the wall's place in the cutter's list.
type FiledWall { extent: Extent, number: Size }

// Walls are filed by their alignment, so a door need only meet those on its own. A wall that's cut
// becomes none, and what's left of it goes at the end.
type Cutter { walls: List<Segment?>, by_alignment: Map<Alignment, List<FiledWall>> }

fn Cutter.new(walls: [Segment]) -> Cutter {
  var by_alignment = Map<Alignment, List<FiledWall>>()
  for number, wall in walls {
    edit filed = by_alignment.get_or_insert(Alignment.of(wall), [])
    filed.push(FiledWall { extent: Extent.of(wall), number })
  }

  Cutter { walls: walls.map(wall => some(wall)), by_alignment }
}

fn Cutter.cut(edit self, door: Segment) {
  edit standing = @by_alignment.get(Alignment.of(door)) else return
  gap = Extent.of(door)
  (door_start, door_end) = ends_in_order(door)
  while standing.find_where(filed => filed.extent.overlaps(gap)) is some(at) {
    wall = @walls[standing.remove(at).number].take() else panic("it's still standing")
    (wall_start, wall_end) = ends_in_order(wall)
    for (from, to) in [(wall_start, door_start), (door_end, wall_end)] {
      if from < to {
        standing.push(FiledWall { extent: Extent.of(Segment { from, to }), number: @walls.size })
        @walls.push(Segment { from, to })
      }
    }
  }
}

fn Cutter.standing_walls(self) -> List<Segment> { @walls.filter_map(wall => wall) }

// The ends of doors that are on none of the barriers.
//
// The ends are sorted by x and by y, so a barrier need only try those within its narrower extent.
fn loose_ends(doors: [Segment], barriers: [Segment]) -> Set<Point> {
  claim every door in doors {
    every end in [door.from, door.to] {
      result.has(end) or any barrier in barriers { barrier.has(end) }
    }
  }

  ends = doors.map(door => door.from) + doors.map(door => door.to)
  var loose = Set.of(ends), sorted = [copy ends, copy ends]
  for order in Order.all { sorted[Int(order)].sort_by_int(end => order.position(end)) }
  for barrier in barriers {
    if loose.is_empty() { break }

    Segment { from, to } = barrier
    order: Order = if (to.x - from.x).abs() > (to.y - from.y).abs() { :y_first } else { :x_first }
    (one, other) = (order.position(from), order.position(to))
    in_order = sorted[Int(order)]
    first = in_order.partition_point(end => order.position(end) < min(one, other))
    for end in in_order[first..] {
      if order.position(end) > max(one, other) { break }
      if barrier.has(end) { loose.swap_remove(end) }
    }
  }

  loose
}
