// A second opinion, which shares none of the program's ideas about sides and wedges. This walker
// never so much as touches a wall, so it can't slip through a joint. It gets around a wall's end by
// stepping stones that are set a few units from it, so its walks are a little longer than true
// ones.
import ./geometry { Point, Segment }

const stone_offsets = [(5, 2), (2, 5), (-2, 5), (-5, 2), (-5, -2), (-2, -5), (2, -5), (5, -2)]

// The most that the stones can add to a walk, for each wall.
pub const detour_per_wall = 40.0

pub type Walker { walls: List<Segment>, exit: Point, reached: List<(Point, F64)> }

pub fn Walker.new(walls: [Segment], exit: Point) -> Walker {
  var walker = Walker { walls, exit, reached: [] }, waiting = List<(Point, F64)>()
  for end in Set.of(walls.map(wall => wall.from) + walls.map(wall => wall.to)) {
    for (across, up) in stone_offsets {
      stone = Point(end.x + across, end.y + up)
      waiting.push((stone, walker.straight_to_exit(stone)))
    }
  }

  while waiting.find_min_by(((_, length)) => length) is some(nearest) {
    (stone, length) = waiting.swap_remove(nearest)
    if length == F64.infinity() { break }
    walker.reached.push((stone, length))
    for edit other in waiting { other.1 = walker.improved(other.1, other.0, stone, length) }
  }

  walker
}

// In units. It's infinite if there's no way out.
pub fn Walker.length_from(self, start: Point) -> F64 {
  var best = @straight_to_exit(start)
  for (stone, length) in @reached { best = @improved(best, start, stone, length) }
  best
}

fn Walker.improved(self, best: F64, from: Point, stone: Point, onward: F64) -> F64 {
  length = distance(from, stone) + onward
  line = Segment { from, to: stone }
  if length < best and not @walls.any(wall => wall.touches(line)) { length } else { best }
}

// The last step may touch the wall that the exit is in.
fn Walker.straight_to_exit(self, from: Point) -> F64 {
  line = Segment { from, to: @exit }
  is_blocked = @walls.any(wall => wall.has(from) or (wall.touches(line) and not wall.has(@exit)))
  if is_blocked { F64.infinity() } else { distance(from, @exit) }
}

fn distance(from: Point, to: Point) -> F64 { F64(to.x - from.x).hypot(F64(to.y - from.y)) }
