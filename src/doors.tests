import random
import ./plain { wall }
import ./sketches { Scale }

fn after_cut(walls: [Segment], door: Segment) -> List<Segment> {
  var cutter = Cutter(walls)
  cutter.cut(door)
  cutter.standing_walls()
}

fn plain_cut(edit walls: List<Segment>, door: Segment) {
  opened = walls.filter(wall => lies_along(door, wall))
  walls.retain(wall => not lies_along(door, wall))
  (door_start, door_end) = ends_in_order(door)
  for wall in opened {
    (wall_start, wall_end) = ends_in_order(wall)
    if wall_start < door_start { walls.push(Segment { from: wall_start, to: door_start }) }
    if door_end < wall_end { walls.push(Segment { from: door_end, to: wall_end }) }
  }
}

test "many doors leave the same walls as the plain version" (seed: u32, scale: Scale) {
  var rng = random.new(seed)
  walls = sketches.any_walls(edit rng, scale, 40)
  var cutter = Cutter(walls), expected = copy walls
  for door in sketches.any_walls(edit rng, scale, 40)[3..] {
    cutter.cut(door)
    plain_cut(edit expected, door)
  }

  expect cutter.standing_walls() == expected
}

test "a door opens every wall that it lies along" {
  expect after_cut([wall(9, 0, 0, 0)], wall(2, 0, 4, 0)) == [wall(0, 0, 2, 0), wall(4, 0, 9, 0)]
  expect after_cut([wall(0, 6, 6, 0)], wall(2, 4, 0, 6)) == [wall(2, 4, 6, 0)]
  expect after_cut([wall(0, 0, 0, 3), wall(0, 3, 0, 4), wall(0, 4, 0, 9)], wall(0, 2, 0, 5))
    == [wall(0, 0, 0, 2), wall(0, 5, 0, 9)]
}

test "a door leaves other walls whole" {
  other = each(wall(3, -1, 3, 1), wall(0, 1, 9, 1), wall(4, 0, 9, 0), wall(0, 0, 2, 0))
  expect after_cut([other], wall(2, 0, 4, 0)) == [other]
}
