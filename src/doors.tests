import random
import ./plain { wall }
import ./plans { bare_floor, complaint }
import ./sketches { Scale }

fn after_cut(walls: [Segment], door: Segment) -> List<Segment> {
  var cutter = Cutter(walls)
  cutter.cut(door)
  cutter.standing_walls()
}

fn plain_cut(edit walls: List<Segment>, door: Segment) {
  opened = walls.filter(wall => lies_along(door, wall))
  walls.retain(wall => not lies_along(door, wall))
  (door_start, door_end) = ends_in_order(door)
  for wall in opened {
    (wall_start, wall_end) = ends_in_order(wall)
    if wall_start < door_start { walls.push(Segment { from: wall_start, to: door_start }) }
    if door_end < wall_end { walls.push(Segment { from: door_end, to: wall_end }) }
  }
}

test "many doors leave the same walls as the plain version" (seed: u32, scale: Scale) {
  var rng = random.new(seed)
  walls = sketches.any_walls(edit rng, scale, 40)
  var cutter = Cutter(walls), expected = copy walls
  for door in sketches.any_walls(edit rng, scale, 40)[3..] {
    cutter.cut(door)
    plain_cut(edit expected, door)
  }

  expect cutter.standing_walls() == expected
}

test "a door opens every wall that it lies along" {
  expect after_cut([wall(9, 0, 0, 0)], wall(2, 0, 4, 0)) == [wall(0, 0, 2, 0), wall(4, 0, 9, 0)]
  expect after_cut([wall(0, 6, 6, 0)], wall(2, 4, 0, 6)) == [wall(2, 4, 6, 0)]
  expect after_cut([wall(0, 0, 0, 3), wall(0, 3, 0, 4), wall(0, 4, 0, 9)], wall(0, 2, 0, 5))
    == [wall(0, 0, 0, 2), wall(0, 5, 0, 9)]
}

test "a door leaves other walls whole" {
  other = each(wall(3, -1, 3, 1), wall(0, 1, 9, 1), wall(4, 0, 9, 0), wall(0, 0, 2, 0))
  expect after_cut([other], wall(2, 0, 4, 0)) == [other]
}

test "a door may span a gap that was left for it" {
  expect plans.read(bare_floor + "wall 5,0 6,3\ndoor 6,3 7,8").walls == [wall(5, 0, 6, 3)]
}

fn written(outline: Outline) -> Text { outline.edges.map(edge => "{edge.from}").join(" ") }

test "doors are accepted exactly if all their ends are on something" (seed: u32, scale: Scale) {
  var rng = random.new(seed)
  plan = sketches.any_plan(edit rng, scale, 30)
  var drawing = "floor {written(plan.floor)}\nlimit 1\ngrid 1\n"
  for wall in plan.walls { drawing.add("wall {wall.from} {wall.to}\n") }
  for piece in plan.furniture { drawing.add("furniture {written(piece)}\n") }

  // This may be on a joint, but a mistake in a door is found first.
  drawing.add("exit A {plan.floor.edges[0].from}\n")
  barriers = plain.barriers(plan)
  var accepted = List<Text>()
  for door in sketches.any_walls(edit rng, scale, 30)[4..] {
    if plan.floor.edges.any(edge => lies_along(door, edge)) { continue }

    at = rng.below(accepted.size + 1)
    accepted.insert(at, "door {door.from} {door.to}\n")
    message = complaint(accepted.join("") + drawing)
    if [door.from, door.to].all(end => barriers.any(barrier => barrier.has(end))) {
      expect message == "no mistake" or message.contains("an exit can't be on a joint")
    } else {
      expect message
        == "{at + 1}: a door must lie exactly along a wall, or span a gap between walls"
      _ = accepted.remove(at)
    }
  }
}
