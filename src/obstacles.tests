import random
import ./plain
import ./sketches { Scale }

type WallCount = Int where 0 <= it <= 40

test "sight lines match the plain version exactly" (seed: u32, scale: Scale, count: WallCount) {
  var rng = random.new(seed)
  walls = sketches.any_walls(edit rng, scale, count)
  obstacles = Obstacles(walls)
  var places = copy obstacles.corners
  for _ in 0..12 {
    places.push(Corner.in_the_open(sketches.any_point(edit rng, scale)))
  }

  for from in places {
    for to in places {
      seen = obstacles.look(from, to)
      expect (seen is :clear) == plain.is_clear(walls, from, to)
      if seen is :behind(wall) {
        expect walls.has(wall) and wall.crosses(Segment { from: from.at, to: to.at })
      }
    }
  }
}

test "every corner is found, once" (seed: u32, scale: Scale, count: WallCount) {
  var rng = random.new(seed)
  walls = sketches.any_walls(edit rng, scale, count)
  ends = Set.of(walls.flat_map(wall => copy [wall.from, wall.to][..])).keys()
  expected = ends.filter_map(end => Corner.among(walls, end))
  corners = Obstacles(walls).corners
  expect corners.size == expected.size and expected.all(corner => corners.has(corner))
}
