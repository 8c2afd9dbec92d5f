import random
import ./plain
import ./sketches { Scale }

type WallCount = Int where 0 <= it <= 16

test "every pair matches the plain version" (seed: u32, scale: Scale, count: WallCount, extra: u8) {
  var rng = random.new(seed)
  walls = sketches.any_walls(edit rng, scale, count)
  obstacles = Obstacles(walls)
  var places = copy obstacles.corners
  for _ in 0..extra % 140 {
    places.push(Corner.in_the_open(sketches.any_point(edit rng, scale)))
  }

  // In order, groups are small enough to fall wholly within a shadow.
  places.sort_by(place => place.at)
  neighbors = among(places, obstacles)
  for index, from in places {
    var expected = List<u32>()
    for other, to in places {
      if other != index and plain.is_clear(walls, from, to) { expected.push(u32(other)) }
    }

    expect neighbors[index] == expected
  }
}
