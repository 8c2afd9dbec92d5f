import random
import ./plain
import ./sketches { Scale }

type WallCount = Int where 0 <= it <= 40

fn expect_plain_sight_lines(scene: Scene) {
  lines = SightLines(scene)
  for index, from in scene.places {
    var expected = List<Int>(), found = List<Int>()
    for other, to in scene.places {
      if other != index and plain.is_clear(scene.walls, from, to) { expected.push(other) }
    }

    middle = index % 5
    for (first, end) in [(0, middle), (middle, scene.places.size + middle)] {
      lines.each_group(index, first, end, (group, seen) => {
        expect lines.groups_seen_by(index / group_size).has(u32(group))
        each_bit(seen, lane => found.push(group * group_size + lane))
      })
    }

    expect found == expected and lines.counts[index] == expected.size
  }
}

test "every pair matches the plain version" (seed: u32, scale: Scale, count: WallCount, extra: u8) {
  var rng = random.new(seed)
  walls = sketches.any_walls(edit rng, scale, count)
  furniture = List.filled_by(rng.below(4), _ => sketches.any_outline(edit rng, scale, 5))
  exits = List.filled_by(extra % 140, _ => sketches.any_point(edit rng, scale))
  expect_plain_sight_lines(Scene(walls, furniture, exits))
}

test "so does every pair among many small obstacles" (seed: u32, scale: Scale) {
  var rng = random.new(seed)
  expect_plain_sight_lines(Scene.of(sketches.any_open_plan(edit rng, scale)))
}
