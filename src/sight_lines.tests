import random
import ./plain
import ./sketches { Scale }

type WallCount = Int where 0 <= it <= 40

fn expect_plain_sight_lines(scene: Scene, barriers: [Segment]) {
  lines = SightLines(scene)
  for index, from in scene.places {
    var expected = List<Int>(), found = List<Int>()
    for other, to in scene.places {
      if other != index and plain.is_clear(barriers, from, to) { expected.push(other) }
    }

    middle = index % 5
    for (first, end) in [(0, middle), (middle, scene.places.size + middle)] {
      lines.each_group(index, first, end, (group, seen) => {
        expect lines.groups_seen_by(index / group_size).has(u32(group))
        each_bit(seen, lane => found.push(group * group_size + lane))
      })
    }

    expect found == expected and lines.counts[index] == expected.size
  }
}

test "every sight line matches the plain version" (
  seed: u32,
  scale: Scale,
  count: WallCount,
  extra: u8,
) {
  var rng = random.new(seed)
  walls = sketches.any_walls(edit rng, scale, count)
  furniture = List.filled_by(rng.below(4), _ => sketches.any_outline(edit rng, scale, 5))
  exits = List.filled_by(extra % 140, _ => sketches.any_point(edit rng, scale))
  barriers = walls + furniture.flat_map(piece => copy piece.edges)
  expect_plain_sight_lines(Scene(sketches.extent(scale), walls, furniture, exits), barriers)

  // On a smaller floor, some of the barriers stick out, and some are wholly outside.
  floor = sketches.any_outline(edit rng, scale, 2).bounds
  inside = exits.filter(exit => floor.has(exit))
  expect_plain_sight_lines(Scene(floor, walls, furniture, inside), barriers)
}

test "every sight line among many small obstacles matches the plain version" (
  seed: u32,
  scale: Scale,
) {
  var rng = random.new(seed)
  plan = sketches.any_open_plan(edit rng, scale)
  expect_plain_sight_lines(Scene.of(plan), plain.barriers(plan))
}
