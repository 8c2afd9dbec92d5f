import random
import ./plain
import ./plans { Plan }
import ./sketches { Scale }

// A point is in the sector of every walk that's of use to it, and only of those that it can see.
fn expect_right_sectors(plan: Plan) {
  scene = Scene.of(plan)
  routes = Routes(scene)
  batches = find(scene, routes, Grid.for_survey(plan))
  for point in plain.sampled_points(plan) {
    var covering = Set<Int>()
    for batch in batches {
      for fan in batch.fans {
        eye = scene.places[fan.place].at
        for sector in batch.sectors[fan.first..fan.end] {
          var is_inside = true
          batch.each_half_plane(sector, eye, scene.walls, half => {
            if half.depth(eye.offset_to(point)) < 0 { is_inside = false }
          })

          if not is_inside { continue }
          covering.add(2 * fan.place + fan.rank)
          expect [sector.heights, fan.heights, batch.heights].all(
            heights => heights.low <= point.y <= heights.high
          )
        }
      }
    }

    var visible = Map<Int, Walk>(), choices = walks.Choices()
    for place, corner in scene.places {
      if not plain.is_clear(scene.walls, Corner.in_the_open(point), corner) { continue }
      for rank in 0..2 {
        onward = routes.choices[place].ranked(rank) else break
        walk = Walk { ..onward, length: onward.length + lengths.between(point, corner.at) }
        visible[2 * place + rank] = walk
        _ = choices.offer(walk)
      }
    }

    for lead in covering { expect visible.has(lead) }
    for lead, walk in visible {
      if walk.length <= (choices.length_to_beat(walk.exit) else walk.length) {
        expect covering.has(lead)
      }
    }
  }
}

test "sectors have all the useful walks, and only visible ones" (seed: u32, scale: Scale) {
  var rng = random.new(seed)
  expect_right_sectors(sketches.any_plan(edit rng, scale, 16))
}

test "among many small obstacles, sectors have all the useful walks, and only visible ones" (
  seed: u32,
  scale: Scale,
) {
  set_time_limit(120s)
  var rng = random.new(seed)
  expect_right_sectors(sketches.any_open_plan(edit rng, scale))
}

test "a corner on the edge of a strip doesn't end a beam that's inside its wedge" {
  var rng = random.new(2624)
  expect_right_sectors(sketches.any_plan(edit rng, :in_a_far_corner, 16))
}

test "a corner on the other side of a wall that's seen edge on doesn't end a beam" {
  var rng = random.new(16_711_685)
  expect_right_sectors(sketches.any_plan(edit rng, :roomy, 16))
}
