import random
import ./plain
import ./sketches { Scale }

fn expect_plain_lengths(plan: Plan) {
  survey = Survey(plan)
  walls = plan.barriers()
  searches = plan.exits.map(exit => plain.corner_walks(walls, exit.at))
  for index, is_sampled in survey.is_sampled {
    if not is_sampled { continue }

    start = Corner.in_the_open(survey.grid.point(index))
    by_exit = searches.map(reached => plain.walk_length(walls, reached, start))
    for closed in plain.closures(plan.exits.size) {
      expect survey.choices[index].shortest(closed)?.length == plain.shortest(by_exit, closed)
    }
  }
}

test "every point's walk matches the plain version exactly" (seed: u32, scale: Scale) {
  var rng = random.new(seed)
  expect_plain_lengths(sketches.any_plan(edit rng, scale, 10))
}

test "so does a grid of several patches" (seed: u32) {
  set_time_limit(120s)
  var rng = random.new(seed)
  var plan = sketches.any_plan(edit rng, :vast, 5)
  plan.spacing = 2 * geometry.max_coordinate / 40
  expect_plain_lengths(plan)
}
