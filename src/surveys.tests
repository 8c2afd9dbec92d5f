import random
import ./cautious { Walker }
import ./plain
import ./samples
import ./sight { Corner }
import ./sketches { Scale }

fn expect_plain_lengths(plan: Plan) {
  survey = Survey(plan)
  walls = plain.barriers(plan)
  searches = plan.exits.map(exit => plain.corner_walks(walls, exit.at))
  for (index, choices) in samples.of(survey) {
    start = Corner.in_the_open(survey.grid.point(index))
    by_exit = searches.map(reached => plain.walk_length(walls, reached, start))
    for closed in plain.closures(plan.exits.size) {
      expect choices.shortest(closed)?.length == plain.shortest(by_exit, closed)
    }
  }
}

test "every point's walk matches the plain version exactly" (seed: u32, scale: Scale) {
  var rng = random.new(seed)
  expect_plain_lengths(sketches.any_plan(edit rng, scale, 10))
}

test "every point's walk matches the plain version on a grid of several patches" (seed: u32) {
  set_time_limit(120s)
  var rng = random.new(seed)
  var plan = sketches.any_plan(edit rng, :vast, 5)
  plan.spacing = 2 * geometry.max_coordinate / 40
  expect_plain_lengths(plan)
}

const office: Str = embed "../examples/office.plan"

test "every point's walk matches the plain version in the example office" {
  set_time_limit(120s)
  expect_plain_lengths(plans.read(office.replace("grid 200", "grid 500")))
}

test "no walk is shorter or longer than one that never touches a wall" (seed: u32) {
  set_time_limit(120s)
  var rng = random.new(seed)
  plan = sketches.any_plan(edit rng, :roomy, 10)
  survey = Survey(plan)
  walls = plain.barriers(plan)
  walkers = plan.exits.map(exit => Walker(walls, exit.at))
  for (index, choices) in samples.of(survey) {
    by_exit = walkers.map(walker => walker.length_from(survey.grid.point(index)))
    for closed in plain.closures(plan.exits.size) {
      var expected = F64.infinity()
      for exit, length in by_exit {
        if u32(exit) != closed { expected = min(expected, length) }
      }

      found = choices.shortest(closed)
      expect (found is none) == (expected == F64.infinity())
      if found is some(walk) {
        units = F64(walk.length) / 1024.0
        expect expected - cautious.detour_per_wall * F64(walls.size) <= units <= expected + 0.1
      }
    }
  }
}

// These are the conditions of `sight.no_route_slips_through`.
fn expect_clear_route(walls: [Segment], route: [Point]) {
  var from = Corner.in_the_open(route[0])
  for at in route[1..route.size - 1] {
    to = Corner.among(walls, at) else panic("it turns at {at}, which isn't a corner")
    expect at != from.at and plain.is_clear(walls, from, to)
    from = to
  }

  expect plain.is_clear(walls, from, Corner.in_the_open(route[route.size - 1]))
}

test "a point's route has only clear legs, turns only at corners, and is as long as it says" (
  seed: u32,
  scale: Scale,
) {
  set_time_limit(120s)
  var rng = random.new(seed)
  plan = if each(true, false) {
    sketches.any_plan(edit rng, scale, 12)
  } else {
    sketches.any_open_plan(edit rng, scale)
  }

  survey = Survey(plan)
  walls = plain.barriers(plan)
  for (index, choices) in samples.of(survey) {
    for rank in 0..2 {
      walk = choices.ranked(rank) else break
      route = survey.routes.follow(survey.grid.point(index), walk)
      expect_clear_route(walls, route)
      expect route.last() == plan.exits[walk.exit].at
      expect plain.route_length(route) == walk.length
    }
  }
}
