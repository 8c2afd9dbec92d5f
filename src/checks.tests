import random
import ./plain
import ./sketches { Scale }

fn checks_of(text: Str) -> List<Check> {
  plan = plans.read(text)
  run_all(plan, Survey(plan))
}

test "a walk of exactly the limit is within it, and each check has its own limit" {
  checks = checks_of("floor 0,0 10,2\nexit W 0,1\nexit E 10,1\nlimit 5\nlimit-closed 6\ngrid 2")
  expect checks.map(check => check.closed) == [none, 0, 1]
  expect checks[0].passes()
  expect checks[1].runs == [Run { fault: :over_limit, first: 0, end: 2 }]
  expect checks[2].runs == [Run { fault: :over_limit, first: 3, end: 5 }]
}

test "a walk that's over by less than a tick is over" {
  checks = checks_of("floor 0,0 2000000,2000000\nexit W 0,1000001\nlimit 1000000\ngrid 2000000")
  expect checks[0].count(:over_limit) == 1
}

test "each faulty point is in one run, and no run leaves its row" (seed: u32, scale: Scale) {
  var rng = random.new(seed)
  plan = sketches.any_plan(edit rng, scale, 8)
  survey = Survey(plan)
  checks = run_all(plan, survey)
  expect checks.map(check => check.closed) == plain.closures(plan.exits.size)
  for check in checks {
    limit = if check.closed is none { plan.limit } else { plan.limit_closed }
    var expected = List<(Int, Fault)>(), listed = List<(Int, Fault)>(), longest = Map<u32, Int>()
    for index, is_sampled in survey.is_sampled {
      if not is_sampled { continue }

      if survey.choices[index].shortest(check.closed) is some(walk) {
        if walk.length > limit * 1024 { expected.push((index, :over_limit)) }
        longest[walk.exit] = max(longest.get(walk.exit) else 0, walk.length)
      } else {
        expected.push((index, :unreachable))
      }
    }

    for run in check.runs {
      expect survey.grid.point(run.first).y == survey.grid.point(run.end - 1).y
      for index in run.first..run.end { listed.push((index, run.fault)) }
    }

    expect listed == expected
    expect check.count(:over_limit) + check.count(:unreachable) == expected.size
    expect Map.of(check.longest, escape => (escape.walk.exit, Int(escape.walk.length))) == longest
    expect check.longest.first()?.walk.length == longest.values().max()
  }
}
