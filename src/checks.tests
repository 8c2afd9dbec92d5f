import random
import ./inspections { Inspection }
import ./patches { no_way }
import ./plain
import ./plans
import ./samples
import ./sketches { Scale }
import ./surveys { Survey }

fn checks_of(text: Str) -> List<Check> {
  plan = plans.read(text)
  Inspection(plan, 1000, is_drawn: false).checks
}

test "a walk of exactly the limit is within it, and each check has its own limit" {
  checks = checks_of("floor 0,0 10,2\nexit W 0,1\nexit E 10,1\nlimit 5\nlimit-closed 6\ngrid 2")
  expect checks.map(check => check.closed) == [none, 0, 1]
  expect checks[0].passes()
  expect checks[1].runs == [Run { fault: :over_limit, first: 0, end: 2, longest: 9 * 1024 }]
  expect checks[2].runs == [Run { fault: :over_limit, first: 3, end: 5, longest: 9 * 1024 }]
}

test "a walk that's over by less than a tick is over" {
  checks = checks_of("floor 0,0 2000000,2000000\nexit W 0,1000001\nlimit 1000000\ngrid 2000000")
  expect checks[0].count(:over_limit) == 1
}

test "a point has its rooms' lowest limit, and a run goes on across rooms" {
  hall = "floor 0,0 12,2\nexit W 0,1\nlimit 4\ngrid 2\n"
  (wing, store) = ("room Wing: 4,0 10,2 limit 8\n", "room Store: 6,0 8,2 limit 6\n")
  check = checks_of(hall + each(wing + store, store + wing))[0]
  expect check.runs == [Run { fault: :over_limit, first: 3, end: 6, longest: 11 * 1024 }]
  expect check.limit == LimitRange { lowest: 4, highest: 8 }
}

test "each faulty point is in one run, and no run leaves its row" (seed: u32, scale: Scale) {
  set_time_limit(120s)
  var rng = random.new(seed)
  var plan = sketches.any_plan_with_rooms(edit rng, scale, 8)
  plan.spacing = max(plan.spacing / each(1, 4), 1)
  survey = Survey(plan)
  points = samples.of(survey)
  if points.is_empty() { return }

  plan.rooms.retain(
    room => points.any(((index, _)) => room.outline.covers(survey.grid.point(index)))
  )
  checks = Inspection(plan, 1_000_000, is_drawn: false).checks
  expect checks.map(check => check.closed) == plain.closures(plan.exits.size)
  for check in checks {
    var expected = List<(Int, Fault)>(), listed = List<(Int, Fault)>(), longest = Map<u32, Escape>()
    var lengths = List.filled(survey.grid.count(), no_way)
    for (index, choices) in points {
      if choices.shortest(check.closed) is some(walk) {
        lengths[index] = walk.length
        limit = plain.limit_at(plan, survey.grid.point(index), check.closed)
        if walk.length > limit * 1024 { expected.push((index, :over_limit)) }
        if walk.length > (longest.get(walk.exit)?.walk.length else -1) {
          longest[walk.exit] = Escape { index, walk }
        }
      } else {
        expected.push((index, :unreachable))
      }
    }

    for run in check.runs {
      expect survey.grid.point(run.first).y == survey.grid.point(run.end - 1).y
      expect run.longest == lengths[run.first..run.end].max()
      for index in run.first..run.end { listed.push((index, run.fault)) }
    }

    expect listed == expected
    expect List.filled_by(survey.grid.count(), index => index).filter(index => check.lists(index))
      == expected.map(((index, _)) => index)
    expect check.count(:over_limit) + check.count(:unreachable) == expected.size
    expect Map.of(check.longest, escape => (escape.walk.exit, escape)) == longest
    expect check.longest.first()?.walk.length
      == longest.values().map(escape => escape.walk.length).max()
  }
}
