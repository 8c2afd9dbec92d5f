// Reads the printed report back, and compares it with the plain version's walks.
import random
import ./geometry { Point }
import ./grids { Grid }
import ./plain
import ./plans { Mistake, Plan }
import ./sight { Corner }
import ./sketches { Scale }

fn point_in(word: Str) -> Point {
  numbers = word.split(',').filter_map(part => part.to_int())
  Point(numbers[0], numbers[1])
}

// A line for each failing point that the check's details list.
fn printed_faults(inspection: Inspection, check: Check) -> List<Text> {
  var printed = List<u8>(), faults = List<Text>()
  details(inspection, check, piece => printed.extend(piece))
  for line in printed.utf8_lossy().lines() {
    fault =
      ["over limit", "unreachable"].first_where(name => line.starts_with("  {name}")) else continue
    words = line.trim().trim_prefix(fault).words().list()
    first = point_in(words[0])
    last = if words.get(1) == "to" { point_in(words[2]) } else { first }
    expect first.y == last.y

    var x = Int(first.x)
    while x <= last.x {
      faults.push("{fault} {x},{first.y}")
      x += inspection.plan.spacing
    }
  }

  faults
}

// Each sampled point, and the length of its walk to each exit.
fn plain_walks(plan: Plan) -> List<(Point, List<Int?>)> {
  (grid, walls) = (Grid(plan.floor.bounds, plan.spacing), plan.barriers())
  searches = plan.exits.map(exit => plain.corner_walks(walls, exit.at))
  var walks = List<(Point, List<Int?>)>()
  for index, is_sampled in plain.members(grid.standing_room(plan), grid) {
    if not is_sampled { continue }

    start = Corner.in_the_open(grid.point(index))
    walks.push((start.at, searches.map(reached => plain.walk_length(walls, reached, start))))
  }

  walks
}

fn refused_line(plan: Plan) -> Int? {
  _ = Inspection(plan, 1_000_000, is_drawn: false) catch mistake { return mistake.line }
  none
}

fn expect_plain_report(take given: Plan) {
  var plan = given
  walks = plain_walks(plan)
  if walks.is_empty() {
    expect Inspection(plan, 1_000_000, is_drawn: false) fails Mistake { line: none, .. }
    return
  }

  // The first room that has no point is refused, until there are none of those left.
  while plan.rooms.find_where(room => not walks.any(((point, _)) => room.outline.covers(point)))
      is some(empty) {
    expect refused_line(plan) == plan.rooms[empty].line
    _ = plan.rooms.remove(empty)
  }

  inspection = Inspection(plan, 1_000_000, is_drawn: false)
  lines = summary(inspection).lines().map(line => line.words().list().join(" "))
  var failed = 0
  for number, closed in plain.closures(plan.exits.size) {
    var faults = List<Text>(), lengths = List<Int>(), limits = Set<Int>()
    for (point, by_exit) in walks {
      limit = plain.limit_at(plan, point, closed)
      limits.add(limit)
      if plain.shortest(by_exit, closed) is some(length) {
        lengths.push(length.ceil_div(1024))
        if length > limit * 1024 { faults.push("over limit {point}") }
      } else {
        faults.push("unreachable {point}")
      }
    }

    expect printed_faults(inspection, inspection.checks[number]) == faults

    title = if closed is some(exit) { "{plan.exits[exit].name} closed" } else { "All exits open" }
    longest = lengths.max().map(length => "{length}") else "-"
    sorted = limits.keys().sorted()
    limit = if sorted is [only] { "{only}" } else { "{sorted[0]}-{sorted[sorted.size - 1]}" }
    unreachable = walks.size - lengths.size
    outcome = if faults.is_empty() { "pass" } else { "FAIL" }
    expect lines[1 + number]
      == "{title} {limit} {longest} {faults.size - unreachable} {unreachable} {outcome}"
    failed += Int(not faults.is_empty())
  }

  ending = if failed == 0 { "PASS" } else { "FAIL in {failed} of {plan.exits.size + 1} checks" }
  expect lines[lines.size - 1].starts_with("{ending}: {walks.size.with_commas()} point")
}

test "the report has the plain version's failing points, totals and verdict" (
  seed: u32,
  scale: Scale,
) {
  set_time_limit(120s)
  var rng = random.new(seed)
  expect_plain_report(sketches.any_plan(edit rng, scale, 6))
}

test "so it does with rooms" (seed: u32, scale: Scale) {
  set_time_limit(120s)
  var rng = random.new(seed)
  expect_plain_report(sketches.any_plan_with_rooms(edit rng, scale, 6))
}

test "so it does across patches and bands, whichever limit is the greater" {
  set_time_limit(120s)
  (limit, limit_closed) = each((40, 70), (70, 40), (200, 200))
  floor = "floor 0,0 70,68\nwall 30,0 30,50\nexit A 0,10\nexit B 70,60\ngrid 2"
  closet = each("", "wall 60,0 60,10 70,10")
  expect_plain_report(plans.read("{floor}\n{closet}\nlimit {limit}\nlimit-closed {limit_closed}"))
}
