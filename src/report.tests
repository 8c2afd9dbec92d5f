// Reads the printed report back, and compares it with the plain version's walks.
import random
import ./geometry { Point }
import ./mistakes { Mistake }
import ./plain
import ./plans { Plan }
import ./sight { Corner }
import ./sketches { Scale }

const in_units = Notation("units")

fn point_in(word: Str) -> Point {
  numbers = word.split(',').filter_map(part => part.to_int())
  Point(numbers[0], numbers[1])
}

// A line for each failing point that the check's details list.
fn printed_faults(inspection: Inspection, check: Check) -> List<Text> {
  var printed = List<u8>(), faults = List<Text>()
  details(inspection, check, in_units, piece => printed.extend(piece))
  for line in printed.utf8_lossy().lines() {
    fault =
      ["over limit", "unreachable"].first_where(name => line.starts_with("  {name}")) else continue
    words = line.trim().trim_prefix(fault).words().list()
    first = point_in(words[0])
    last = if words.get(1) == "to" { point_in(words[2]) } else { first }
    expect first.y == last.y

    var x = Int(first.x)
    while x <= last.x {
      faults.push("{fault} {x},{first.y}")
      x += inspection.plan.spacing
    }
  }

  faults
}

// Each sampled point, and the length of its walk to each exit.
fn plain_walks(plan: Plan) -> List<(Point, List<Int?>)> {
  walls = plain.barriers(plan)
  searches = plan.exits.map(exit => plain.corner_walks(walls, exit.at))
  plain.sampled_points(plan).map(point => {
    start = Corner.in_the_open(point)
    (point, searches.map(reached => plain.walk_length(walls, reached, start)))
  })
}

// One check of some points, with a line for each that fails. `longest` is -1 if none has a walk.
type PlainRow {
  closed: u32?,
  text: Text,
  faults: List<Text>,
  unreachable: Int,
  over_limit: Int,
  longest: Int,
}

fn plain_row(plan: Plan, walks: [(Point, List<Int?>)], closed: u32?) -> PlainRow {
  var faults = List<Text>(), lengths = List<Int>(), limits = Set<Int>()
  for (point, by_exit) in walks {
    limit = plain.limit_at(plan, point, closed)
    limits.add(limit)
    if plain.shortest(by_exit, closed) is some(length) {
      lengths.push(length.ceil_div(1024))
      if length > limit * 1024 { faults.push("over limit {point}") }
    } else {
      faults.push("unreachable {point}")
    }
  }

  title = if closed is some(exit) { "{plan.exits[exit].name} closed" } else { "All exits open" }
  longest = lengths.max().map(length => "{length}") else "-"
  sorted = limits.keys().sorted()
  limit = if sorted is [only] { "{only}" } else { "{sorted[0]}-{sorted[sorted.size - 1]}" }
  unreachable = walks.size - lengths.size
  over_limit = faults.size - unreachable
  outcome = if faults.is_empty() { "pass" } else { "FAIL" }
  text = "{title} {limit} {longest} {over_limit} {unreachable} {outcome}"
  PlainRow { closed, text, faults, unreachable, over_limit, longest: lengths.max() else -1 }
}

fn lines_in(text: Str) -> List<Text> { text.lines().map(line => line.words().list().join(" ")) }

fn expect_plain_rooms(inspection: Inspection, walks: [(Point, List<Int?>)]) {
  plan = inspection.plan
  lines = lines_in(room_table(inspection, in_units))
  expect lines.size == if plan.rooms.is_empty() { 0 } else { 2 * plan.rooms.size + 2 }
  var shown = List<u8>()
  room_walks(inspection, in_units, piece => shown.extend(piece))
  var unread = lines_in(shown.utf8_lossy())
  for number, room in plan.rooms {
    own = walks.filter(((point, _)) => room.outline.covers(point))
    rows = plain.closures(plan.exits.size).map(closed => plain_row(plan, own, closed))
    worst = rows[1..].sorted_by(row => (-row.unreachable, -row.over_limit, -row.longest))[0]
    printed = lines[2 * number + 1..2 * number + 3]
    expect printed == ["{room.name} {rows[0].text}", "{room.name} {worst.text}"]
    expect printed.all(line => line.ends_with("pass")) == rows.all(row => row.faults.is_empty())
    for row in [rows[0], worst] {
      if row.faults.is_empty() or row.longest < 0 { continue }

      expect unread[0] == "{room.name}: {inspection.title(row.closed)}" and unread[2] == ""
      expect_longest_walk(unread[1], plan, own, row.closed)
      unread.remove_range(0, 3)
    }
  }

  expect unread.is_empty()
}

// The line has a route to an open exit, from one of the points whose walk is the longest.
fn expect_longest_walk(line: Str, plan: Plan, walks: [(Point, List<Int?>)], closed: u32?) {
  longest = walks.filter_map(((_, by_exit)) => plain.shortest(by_exit, closed)).max() else -1
  (heading, some(points)) = line.cut(':') else panic("it has a route")
  route = points.split('>').map(word => point_in(word.trim()))
  expect walks.any(
    ((point, by_exit)) => point == route[0] and plain.shortest(by_exit, closed) == longest
  )
  expect plain.route_length(route) == longest

  exit = plan.exits.find_where(exit => {
    heading == "longest walk {longest.ceil_div(1024)} units to {exit.name}"
  }) else panic("it gives the length and an exit")

  expect u32(exit) != closed and route.last() == plan.exits[exit].at
}

fn refused_line(plan: Plan) -> Int? {
  _ = Inspection(plan, 1_000_000, is_drawn: false) catch mistake { return mistake.line }
  none
}

fn expect_plain_report(take given: Plan) {
  var plan = given
  walks = plain_walks(plan)
  if walks.is_empty() {
    expect Inspection(plan, 1_000_000, is_drawn: false) fails Mistake { line: none, .. }
    return
  }

  // The first room that has no point is refused, until there are none of those left.
  while plan.rooms.find_where(room => not walks.any(((point, _)) => room.outline.covers(point)))
      is some(empty) {
    expect refused_line(plan) == plan.rooms[empty].line
    _ = plan.rooms.remove(empty)
  }

  inspection = Inspection(plan, 1_000_000, is_drawn: false)
  lines = lines_in(summary(inspection, in_units))
  var failed = 0
  for number, closed in plain.closures(plan.exits.size) {
    row = plain_row(plan, walks, closed)
    expect printed_faults(inspection, inspection.checks[number]) == row.faults
    expect lines[1 + number] == row.text
    failed += Int(not row.faults.is_empty())
  }

  expect_plain_rooms(inspection, walks)

  ending = if failed == 0 { "PASS" } else { "FAIL in {failed} of {plan.exits.size + 1} checks" }
  expect lines[lines.size - 1].starts_with("{ending}: {walks.size.with_commas()} point")
}

test "the report has the plain version's failing points, totals and verdict" (
  seed: u32,
  scale: Scale,
) {
  set_time_limit(120s)
  var rng = random.new(seed)
  expect_plain_report(sketches.any_plan(edit rng, scale, 6))
}

test "the report of a plan with rooms matches the plain version's" (seed: u32, scale: Scale) {
  set_time_limit(120s)
  var rng = random.new(seed)
  expect_plain_report(sketches.any_plan_with_rooms(edit rng, scale, 6))
}

test "the report matches the plain version's across bands, whichever limit is the greater" {
  set_time_limit(120s)
  (limit, limit_closed) = each((40, 70), (70, 40), (200, 200))
  floor = "floor 0,0 70,68\nwall 30,0 30,50\nexit A 0,10\nexit B 70,60\ngrid 2"
  closet = each("", "wall 60,0 60,10 70,10")
  expect_plain_report(plans.read("{floor}\n{closet}\nlimit {limit}\nlimit-closed {limit_closed}"))
}

test "the report matches the plain version's for rooms that span bands, in either order" {
  set_time_limit(120s)
  floor =
    "floor 0,0 70,68\nwall 30,0 30,50\nwall 60,0 60,10 70,10\nlimit 40\nlimit-closed 70\ngrid 2"
  lines = """
    exit A 0,10
    exit B 70,60
    room All: -9,-9 99,99
    room Wing: 21,1 69,67 21,67 limit 60
    room Store: 50,50 70,68 limit 9 limit-closed 200
    room Closet: 60,0 70,10 limit-closed 5
    """.lines()
  expect_plain_report(plans.read("{floor}\n{each(lines, lines.reversed()).join("\n")}"))
}

test "of closed exits whose longest walks are printed alike, the first is the worst" {
  // The walk to Near is 9 units and a bit, and the walk to Far is 10.
  exits = each("exit Near 0,2\nexit Far 19,1", "exit Far 19,1\nexit Near 0,2")
  plan = plans.read("floor 0,0 19,2\n{exits}\nlimit 20\ngrid 2\nroom Desk: 8,0 10,2")
  expect lines_in(room_table(Inspection(plan, 100, is_drawn: false), in_units))[2]
    == "Desk {plan.exits[0].name} closed 20 10 0 0 pass"
}
