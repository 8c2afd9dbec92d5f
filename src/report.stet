// The report that's printed.
import unicode
import ./checks { Check, Run }
import ./inspections { Inspection }
import ./lengths { whole_units }
import ./room_tallies { Totals }
import ./tallies { Escape }
import ./zonings { LimitRange }

// The check's longest walk, and then all the points that fail it, a run on each line.
pub fn details<E>(inspection: Inspection, check: Check, print: fn([u8]) fails E) {
  print("{inspection.title(check.closed)}\n")
  if check.longest.first() is some(escape) { print(walk_line(inspection, escape)) }
  for run in check.runs { print(run_line(inspection, run)) }
  print("\n")
}

// The longest walk for each of the rooms' rows that fails.
pub fn room_walks<E>(inspection: Inspection, print: fn([u8]) fails E) {
  for number, room in inspection.plan.rooms {
    for check in inspection.rooms[number] {
      escape = check.walk_to_show() else continue
      print("{room.name}: {inspection.title(check.closed)}\n{walk_line(inspection, escape)}\n")
    }
  }
}

fn walk_line(inspection: Inspection, escape: Escape) -> Text {
  Inspection { plan, grid, routes, .. } = inspection
  route = routes.follow(grid.point(escape.index), escape.walk).map(point => "{point}").join(" > ")
  length = whole_units(escape.walk.length)
  "  longest walk  {length} {plan.unit} to {plan.exits[escape.walk.exit].name}: {route}\n"
}

fn run_line(inspection: Inspection, run: Run) -> Text {
  Inspection { plan, grid, .. } = inspection
  count = run.end - run.first
  (first, last) = (grid.point(run.first), grid.point(run.end - 1))
  points = if count == 1 { "{first}" } else { "{first} to {last} ({count} points)" }
  match run.fault {
    :unreachable => "  unreachable   {points}\n"
    :over_limit => "  over limit    {points}, up to {whole_units(run.longest)} {plan.unit}\n"
  }
}

const headings: List<Text> = ["Check", "Limit", "Longest", "Over limit", "Unreachable", "Result"]

fn cells(title: Str, limit: LimitRange, totals: Totals) -> List<Text> {
  [
    title,
    "{limit}",
    totals.longest.map(escape => "{whole_units(escape.walk.length)}") else "-",
    "{totals.over_limit}",
    "{totals.unreachable}",
    if totals.passes() { "pass" } else { "FAIL" },
  ]
}

// Two rows for each room, and a blank line. It's empty if there are no rooms.
pub fn room_table(inspection: Inspection) -> Text {
  if inspection.rooms.is_empty() { return "" }

  var rows: List<List<Text>> = [["Room"] + headings]
  for number, room in inspection.plan.rooms {
    for check in inspection.rooms[number] {
      rows.push([room.name] + cells(inspection.title(check.closed), check.limit, check.totals))
    }
  }

  unicode.format_table(rows, [:left, :left, :right, :right, :right, :right]) + "\n"
}

// A row for each check, and the verdict.
pub fn summary(inspection: Inspection) -> Text {
  Inspection { plan, checks, .. } = inspection
  var rows: List<List<Text>> = [headings]
  for check in checks {
    totals = Totals {
      over_limit: check.count(:over_limit),
      unreachable: check.count(:unreachable),
      longest: check.longest.first(),
    }

    rows.push(cells(inspection.title(check.closed), check.limit, totals))
  }

  sampled = inspection.sampled_count.with_noun("point", "points")
  results = unicode.format_table(rows, [:left, :right, :right, :right, :right])
  "{results}\n{verdict(inspection)}: {sampled} sampled, {plan.spacing} {plan.unit} apart.\n"
}

fn verdict(inspection: Inspection) -> Text {
  claim result.starts_with(if inspection.is_safe() { "PASS" } else { "FAIL" })

  if inspection.passes() { return "PASS" }

  failed = inspection.checks.count(check => not check.passes())
  "FAIL in {failed} of {inspection.checks.size} checks"
}
