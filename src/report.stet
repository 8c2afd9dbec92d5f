// The report that's printed.
import unicode
import ./checks { Check, Run }
import ./grids { Grid }
import ./inspections { Inspection }
import ./notations { Notation }
import ./table_rows { TableRow }
import ./tallies { Escape }

// The lists, unless only a summary is wanted, and then the tables.
pub fn write<E>(
  inspection: Inspection,
  notation: Notation,
  is_summary: Bool,
  print: fn([u8]) fails E,
) {
  if not is_summary {
    for check in inspection.checks { details(inspection, check, notation, print) }
    room_walks(inspection, notation, print)
  }

  print(room_table(inspection, notation))
  print(summary(inspection, notation))
}

// The check's longest walk, and then all the points that fail it, a run on each line.
fn details<E>(inspection: Inspection, check: Check, notation: Notation, print: fn([u8]) fails E) {
  print("{inspection.title(check.closed)}\n")
  if check.longest.first() is some(escape) { print(walk_line(inspection, escape, notation)) }

  // There can be millions of these lines, so they share one buffer.
  var line = ""
  for run in check.runs {
    line.clear()
    add_run(edit line, inspection.grid, run, notation)
    print(line)
  }

  print("\n")
}

// The longest walk for each of the rooms' rows that fails.
fn room_walks<E>(inspection: Inspection, notation: Notation, print: fn([u8]) fails E) {
  for number, room in inspection.plan.rooms {
    for row in inspection.rooms[number] {
      escape = row.walk_to_show() else continue
      walk = walk_line(inspection, escape, notation)
      print("{room.name}: {inspection.title(row.closed)}\n{walk}\n")
    }
  }
}

fn walk_line(inspection: Inspection, escape: Escape, notation: Notation) -> Text {
  Inspection { plan, grid, routes, .. } = inspection
  route = routes.follow(grid.point(escape.index), escape.walk).map(point => "{point}").join(" > ")
  length = notation.walk(escape.walk.length)
  "  longest walk  {length} {notation.unit} to {plan.exits[escape.walk.exit].name}: {route}\n"
}

fn add_run(edit line: Text, grid: Grid, run: Run, notation: Notation) {
  line.add(match run.fault {
    :unreachable => "  unreachable   "
    :over_limit => "  over limit    "
  })

  count = run.end - run.first
  line.add("{grid.point(run.first)}")
  if count > 1 { line.add(" to {grid.point(run.end - 1)} ({count} points)") }
  if run.fault is :over_limit {
    line.add(", up to {notation.walk(run.longest)} {notation.unit}")
  }

  line.push('\n')
}

const headings: List<Text> = ["Check", "Limit", "Longest", "Over limit", "Unreachable", "Result"]

fn cells(inspection: Inspection, row: TableRow, notation: Notation) -> List<Text> {
  TableRow { closed, limit, totals } = row
  [
    inspection.title(closed),
    notation.limits(limit),
    totals.longest.map(escape => notation.walk(escape.walk.length)) else "-",
    "{totals.over_limit}",
    "{totals.unreachable}",
    if totals.passes() { "pass" } else { "FAIL" },
  ]
}

// Two rows for each room, and a blank line. It's empty if there are no rooms.
fn room_table(inspection: Inspection, notation: Notation) -> Text {
  if inspection.rooms.is_empty() { return "" }

  var rows: List<List<Text>> = [["Room"] + headings]
  for number, room in inspection.plan.rooms {
    for row in inspection.rooms[number] {
      rows.push([room.name] + cells(inspection, row, notation))
    }
  }

  unicode.format_table(rows, [:left, :left, :right, :right, :right, :right]) + "\n"
}

// A row for each check, and the verdict.
fn summary(inspection: Inspection, notation: Notation) -> Text {
  Inspection { plan, checks, .. } = inspection
  var rows: List<List<Text>> = [headings]
  for check in checks { rows.push(cells(inspection, check.row(), notation)) }

  sampled = inspection.sampled_count.with_noun("point", "points")
  spacing = notation.exact(plan.spacing)
  results = unicode.format_table(rows, [:left, :right, :right, :right, :right])
  "{results}\n{verdict(inspection)}: {sampled} sampled, {spacing} {notation.unit} apart.\n"
}

fn verdict(inspection: Inspection) -> Text {
  claim result.starts_with(if inspection.is_safe() { "PASS" } else { "FAIL" })

  if inspection.passes() { return "PASS" }

  failed = inspection.checks.count(check => not check.passes())
  "FAIL in {failed} of {inspection.checks.size} checks"
}
