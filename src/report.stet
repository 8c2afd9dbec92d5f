// The report that's printed.
import unicode
import ./checks { Check, Run }
import ./inspections { Inspection }
import ./lengths { whole_units }

// The check's longest walk, and then all the points that fail it, a run on each line.
pub fn details<E>(inspection: Inspection, check: Check, print: fn([u8]) fails E) {
  Inspection { plan, grid, routes, .. } = inspection
  print("{inspection.title(check)}\n")
  if check.longest.first() is some(escape) {
    route = routes.follow(grid.point(escape.index), escape.walk)
    length = whole_units(escape.walk.length)
    print("  longest walk  {length} {plan.unit} to {plan.exits[escape.walk.exit].name}: ")
    print(route.map(point => "{point}").join(" > ") + "\n")
  }

  for run in check.runs { print(run_line(inspection, run)) }
  print("\n")
}

fn run_line(inspection: Inspection, run: Run) -> Text {
  Inspection { plan, grid, .. } = inspection
  count = run.end - run.first
  (first, last) = (grid.point(run.first), grid.point(run.end - 1))
  points = if count == 1 { "{first}" } else { "{first} to {last} ({count} points)" }
  match run.fault {
    :unreachable => "  unreachable   {points}\n"
    :over_limit => "  over limit    {points}, up to {whole_units(run.longest)} {plan.unit}\n"
  }
}

// A row for each check, and the verdict.
pub fn summary(inspection: Inspection) -> Text {
  Inspection { plan, checks, .. } = inspection
  var rows: List<List<Text>> = [
    ["Check", "Limit", "Longest", "Over limit", "Unreachable", "Result"],
  ]
  for check in checks {
    longest = check.longest.first().map(escape => "{whole_units(escape.walk.length)}")
    rows.push([
      inspection.title(check),
      "{check.limit}",
      longest else "-",
      "{check.count(:over_limit)}",
      "{check.count(:unreachable)}",
      if check.passes() { "pass" } else { "FAIL" },
    ])
  }

  sampled = inspection.sampled_count.with_noun("point", "points")
  results = unicode.format_table(rows, [:left, :right, :right, :right, :right])
  "{results}\n{verdict(inspection)}: {sampled} sampled, {plan.spacing} {plan.unit} apart.\n"
}

fn verdict(inspection: Inspection) -> Text {
  claim result.starts_with(if inspection.is_safe() { "PASS" } else { "FAIL" })

  if inspection.passes() { return "PASS" }

  failed = inspection.checks.count(check => not check.passes())
  "FAIL in {failed} of {inspection.checks.size} checks"
}
