// A whole inspection of one plan.
import parallel
import ./checks { Check }
import ./grids { Grid }
import ./listings { Limits }
import ./patches { patch_side }
import ./plans { Mistake, Plan }
import ./routes { Routes }
import ./scenes { Scene }
import ./shades { Shading }
import ./surveys { Survey }
import ./tallies { Tally }

// The first check has every exit open, and each of the others has one closed. There's a shading for
// each band of the grid, if the inspection is to be drawn.
pub type Inspection {
  pub readonly plan: Plan,
  pub readonly grid: Grid,
  pub readonly sampled_count: Int,
  pub readonly routes: Routes,
  pub readonly checks: List<Check>,
  pub readonly shadings: List<Shading>,
}

pub fn Inspection.new(take plan: Plan, max_points: Int, is_drawn: Bool) -> Inspection {
  grid = Grid(plan.floor.bounds, plan.spacing)
  points = grid.count()
  if points > max_points {
    fail Mistake {
      line: none,
      message: "the grid has {points.with_commas()} points: space it wider, or raise --max-points",
    }
  }

  // With no points to fail, any plan would pass.
  survey = Survey(plan)
  sampled_count = survey.sampled.count()
  if sampled_count == 0 {
    fail Mistake { line: none, message: "no point of the grid is on open floor: space it closer" }
  }

  bands =
    parallel.filled_by(survey.band_count(), band => inspect_band(plan, survey, band, is_drawn))

  var tallied = List<Tally>(), shadings = List<Shading>()
  for band, (tally, shading) in take bands {
    invariant tallied.size == band
    invariant every done, each in tallied { each.is_whole(Limits.of(plan), survey.grid, done) }

    tallied.push(tally)
    if is_drawn { shadings.push(shading) }
  }

  (listing, records) = tallies.join(Limits.of(plan), survey.grid, tallied)
  results = checks.run_all(plan.exits.size, listing, records)
  var routes = survey.into_routes()

  // The report shows each check's longest walk, and the picture shows its longest to each exit.
  shown = if is_drawn { plan.exits.size } else { 1 }
  if results.any(
    check => check.longest.first_items(shown).any(escape => routes.pass_a_fork(escape.walk))
  ) {
    routes = Routes.exact(Scene.of(plan))
  }

  Inspection { plan, grid, sampled_count, routes, checks: results, shadings }
}

fn inspect_band(plan: Plan, survey: Survey, band: Size, is_drawn: Bool) -> (Tally, Shading) {
  claim result.0.is_whole(Limits.of(plan), survey.grid, band)

  var tally = Tally(Limits.of(plan), survey.grid, band), shading = Shading(plan)
  spec var done = 0
  survey.each_patch(band, (area, patch) => {
    invariant tally.grid == survey.grid, tally.limits == Limits.of(plan)
    invariant tally.bottom == band * patch_side
    invariant tally.has_reached(min(done * patch_side, survey.grid.columns.count))

    tally.add(area, patch)
    if is_drawn { shading.add(area, patch) }
    spec done += 1
  })

  shading.finish()
  (tally, shading)
}

pub fn Inspection.passes(self) -> Bool { @checks.all(check => check.passes()) }

pub fn Inspection.title(self, check: Check) -> Text {
  if check.closed is some(exit) { "{@plan.exits[exit].name} closed" } else { "All exits open" }
}
