// A whole inspection of one plan.
import ./checks { Check }
import ./grids { Grid }
import ./plans { Mistake, Plan }
import ./surveys { Survey }

// The first check has every exit open, and each of the others has one closed.
pub type Inspection {
  pub readonly plan: Plan,
  pub readonly survey: Survey,
  pub readonly checks: List<Check>,
}

pub fn Inspection.new(take plan: Plan, max_points: Int) -> Inspection {
  points = Grid(plan.floor.bounds, plan.spacing).count()
  if points > max_points {
    fail Mistake {
      line: none,
      message: "the grid has {points.with_commas()} points: space it wider, or raise --max-points",
    }
  }

  // With no points to fail, any plan would pass.
  survey = Survey(plan)
  if not survey.is_sampled.has(true) {
    fail Mistake { line: none, message: "no point of the grid is on open floor: space it closer" }
  }

  Inspection { checks: checks.run_all(plan, survey), plan, survey }
}

pub fn Inspection.passes(self) -> Bool { @checks.all(check => check.passes()) }

pub fn Inspection.title(self, check: Check) -> Text {
  if check.closed is some(exit) { "{@plan.exits[exit].name} closed" } else { "All exits open" }
}
