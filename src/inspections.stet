// A whole inspection of one plan.
import parallel
import ./checks { Check, lists_exactly }
import ./findings { Findings }
import ./grids { Grid }
import ./listings { Listing, Sample, have_own_limits }
import ./mistakes { Mistake }
import ./plans { Plan }
import ./room_checks
import ./room_tallies { RoomTally }
import ./routes { Routes }
import ./scenes { Scene }
import ./shades { Shading }
import ./surveys { Survey }
import ./table_rows { TableRow }
import ./walks { ExitId, Walk }

// The first check has every exit open, and each of the others has one closed. `rooms` has two
// rows for each of the plan's rooms. There's a shading for each band of the grid, if the
// inspection is to be drawn.
pub type Inspection {
  pub readonly plan: Plan,
  pub readonly grid: Grid,
  pub readonly sampled_count: Int,
  pub readonly routes: Routes,
  pub readonly checks: List<Check>,
  pub readonly rooms: List<[TableRow; 2]>,
  pub readonly shadings: List<Shading>,
  samples: ProofOnly<List<Sample>>,
}
  // Every point of the grid was surveyed, and at least one of them was sampled.
  claim @samples.size == @grid.rows.count * @grid.columns.count
  claim @sampled_count == @samples.count(sample => sample.is_sampled()), @sampled_count > 0

  // Each point is held to the limits that the plan gives it.
  claim have_own_limits(@samples, @plan)

  // No room is left out.
  claim @rooms.size == @plan.rooms.size

  // Each check has the right closed exit.
  claim @checks.size == @plan.exits.size + 1
  claim @checks[0].closed is none
  claim every exit in 0..@plan.exits.size {
    @checks[exit + 1].closed is some(closed) and closed == exit
  }

  // Each check lists exactly the points that fail it.
  claim every check in @checks {
    lists_exactly(check.runs, @samples, @grid.columns.count, check.closed)
  }

pub fn Inspection.new(take plan: Plan, max_points: Int, is_drawn: Bool) -> Inspection {
  claim if succeeds {
    identical(result.plan, plan) and result.grid == Grid.for_survey(plan)
  }

  check_grid_size(plan, max_points)
  survey = Survey(plan)
  grid = survey.grid
  Findings { listing, records, rooms, shadings } = take Findings.of(plan, survey, is_drawn)
  check_all_are_sampled(plan, listing, rooms)

  results = checks.run_all(plan.exits.size, listing, records)
  by_room = parallel.map(rooms, room => room_checks.of(room, plan.exits.size))
  routes = settled_routes(plan, survey.into_routes(), shown_walks(results, by_room, is_drawn))
  Inspection {
    plan,
    grid,
    sampled_count: listing.sampled_count,
    routes,
    checks: results,
    rooms: by_room,
    shadings,
    samples: listing.samples,
  }
}

// This comes before the survey, which a mistake in the spacing could make far too long. It counts
// the centred grid, since the survey's rim is none of the user's concern.
fn check_grid_size(plan: Plan, max_points: Int) {
  points = Grid.centred(plan.floor.bounds, plan.spacing).count()
  if points > max_points {
    fail Mistake {
      line: none,
      message: "the grid has {points.with_commas()} points: space it wider, or raise --max-points",
    }
  }

  if points == 0 { fail nothing_sampled() }
}

// The floor is refused before any of its rooms.
fn check_all_are_sampled(plan: Plan, listing: Listing, rooms: [RoomTally]) {
  if listing.sampled_count == 0 { fail nothing_sampled() }
  if rooms.find_where(room => not room.has_points()) is some(room) {
    fail Mistake {
      line: plan.rooms[room].line,
      message: "no point of the grid is on open floor in this room: space it closer",
    }
  }
}

// With no points to fail, any plan would pass.
fn nothing_sampled() -> Mistake {
  Mistake { line: none, message: "no point of the grid is on open floor: space it closer" }
}

// The report shows each check's longest walk and those of the rooms that fail, and the picture
// shows each check's longest to each exit.
fn shown_walks(results: [Check], by_room: [[TableRow; 2]], is_drawn: Bool) -> List<Walk> {
  var shown = results.flat_map(check => {
    copy check.longest.first_items(if is_drawn { check.longest.size } else { 1 })
  })

  for rows in by_room { shown.extend(rows.filter_map(row => row.walk_to_show())) }
  shown.map(escape => escape.walk)
}

// The survey's routes were found by regions, which is quick and gets every length and exit right.
// But at a fork, where two ways on are equally short, it may not turn as a single search would, and
// that's the way to show. So the slow, single search is run only if a walk that's shown needs it.
fn settled_routes(plan: Plan, take routes: Routes, shown: [Walk]) -> Routes {
  if shown.any(walk => routes.pass_a_fork(walk)) {
    Routes.by_single_search(Scene.of(plan))
  } else {
    routes
  }
}

pub fn Inspection.passes(self) -> Bool {
  claim result == every check in @checks { check.runs.is_empty() }
  claim result == @is_safe()

  prove every check in @checks { check.runs.is_empty() == is_within(@samples, check.closed) }

  prove any sample in @samples { sample.is_sampled() }
  prove every check in @checks {
    if check.closed is some(exit) { exit < @plan.exits.size }
  }

  prove every exit: ExitId {
    if exit < @plan.exits.size { @checks[exit + 1].closed == exit }
  }

  @checks.all(check => check.passes())
}

// Something was sampled, and every sampled point has a walk that's within its own limits, with
// all the exits open and with any one of them closed.
pub spec fn Inspection.is_safe(self) -> Bool {
  (any sample in @samples { sample.is_sampled() })
    and have_own_limits(@samples, @plan)
    and is_within(@samples, none)
    and every exit: ExitId { exit >= @plan.exits.size or is_within(@samples, exit) }
}

spec fn is_within(samples: [Sample], closed: ExitId?) -> Bool {
  every sample in samples { sample.shortest(closed) <= sample.allowed(closed) }
}

pub fn Inspection.title(self, closed: ExitId?) -> Text {
  if closed is some(exit) { "{@plan.exits[exit].name} closed" } else { "All exits open" }
}
