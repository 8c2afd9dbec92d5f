// A whole inspection of one plan.
import parallel
import ./checks { Check, lists_exactly }
import ./footprints
import ./grids { Grid }
import ./lengths { ticks_per_unit }
import ./listings { Sample, have_own_limits }
import ./mistakes { Mistake }
import ./patches { patch_side }
import ./plans { Plan }
import ./room_checks
import ./room_tallies { RoomTally }
import ./routes { Routes }
import ./scenes { Scene }
import ./shades { Shading }
import ./surveys { Survey }
import ./table_rows { TableRow }
import ./tallies { Tally }
import ./walks { ExitId }
import ./zonings { Zoning }

// The first check has every exit open, and each of the others has one closed. `rooms` has two
// rows for each of the plan's rooms. There's a shading for each band of the grid, if the
// inspection is to be drawn.
pub type Inspection {
  pub readonly plan: Plan,
  pub readonly grid: Grid,
  pub readonly sampled_count: Int,
  pub readonly routes: Routes,
  pub readonly checks: List<Check>,
  pub readonly rooms: List<[TableRow; 2]>,
  pub readonly shadings: List<Shading>,
  samples: ProofOnly<List<Sample>>,
}
  // Every point of the grid was surveyed, and at least one of them was sampled.
  claim @samples.size == @grid.rows.count * @grid.columns.count
  claim @sampled_count == @samples.count(sample => sample.is_sampled()), @sampled_count > 0

  // Each point is held to the limits that the plan gives it.
  claim have_own_limits(@samples, @plan)

  // No room is left out.
  claim @rooms.size == @plan.rooms.size

  // Each check has the right closed exit.
  claim @checks.size == @plan.exits.size + 1
  claim @checks[0].closed is none
  claim every exit in 0..@plan.exits.size {
    @checks[exit + 1].closed is some(closed) and closed == exit
  }

  // Each check lists exactly the points that fail it.
  claim every check in @checks {
    lists_exactly(check.runs, @samples, @grid.columns.count, check.closed)
  }

pub fn Inspection.new(take plan: Plan, max_points: Int, is_drawn: Bool) -> Inspection {
  claim if succeeds {
    identical(result.plan, plan) and result.grid == Grid.for_survey(plan)
  }

  check_grid_size(plan, max_points)
  survey = Survey(plan)
  grid = survey.grid
  bands =
    parallel.filled_by(survey.band_count(), band => inspect_band(plan, survey, band, is_drawn))

  prove every band, each in bands { each.0.is_whole(plan, survey.grid, band) }
  var tallied = List<Tally>(), shadings = List<Shading>()
  var rooms = List.filled(plan.rooms.size, RoomTally())
  for band, (tally, shading, in_band) in take bands {
    invariant tallied.size == band
    invariant every done, each in tallied { each.is_whole(plan, survey.grid, done) }

    tallied.push(tally)
    if is_drawn { shadings.push(shading) }
    for room, part in in_band { rooms[room].add_all(part) }
  }

  (listing, records) = tallies.join(plan, survey.grid, tallied)
  if listing.sampled_count == 0 { fail nothing_sampled() }
  if rooms.find_where(room => not room.has_points()) is some(room) {
    fail Mistake {
      line: plan.rooms[room].line,
      message: "no point of the grid is on open floor in this room: space it closer",
    }
  }

  results = checks.run_all(plan.exits.size, listing, records)
  by_room = parallel.map(rooms, room => room_checks.of(room, plan.exits.size))
  var routes = survey.into_routes()

  // The report shows each check's longest walk and those of the rooms that fail, and the picture
  // shows each check's longest to each exit.
  per_check = if is_drawn { plan.exits.size } else { 1 }
  var shown = results.flat_map(check => copy check.longest.first_items(per_check))
  for pair in by_room { shown.extend(pair.filter_map(row => row.walk_to_show())) }
  if shown.any(escape => routes.pass_a_fork(escape.walk)) { routes = Routes.exact(Scene.of(plan)) }

  Inspection {
    plan,
    grid,
    sampled_count: listing.sampled_count,
    routes,
    checks: results,
    rooms: by_room,
    shadings,
    samples: listing.samples,
  }
}

// This comes before the survey, which a mistake in the spacing could make far too long. It counts
// the centred grid, since the survey's rim is none of the user's concern.
fn check_grid_size(plan: Plan, max_points: Int) {
  points = Grid.centred(plan.floor.bounds, plan.spacing).count()
  if points > max_points {
    fail Mistake {
      line: none,
      message: "the grid has {points.with_commas()} points: space it wider, or raise --max-points",
    }
  }

  if points == 0 { fail nothing_sampled() }
}

// With no points to fail, any plan would pass.
fn nothing_sampled() -> Mistake {
  Mistake { line: none, message: "no point of the grid is on open floor: space it closer" }
}

// The band's rooms are by their positions in the plan.
fn inspect_band(
  plan: Plan,
  survey: Survey,
  band: Size,
  is_drawn: Bool,
) -> (Tally, Shading, Map<Size, RoomTally>) {
  claim result.0.is_whole(plan, survey.grid, band)

  var tally = Tally(survey.grid, band), shading = Shading()
  var rooms = Map<Size, RoomTally>()
  var by_patch = footprints.in_band(survey.grid, plan.rooms, band)
  spec var done = 0
  survey.each_patch(band, (area, patch) => {
    invariant tally.grid == survey.grid,
      every listing in tally.rows { have_own_limits(listing.samples, plan) }
    invariant tally.bottom == band * patch_side
    invariant tally.has_reached(min(done * patch_side, survey.grid.columns.count))

    // Patches come from left to right, with none left out.
    prove area.left == done * patch_side, area.left < survey.grid.columns.count
    zoning = Zoning(plan, by_patch[area.left / patch_side].take())
    tally.add(area, patch, zoning)
    if is_drawn { shading.add(area, patch, zoning) }
    for footprint in zoning.footprints {
      edit room = rooms.get_or_insert(footprint.room, RoomTally())
      room.add(survey.grid, area, patch, zoning, footprint)
    }

    spec done += 1
  })

  shading.finish()
  (tally, shading, rooms)
}

pub fn Inspection.passes(self) -> Bool {
  claim result == every check in @checks { check.runs.is_empty() }
  claim result == @is_safe()

  prove every check in @checks { check.runs.is_empty() == is_within(@samples, check.closed) } by {
    if not check.runs.is_empty() {
      sample = @samples[check.runs[0].first]
      prove sample.shortest(check.closed) > sample.allowed(check.closed)
    }
  }

  prove any sample in @samples { sample.is_sampled() }
  prove every check in @checks {
    if check.closed is some(exit) { exit < @plan.exits.size }
  }

  prove every exit: ExitId {
    if exit < @plan.exits.size { @checks[exit + 1].closed == exit }
  }

  @checks.all(check => check.passes())
}

// Something was sampled, and every sampled point has a walk that's within its own limits, with
// all the exits open and with any one of them closed.
pub spec fn Inspection.is_safe(self) -> Bool {
  (any sample in @samples { sample.is_sampled() })
    and have_own_limits(@samples, @plan)
    and is_within(@samples, none)
    and every exit: ExitId { exit >= @plan.exits.size or is_within(@samples, exit) }
}

spec fn is_within(samples: [Sample], closed: ExitId?) -> Bool {
  every sample in samples { sample.shortest(closed) <= sample.allowed(closed) }
}

pub fn Inspection.title(self, closed: ExitId?) -> Text {
  if closed is some(exit) { "{@plan.exits[exit].name} closed" } else { "All exits open" }
}
