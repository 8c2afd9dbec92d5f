// Judges the sampled points against the limits, with every exit open and then with each closed.
import parallel
import ./grids { Grid }
import ./lengths { Ticks, ticks_per_unit }
import ./listings { Stretch }
import ./patches { no_way }
import ./plans { Distance, Plan }
import ./tallies { Escape, Records, Tally }
import ./walks { ExitId }

pub type Fault = over_limit | unreachable

// Neighbors in one row of the grid that have the same fault, and the longest of their walks. `end`
// is just past the last index.
pub data Run { fault: Fault, first: Size, end: Size, longest: Ticks } where first < end

// `longest` has the longest walk to each exit that any point uses, with the very longest first.
pub data Check { closed: ExitId?, limit: Distance, runs: List<Run>, longest: List<Escape> }

// There's a tally for each band of the grid, in order.
pub fn run_all(plan: Plan, grid: Grid, take tallies: List<Tally>) -> List<Check> {
  var stretches = List<Stretch>(), records = Records()
  for tally in take tallies {
    for row in tally.rows { stretches.extend(row.stretches) }
    records.add_all(tally.records)
  }

  parallel.filled_by(plan.exits.size + 1, number => {
    closed: ExitId? = if number == 0 { none } else { u32(number - 1) }
    limit = if closed is none { plan.limit } else { plan.limit_closed }
    runs = find_runs(stretches, grid.columns.count, closed, limit)
    Check { closed, limit, runs, longest: records.longest(closed) }
  })
}

pub fn Check.passes(self) -> Bool { @runs.is_empty() }

pub fn Check.count(self, fault: Fault) -> Int {
  @runs.sum(run => if run.fault == fault { run.end - run.first } else { 0 })
}

pub fn fault_of(length: Ticks, limit: Distance) -> Fault? {
  if length == no_way { return :unreachable }
  if length > limit * ticks_per_unit { :over_limit } else { none }
}

spec fn has_fault(length: Int, limit: Int, fault: Fault) -> Bool {
  match fault {
    :unreachable => length == no_way
    :over_limit => limit * ticks_per_unit < length < no_way
  }
}

fn find_runs(stretches: [Stretch], columns: Size, closed: ExitId?, limit: Distance) -> List<Run> {
  // Every point of a stretch that's unreachable or over the limit is in a run.
  claim every stretch in stretches { is_dealt_with(stretch, closed, limit, result) }

  // Every point in a run is in a stretch that has that run's fault.
  claim every run in result {
    every index in run.first..run.end { is_at_fault(stretches, index, closed, limit, run.fault) }
  }

  var runs = List<Run>()
  for index, stretch in stretches {
    // Runs only grow, so a point that has been listed stays listed.
    invariant every done in stretches[..index] { is_dealt_with(done, closed, limit, runs) }

    longest = stretch.longest(closed)
    fault = fault_of(longest, limit) else continue
    run = Run { fault, first: stretch.first, end: stretch.end, longest }
    add_run(edit runs, run, starts_row: stretch.first % columns == 0)
  }

  runs
}

fn add_run(edit runs: List<Run>, run: Run, starts_row: Bool) {
  claim every index in run.first..run.end { is_listed(runs, index) }
  claim every other: Int {
    if is_listed(old runs, other) { is_listed(runs, other) }
  }

  if not starts_row
      and runs.last() is some(last)
      and last.end == run.first
      and last.fault == run.fault {
    runs[runs.size - 1] = Run { ..run, first: last.first, longest: max(last.longest, run.longest) }
  } else {
    runs.push(run)
  }
}

spec fn is_dealt_with(stretch: Stretch, closed: ExitId?, limit: Int, runs: [Run]) -> Bool {
  stretch.longest(closed) <= limit * ticks_per_unit
    or every index in stretch.first..stretch.end { is_listed(runs, index) }
}

spec fn is_listed(runs: [Run], index: Int) -> Bool {
  any run in runs { run.first <= index < run.end }
}

spec fn is_at_fault(
  stretches: [Stretch],
  index: Int,
  closed: ExitId?,
  limit: Int,
  fault: Fault,
) -> Bool {
  any stretch in stretches {
    stretch.first <= index < stretch.end and has_fault(stretch.longest(closed), limit, fault)
  }
}
