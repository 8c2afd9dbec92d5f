// Judges the sampled points against the limits, with every exit open and then with each closed.
import parallel
import ./lengths { Ticks }
import ./listings { Fault, Listing, Sample, Stretch, has_fault }
import ./table_rows { TableRow, Totals }
import ./tallies { Escape, Records }
import ./walks { ExitId }
import ./zonings { LimitRange }

// Neighbors in one row of the grid that have the same fault, and the longest of their walks. `end`
// is just past the last index.
pub data Run { fault: Fault, first: Size, end: Size, longest: Ticks } where first < end

// `longest` has the longest walk to each exit that any point uses, with the very longest first.
pub data Check { closed: ExitId?, limit: LimitRange, runs: List<Run>, longest: List<Escape> }

// The runs list exactly the points that are unreachable or over their own limits. `samples` has all
// of the grid's points, in order.
pub spec fn lists_exactly(runs: [Run], samples: [Sample], columns: Int, closed: ExitId?) -> Bool {
  (every index, sample in samples {
    sample.shortest(closed) <= sample.allowed(closed) or is_listed(runs, index)
  })
    and (every run in runs { is_true_of(run, samples, columns, closed) })
    and are_in_order(runs)
}

pub spec fn is_listed(runs: [Run], index: Int) -> Bool {
  any run in runs { run.first <= index < run.end }
}

// Each of its points has its fault, has a walk that's no longer than it says, and is in its row.
spec fn is_true_of(run: Run, samples: [Sample], columns: Int, closed: ExitId?) -> Bool {
  columns > 0 and run.end <= samples.size and every index in run.first..run.end {
    length = samples[index].shortest(closed)
    has_fault(length, samples[index].limits.while_closed(closed), run.fault)
      and length <= run.longest
      and (index == run.first or index % columns != 0)
  }
}

// So no point is listed twice.
spec fn are_in_order(runs: [Run]) -> Bool {
  every later in 0..runs.size {
    every earlier in 0..later { runs[earlier].end <= runs[later].first }
  }
}

// The first check has every exit open, and each of the others has the next exit closed.
pub fn run_all(exit_count: Size, listing: Listing, records: Records) -> List<Check> {
  proved require listing.first == 0
  claim result.size == exit_count + 1
  claim result[0].closed is none
  claim every exit in 0..exit_count { result[exit + 1].closed is some(closed) and closed == exit }

  claim every check in result {
    lists_exactly(check.runs, listing.samples, listing.columns, check.closed)
      and every escape in check.longest { escape.walk.exit != check.closed }
  }

  parallel.filled_by(exit_count + 1, number => {
    closed: ExitId? = if number == 0 { none } else { u32(number - 1) }
    limit = records.limits.while_closed(closed)
    Check { closed, limit, runs: find_runs(listing, closed), longest: records.longest(closed) }
  })
}

pub fn Check.passes(self) -> Bool { @runs.is_empty() }

fn Check.count(self, fault: Fault) -> Int {
  @runs.sum(run => if run.fault == fault { run.end - run.first } else { 0 })
}

pub fn Check.row(self) -> TableRow {
  totals = Totals {
    over_limit: @count(:over_limit),
    unreachable: @count(:unreachable),
    longest: @longest.first(),
  }

  TableRow { closed: @closed, limit: @limit, totals }
}

// Whether the point with this index fails the check.
pub fn Check.lists(self, index: Size) -> Bool {
  @runs.get(@runs.partition_point(run => run.end <= index)) is some(run) and run.first <= index
}

fn find_runs(listing: Listing, closed: ExitId?) -> List<Run> {
  proved require listing.first == 0
  claim lists_exactly(result, listing.samples, listing.columns, closed)

  var runs = List<Run>()
  for index, stretch in listing.stretches {
    invariant every done in listing.stretches[..index] { is_dealt_with(done, closed, runs) }
    invariant every run in runs { is_true_of(run, listing.samples, listing.columns, closed) }

    invariant are_in_order(runs)
    invariant every run in runs { index > 0 and run.end <= listing.stretches[index - 1].end }

    fault = stretch.fault(closed) else continue
    run = Run { fault, first: stretch.first, end: stretch.end, longest: stretch.longest(closed) }

    // What's true of the stretch is true of each of its points.
    prove is_true_of(run, listing.samples, listing.columns, closed)
    add_run(edit runs, run, starts_row: stretch.first % listing.columns == 0)
  }

  runs
}

fn add_run(edit runs: List<Run>, run: Run, starts_row: Bool) {
  claim every index in run.first..run.end { is_listed(runs, index) }
  claim every other: Int {
    if is_listed(old runs, other) { is_listed(runs, other) }
  }

  if not starts_row
      and runs.last() is some(last)
      and last.end == run.first
      and last.fault == run.fault {
    runs[runs.size - 1] = Run { ..run, first: last.first, longest: max(last.longest, run.longest) }
  } else {
    runs.push(run)
  }
}

spec fn is_dealt_with(stretch: Stretch, closed: ExitId?, runs: [Run]) -> Bool {
  stretch.fault(closed) is none
    or every index in stretch.first..stretch.end { is_listed(runs, index) }
}
