// Judges the sampled points against the limits, with every exit open and then with each closed.
import parallel
import ./lengths { ticks_per_unit }
import ./plans { Distance, Plan }
import ./surveys { Survey }
import ./walks { Choices, ExitId, Walk }

pub type Fault = over_limit | unreachable

// Neighbors in one row of the grid that have the same fault. `end` is just past the last index.
pub data Run { fault: Fault, first: Size, end: Size } where first < end

// A sampled point's index, and its walk.
pub data Escape { index: Size, walk: Walk }

// `longest` has the longest walk to each exit that any point uses, with the very longest first.
pub data Check { closed: ExitId?, limit: Distance, runs: List<Run>, longest: List<Escape> }

pub fn run_all(plan: Plan, survey: Survey) -> List<Check> {
  parallel.filled_by(plan.exits.size + 1, number => {
    if number == 0 {
      Check(survey, none, plan.limit)
    } else {
      Check(survey, u32(number - 1), plan.limit_closed)
    }
  })
}

fn Check.new(survey: Survey, closed: ExitId?, limit: Distance) -> Check {
  runs = find_runs(survey.is_sampled, survey.choices, survey.grid.columns.count, closed, limit)
  Check { closed, limit, runs, longest: longest_escapes(survey, closed) }
}

pub fn Check.passes(self) -> Bool { @runs.is_empty() }

pub fn Check.count(self, fault: Fault) -> Int {
  @runs.sum(run => if run.fault == fault { run.end - run.first } else { 0 })
}

pub fn fault_of(walk: Walk?, limit: Distance) -> Fault? {
  length = walk?.length else return :unreachable
  if length > limit * ticks_per_unit { :over_limit } else { none }
}

spec fn has_fault(choices: Choices, closed: ExitId?, limit: Int, fault: Fault) -> Bool {
  match fault {
    :unreachable => choices.shortest(closed) is none
    :over_limit => choices.shortest(closed) is some(walk) and walk.length > limit * ticks_per_unit
  }
}

fn find_runs(
  is_sampled: [Bool],
  choices: [Choices],
  columns: Size,
  closed: ExitId?,
  limit: Distance,
) -> List<Run> {
  require is_sampled.size == choices.size

  // Every sampled point that's unreachable or over the limit is in a run.
  claim every index in 0..choices.size {
    if is_sampled[index] and not is_within(choices[index], closed, limit) {
      is_listed(result, index)
    }
  }

  // Every point in a run was sampled, and has that run's fault.
  claim every run in result {
    run.end <= choices.size and every index in run.first..run.end {
      is_sampled[index] and has_fault(choices[index], closed, limit, run.fault)
    }
  }

  var runs = List<Run>()
  for index, here in choices {
    // Runs only grow, so a point that has been listed stays listed.
    invariant every done in 0..index {
      if is_sampled[done] and not is_within(choices[done], closed, limit) { is_listed(runs, done) }
    }

    if not is_sampled[index] { continue }

    fault = fault_of(here.shortest(closed), limit) else continue
    add_point(edit runs, index, fault, starts_row: index % columns == 0)
  }

  runs
}

fn add_point(edit runs: List<Run>, index: Size, fault: Fault, starts_row: Bool) {
  claim is_listed(runs, index)
  claim every other: Int {
    if is_listed(old runs, other) { is_listed(runs, other) }
  }

  if not starts_row and runs.last() is some(last) and last.end == index and last.fault == fault {
    runs[runs.size - 1].end = index + 1
  } else {
    runs.push(Run { fault, first: index, end: index + 1 })
  }
}

spec fn is_within(choices: Choices, closed: ExitId?, limit: Int) -> Bool {
  choices.shortest(closed) is some(walk) and walk.length <= limit * ticks_per_unit
}

spec fn is_listed(runs: [Run], index: Int) -> Bool {
  any run in runs { run.first <= index < run.end }
}

fn longest_escapes(survey: Survey, closed: ExitId?) -> List<Escape> {
  var by_exit = List<Escape?>()
  for index, here in survey.choices {
    walk = here.shortest(closed) else continue
    if walk.exit >= by_exit.size { by_exit.grow_to(Int(walk.exit) + 1, none) }
    if by_exit[walk.exit] is some(known) and known.walk.length >= walk.length { continue }
    by_exit[walk.exit] = Escape { index, walk }
  }

  by_exit.filter_map(escape => escape).sorted_by(escape => (-escape.walk.length, escape.index))
}
