// Lists the points of the grid that fail any check, in stretches of neighbors that fare alike.
import ./lengths { Ticks, ticks_per_unit }
import ./patches { Patch, exit_in, no_way, not_sampled, patch_side }
import ./plans { Distance, Plan }
import ./situations { Grade, Grades, Situation, pack_grades }
import ./walks { ExitId }
import ./zonings { Limits, Zoning, rooms_at }

pub type Fault = over_limit | unreachable

// What was found at a point: its two walks' lengths, its nearest exit, its rooms and its own
// limits. Only proofs keep these.
pub spec data Sample { best: Int, backup: Int, exit: Int, rooms: [Size], limits: Limits }

// The length of the point's walk while the given exit is closed.
pub spec fn Sample.shortest(self, closed: ExitId?) -> Int {
  if closed is some(exit) and exit == @exit { @backup } else { @best }
}

pub spec fn Sample.is_sampled(self) -> Bool { @best != not_sampled }

// The length of the longest walk that the point may have while the given exit is closed.
pub spec fn Sample.allowed(self, closed: ExitId?) -> Int {
  @limits.while_closed(closed) * ticks_per_unit
}

pub spec fn have_own_limits(samples: [Sample], plan: Plan) -> Bool {
  opaque

  every sample in samples { sample.limits.are_right_for(plan, sample.rooms) }
}

spec fn sample_at(patch: Patch, zoning: Zoning, row: Int, column: Int) -> Sample {
  require 0 <= row < patch_side, 0 <= column < patch_side
  claim every closed: ExitId? {
    result.shortest(closed) == patch.shortest(row * patch_side + column, closed)
  }

  at = row * patch_side + column
  Sample {
    best: patch.best[at],
    backup: patch.backup[at],
    exit: exit_in(patch.best_tag[at]),
    rooms: rooms_at(zoning.footprints, row, column),
    limits: zoning.row(row).at(column),
  }
}

// The first points of one of a patch's rows.
pub spec fn samples_in(patch: Patch, zoning: Zoning, row: Int, count: Int) -> [Sample] {
  require 0 <= row < patch_side, 0 <= count <= patch_side

  range_list(0, count).map(column => sample_at(patch, zoning, row, column))
}

// Two points have the same outcome if they fare alike in every check.
inline fn outcome_of(best: Int, backup: Int, limits: Limits) -> Grades {
  Grades(pack_grades(best, backup, limits, grade_of))
}

// The outcome of a point that passes every check.
const no_faults: Grades = 0

inline fn grade_of(length: Int, limit: Distance) -> Grade {
  Int(length > limit * ticks_per_unit) + Int(length == no_way)
}

table fault_for(grade: Grade) -> Fault? {
  0    => none
  1    => :over_limit
  else => :unreachable
}

pub inline fn fault_of(length: Int, limit: Distance) -> Fault? {
  fault_for(grade_of(length, limit))
}

// Neighbors in one row of the grid that have the same nearest exit, and fare alike in every check.
// `best` and `backup` are the longest of those walks, and `end` is just past the last index.
pub data Stretch { first: Size, end: Size, exit: i32, outcome: Grades, best: Ticks, backup: Ticks }
  where first < end

pub fn Stretch.longest(self, closed: ExitId?) -> Ticks {
  if Situation.of(@exit, closed) is :nearest_closed { @backup } else { @best }
}

pub fn Stretch.fault(self, closed: ExitId?) -> Fault? {
  // This is run for every stretch in every check, and is quicker with each situation spelled out.
  match Situation.of(@exit, closed) {
    :all_open => @fault_in(:all_open)
    :other_closed => @fault_in(:other_closed)
    :nearest_closed => @fault_in(:nearest_closed)
  }
}

inline fn Stretch.fault_in(self, situation: Situation) -> Fault? {
  fault_for(situation.grade_in(@outcome))
}

pub spec fn Stretch.stands_for(self, sample: Sample) -> Bool {
  sample.exit == @exit
    and sample.best <= @best
    and sample.backup <= @backup
    and has_fault(sample.best, sample.limits.all_open, @fault_in(:all_open))
    and has_fault(sample.best, sample.limits.one_closed, @fault_in(:other_closed))
    and has_fault(sample.backup, sample.limits.one_closed, @fault_in(:nearest_closed))
}

pub spec fn has_fault(length: Int, limit: Int, fault: Fault?) -> Bool {
  match fault {
    some(:unreachable) => length == no_way
    some(:over_limit) => limit * ticks_per_unit < length < no_way
    none => length <= limit * ticks_per_unit
  }
}

pub spec fn Sample.passes(self) -> Bool {
  @best <= @limits.all_open * ticks_per_unit
    and max(@best, @backup) <= @limits.one_closed * ticks_per_unit
}

// The grid's points from the index `first` up to `end`. A row of the grid has `columns` of them.
pub type Listing {
  pub readonly columns: Size,
  pub readonly first: Size,
  pub readonly end: Size,
  pub readonly sampled_count: Int = 0,
  pub readonly stretches: List<Stretch> = [],
  pub readonly samples: ProofOnly<List<Sample>> = proof_only([]),
}
  claim @columns > 0, @end == @first + @samples.size
  claim @sampled_count == @samples.count(sample => sample.is_sampled())

  // The stretches are in order, and don't overlap.
  claim every stretch in @stretches { @first <= stretch.first and stretch.end <= @end }
  claim every later in 0..@stretches.size {
    every earlier in 0..later { @stretches[earlier].end <= @stretches[later].first }
  }

  // A point that fails any check is in a stretch.
  claim every index in @first..@end {
    @samples[index - @first].passes() or is_in_stretch(@stretches, index)
  }

  // Each point of a stretch fares as the stretch does, and is in the same row.
  claim every stretch in @stretches {
    every index in stretch.first..stretch.end {
      stretch.stands_for(@samples[index - @first])
        and (index == stretch.first or index % @columns != 0)
    }
  }

pub spec fn is_in_stretch(stretches: [Stretch], index: Int) -> Bool {
  any stretch in stretches { stretch.first <= index < stretch.end }
}

pub fn Listing.new(columns: Size, first: Size) -> Listing {
  require columns > 0
  claim result.columns == columns
  claim result.first == first, result.end == first

  Listing { columns, first, end: first }
}

// It's the same listing, with these points after those that it had.
pub spec fn Listing.extends(self, before: Listing, added: [Sample]) -> Bool {
  @columns == before.columns and @first == before.first and @samples == before.samples + added
}

// Adds the first points of one of a patch's rows, to a listing of one of the grid's.
pub inline fn Listing.add_row(edit self, patch: Patch, zoning: Zoning, row: Int, count: Int) {
  require 0 <= row < patch_side, 0 <= count <= patch_side
  proved require @first % @columns == 0, @end + count <= @first + @columns
  claim @extends(old self, samples_in(patch, zoning, row, count))

  start = row * patch_side
  limits = zoning.row(row)

  // A backup walk is never shorter than the best.
  var excess = Int.min_value()
  for column in 0..patch_side {
    invariant every done in 0..column { excess > 0 or sample_at(patch, zoning, row, done).passes() }

    Limits { all_open, one_closed } = limits.at(column)
    excess = max(excess, patch.best[start + column] - all_open * ticks_per_unit)
    excess = max(excess, patch.backup[start + column] - one_closed * ticks_per_unit)
  }

  if excess <= 0 {
    @sampled_count += patch.best[start..start + count].count(length => length != not_sampled)
    @end += count
    @samples = proof_only(@samples + samples_in(patch, zoning, row, count))
    return
  }

  var outcomes = [no_faults; patch_side]
  for column in 0..patch_side {
    at = start + column
    outcomes[column] = outcome_of(patch.best[at], patch.backup[at], limits.at(column))
  }

  for column in 0..count {
    invariant @extends(old self, samples_in(patch, zoning, row, column))

    at = start + column
    sample: ProofOnly<Sample> = proof_only(sample_at(patch, zoning, row, column))
    @add_point(
      patch.best[at],
      patch.backup[at],
      exit_in(patch.best_tag[at]),
      outcomes[column],
      sample,
    )
  }
}

inline fn Listing.add_point(
  edit self,
  best: Int,
  backup: Int,
  exit: Int,
  outcome: Grades,
  sample: ProofOnly<Sample>,
) {
  proved require @first % @columns == 0, @end < @first + @columns
  proved require sample.best == best, sample.backup == backup, sample.exit == exit
  proved require outcome == outcome_of(best, backup, sample.limits)
  claim @extends(old self, [sample])

  index = @end
  if outcome != no_faults {
    if @stretches.last() is some(last)
        and last.end == index
        and last.exit == exit
        and last.outcome == outcome {
      @stretches[@stretches.size - 1] = Stretch {
        ..last,
        end: index + 1,
        best: max(best, last.best),
        backup: max(backup, last.backup),
      }
    } else {
      @stretches.push(Stretch {
        first: index,
        end: index + 1,
        exit: i32(exit),
        outcome,
        best,
        backup,
      })
    }
  }

  @sampled_count += Int(best != not_sampled)
  @end += 1
  @samples = proof_only(@samples + [sample])
}

// Adds the points that come next in the grid.
pub fn Listing.append(edit self, next: Listing) {
  proved require next.first == @end, next.columns == @columns
  claim @extends(old self, next.samples)

  @stretches.extend(next.stretches)
  @sampled_count += next.sampled_count
  @end = next.end
  @samples = proof_only(@samples + next.samples)
}
