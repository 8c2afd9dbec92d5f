// Lists the points of the grid that fail any check, in stretches of neighbors that fare alike.
import ./lengths { Ticks, ticks_per_unit }
import ./patches { Patch, exit_in, no_way, not_sampled, patch_side }
import ./plans { Distance, Plan }
import ./walks { ExitId }

pub data Limits { all_open: Distance, one_closed: Distance }

pub fn Limits.of(plan: Plan) -> Limits {
  Limits { all_open: plan.limit, one_closed: plan.limit_closed }
}

pub fn Limits.while_closed(self, closed: ExitId?) -> Distance {
  if closed is none { @all_open } else { @one_closed }
}

// What the survey found at a point: its two walks' lengths, and its nearest exit. Only proofs keep
// these.
pub spec data Sample { best: Int, backup: Int, exit: Int }

// The length of the point's walk while the given exit is closed.
pub spec fn Sample.shortest(self, closed: ExitId?) -> Int {
  if closed is some(exit) and exit == @exit { @backup } else { @best }
}

pub spec fn Sample.is_sampled(self) -> Bool { @best != not_sampled }

spec fn sample_at(patch: Patch, at: Int) -> Sample {
  require 0 <= at < patch_side * patch_side
  claim every closed: ExitId? { result.shortest(closed) == patch.shortest(at, closed) }

  Sample { best: patch.best[at], backup: patch.backup[at], exit: exit_in(patch.best_tag[at]) }
}

// The first points of one of a patch's rows.
pub spec fn samples_in(patch: Patch, row: Int, count: Int) -> [Sample] {
  require 0 <= row < patch_side, 0 <= count <= patch_side

  range_list(0, count).map(column => sample_at(patch, row * patch_side + column))
}

// Neighbors in one row of the grid that have the same nearest exit, and fare alike in every check.
// `best` and `backup` are the longest of those walks, and `end` is just past the last index.
pub data Stretch { first: Size, end: Size, exit: Int, best: Ticks, backup: Ticks } where first < end

pub fn Stretch.longest(self, closed: ExitId?) -> Ticks {
  if closed is some(exit) and exit == @exit { @backup } else { @best }
}

pub spec fn Stretch.stands_for(self, sample: Sample, limits: Limits) -> Bool {
  sample.exit == @exit
    and sample.best <= @best
    and sample.backup <= @backup
    and limits.band_of(sample.best, false) == limits.band_of(@best, false)
    and limits.band_of(sample.best, true) == limits.band_of(@best, true)
    and limits.band_of(sample.backup, true) == limits.band_of(@backup, true)
}

// It's 0 for a length that's within the limit, 1 for one that's over it, and 2 for no way out.
pub spec fn Limits.band_of(self, length: Int, is_one_closed: Bool) -> Int {
  limit = if is_one_closed { @one_closed } else { @all_open }
  if length == no_way { 2 } else if length > limit * ticks_per_unit { 1 } else { 0 }
}

pub spec fn Sample.passes(self, limits: Limits) -> Bool {
  @best <= limits.all_open * ticks_per_unit
    and max(@best, @backup) <= limits.one_closed * ticks_per_unit
}

// A number that's the same for two points if they fare alike in every check, and 0 if they pass.
inline fn Limits.outcome(self, best: Int, backup: Int) -> Int {
  (open, closed) = (@all_open * ticks_per_unit, @one_closed * ticks_per_unit)
  Int(best > open)
    + 2 * (Int(best > closed) + Int(best == no_way))
    + 8 * (Int(backup > closed) + Int(backup == no_way))
}

// The grid's points from the index `first` up to `end`. A row of the grid has `columns` of them.
pub type Listing {
  pub readonly limits: Limits,
  pub readonly columns: Size,
  pub readonly first: Size,
  pub readonly end: Size,
  pub readonly sampled_count: Int = 0,
  pub readonly stretches: List<Stretch> = [],
  pub readonly samples: ProofOnly<List<Sample>> = proof_only([]),
}
  claim @columns > 0, @end == @first + @samples.size
  claim @sampled_count == @samples.count(sample => sample.is_sampled())

  // The stretches are in order, and don't overlap.
  claim every stretch in @stretches { @first <= stretch.first and stretch.end <= @end }
  claim every later in 0..@stretches.size {
    every earlier in 0..later { @stretches[earlier].end <= @stretches[later].first }
  }

  // A point that fails any check is in a stretch.
  claim every index in @first..@end {
    @samples[index - @first].passes(@limits) or is_in_stretch(@stretches, index)
  }

  // Each point of a stretch fares as the stretch does, and is in the same row.
  claim every stretch in @stretches {
    every index in stretch.first..stretch.end {
      stretch.stands_for(@samples[index - @first], @limits)
        and (index == stretch.first or index % @columns != 0)
    }
  }

pub spec fn is_in_stretch(stretches: [Stretch], index: Int) -> Bool {
  any stretch in stretches { stretch.first <= index < stretch.end }
}

pub fn Listing.new(limits: Limits, columns: Size, first: Size) -> Listing {
  require columns > 0
  claim result.limits == limits, result.columns == columns
  claim result.first == first, result.end == first

  Listing { limits, columns, first, end: first }
}

// It's the same listing, with these points after those that it had.
pub spec fn Listing.extends(self, before: Listing, added: [Sample]) -> Bool {
  @limits == before.limits
    and @columns == before.columns
    and @first == before.first
    and @samples == before.samples + added
}

// Adds the first points of one of a patch's rows, to a listing of one of the grid's.
pub inline fn Listing.add_row(edit self, patch: Patch, row: Int, count: Int) {
  require 0 <= row < patch_side, 0 <= count <= patch_side
  proved require @first % @columns == 0, @end + count <= @first + @columns
  claim @extends(old self, samples_in(patch, row, count))

  start = row * patch_side
  var best = not_sampled, backup = not_sampled
  for column in 0..patch_side {
    best = max(best, patch.best[start + column])
    backup = max(backup, patch.backup[start + column])
  }

  if @limits.outcome(best, backup) == 0 {
    @sampled_count += patch.best[start..start + count].count(length => length != not_sampled)
    @end += count
    @samples = proof_only(@samples + samples_in(patch, row, count))
    return
  }

  for column in 0..count {
    at = start + column
    @add_point(patch.best[at], patch.backup[at], exit_in(patch.best_tag[at]))
  }
}

inline fn Listing.add_point(edit self, best: Int, backup: Int, exit: Int) {
  proved require @first % @columns == 0, @end < @first + @columns
  claim @extends(old self, [Sample { best, backup, exit }])

  index = @end
  outcome = @limits.outcome(best, backup)
  if outcome != 0 {
    if @stretches.last() is some(last)
        and last.end == index
        and last.exit == exit
        and @limits.outcome(last.best, last.backup) == outcome {
      @stretches[@stretches.size - 1] = Stretch {
        ..last,
        end: index + 1,
        best: max(best, last.best),
        backup: max(backup, last.backup),
      }
    } else {
      @stretches.push(Stretch { first: index, end: index + 1, exit, best, backup })
    }
  }

  @sampled_count += Int(best != not_sampled)
  @end += 1
  @samples = proof_only(@samples + [Sample { best, backup, exit }])
}

// Adds the points that come next in the grid.
pub fn Listing.append(edit self, next: Listing) {
  proved require next.first == @end, next.limits == @limits, next.columns == @columns
  claim @extends(old self, next.samples)

  @stretches.extend(next.stretches)
  @sampled_count += next.sampled_count
  @end = next.end
  @samples = proof_only(@samples + next.samples)
}
