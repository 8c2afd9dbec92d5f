// Keeps what the checks need from each patch, so that no point's walks have to be kept.
import masks
import ./grids { Grid }
import ./lengths { Ticks, ticks_per_unit }
import ./patches { Area, Patch, exit_in, no_way, not_sampled, patch_side, patch_size }
import ./plans { Plan }
import ./walks { ExitId, Walk }

// A sampled point's index, and its walk.
pub data Escape { index: Size, walk: Walk }

// The longest walk to each exit, and the longest to each from the points whose nearest is a certain
// other one. The key is that other exit, and the walk's own. Of equal walks, the first point's is
// kept.
pub type Records { escapes: Map<(ExitId?, ExitId), Escape> }

pub fn Records.new() -> Records { Records { escapes: Map() } }

fn Escape.beats(self, other: Escape) -> Bool {
  (@walk.length, other.index) > (other.walk.length, @index)
}

fn Records.add(edit self, closed: ExitId?, escape: Escape) {
  edit known = @escapes.get_or_insert((closed, escape.walk.exit), escape)
  if escape.beats(known) { known = escape }
}

pub fn Records.add_all(edit self, other: Records) {
  for (closed, _), escape in other.escapes { @add(closed, escape) }
}

// The longest walk to each exit that any point uses, with the very longest first.
pub fn Records.longest(self, closed: ExitId?) -> List<Escape> {
  var usable = Records()
  for (nearest, exit), escape in @escapes {
    if exit != closed and (nearest is none or nearest == closed) { usable.add(none, escape) }
  }

  usable.escapes.values().sorted_by(escape => (-escape.walk.length, escape.index))
}

// Neighbors in one row of the grid that have the same nearest exit, and fare alike in every check.
// `best` and `backup` are the longest of those walks, and `end` is just past the last index.
pub data Stretch { first: Size, end: Size, exit: Int, best: Ticks, backup: Ticks } where first < end

pub fn Stretch.longest(self, closed: ExitId?) -> Ticks {
  if closed is some(exit) and exit == @exit { @backup } else { @best }
}

// What's kept about one band. Its `rows` have all the points that fail any check.
pub type Tally {
  columns: Int,
  limit: Ticks,
  limit_closed: Ticks,
  pub readonly rows: List<List<Stretch>>,
  pub readonly records: Records,
}

pub fn Tally.new(plan: Plan, grid: Grid) -> Tally {
  Tally {
    columns: grid.columns.count,
    limit: plan.limit * ticks_per_unit,
    limit_closed: plan.limit_closed * ticks_per_unit,
    rows: List.filled(patch_side, List<Stretch>()),
    records: Records(),
  }
}

// A number for a point's two nearest exits. It's 0 if it has none.
inline fn pair_at(patch: Patch, at: Int) -> Int {
  ((exit_in(patch.best_tag[at]) +% 1) <<% 32) | (exit_in(patch.backup_tag[at]) +% 1)
}

// Patches are added from left to right.
pub simd fn Tally.add(edit self, area: Area, patch: Patch) {
  // Each pass takes the points with one pair of exits, and finds the next pair down.
  var pair = 0, has_faults = false
  for at in 0..patch_size { pair = max(pair, pair_at(patch, at)) }
  while pair >= 0 {
    var best = not_sampled, backup = not_sampled, next = -1
    for at in 0..patch_size {
      here = pair_at(patch, at)
      (its_best, its_backup) = (patch.best[at], patch.backup[at])
      best = max(best, if here == pair { its_best } else { not_sampled })
      backup = max(backup, if here == pair { its_backup } else { not_sampled })
      next = max(next, if (here < pair) & (its_best != not_sampled) { here } else { -1 })
    }

    has_faults = has_faults or best > @limit or backup > @limit_closed
    if not_sampled < best < no_way {
      exit = u32((pair >> 32) - 1)
      @note(area, patch, pair, none, exit, best)
      if backup < no_way {
        @note(area, patch, pair, exit, u32((pair & 0xffff_ffff) - 1), backup)
      }
    }

    pair = next
  }

  if has_faults {
    for row in 0..area.rows { @add_faults(area, patch, row) }
  }
}

// Records the first point that has this pair of exits and this walk, if that could be a record.
inline fn Tally.note(
  edit self,
  area: Area,
  patch: Patch,
  pair: Int,
  closed: ExitId?,
  exit: ExitId,
  length: Ticks,
) {
  if @records.escapes.get((closed, exit)) is some(known) and known.walk.length > length { return }

  lengths = if closed is none { patch.best[..] } else { patch.backup[..] }
  for row in 0..patch_side {
    first = row * patch_side
    in_row = lengths[first..first + patch_side]
    var found = u64(masks.bitmask_x32(column => in_row[column] == length))
    while found != 0 {
      column = masks.first_set_bit(found)
      if pair_at(patch, first + column) == pair {
        walk = patch.ranked(first + column, Int(closed is not none)) else panic("it has a length")
        @records.add(closed, Escape { index: @index(area, column, row), walk })
        return
      }

      found = masks.clear_first_set_bit(found)
    }
  }
}

inline fn Tally.index(self, area: Area, column: Int, row: Int) -> Size {
  (area.bottom + row) * @columns + area.left + column
}

// A number that's the same for two points if they fare alike in every check, and 0 if they pass.
inline fn Tally.outcome(self, best: Int, backup: Int) -> Int {
  Int(best > @limit)
    + 2 * (Int(best > @limit_closed) + Int(best == no_way))
    + 8 * (Int(backup > @limit_closed) + Int(backup == no_way))
}

inline fn Tally.add_faults(edit self, area: Area, patch: Patch, row: Int) {
  for column in 0..area.columns {
    at = row * patch_side + column
    (best, backup, exit) = (patch.best[at], patch.backup[at], exit_in(patch.best_tag[at]))
    outcome = @outcome(best, backup)
    if outcome == 0 { continue }

    index = @index(area, column, row)
    var stretch = Stretch { first: index, end: index + 1, exit, best, backup }
    if @rows[row].last() is some(last)
        and last.end == index
        and last.exit == exit
        and @outcome(last.best, last.backup) == outcome {
      stretch = Stretch {
        ..stretch,
        first: last.first,
        best: max(best, last.best),
        backup: max(backup, last.backup),
      }

      @rows[row].pop()
    }

    @rows[row].push(stretch)
  }
}
