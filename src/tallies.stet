// Keeps what the checks need from each patch, so that no point's walks have to be kept.
import masks
import ./grids { Grid }
import ./lengths { Ticks }
import ./listings { Listing, have_own_limits, samples_in }
import ./patches { Area, Patch, exit_in, no_way, not_sampled, patch_side, patch_size }
import ./plans { Plan }
import ./walks { ExitId, Walk }
import ./zonings { LimitRanges, Zoning }

// A sampled point's index, and its walk.
pub data Escape { index: Size, walk: Walk }

// The longest walk to each exit, and the longest to each from the points whose nearest is a certain
// other one. The key is that other exit, and the walk's own. Of equal walks, the first point's is
// kept. `limits` is what the sampled points are held to.
pub type Records { escapes: Map<(ExitId?, ExitId), Escape>, pub readonly limits: LimitRanges }
  claim every key, escape in @escapes { escape.walk.exit == key.1 }

pub fn Records.new() -> Records { Records { escapes: Map(), limits: LimitRanges {} } }

pub inline fn Escape.beats(self, other: Escape) -> Bool {
  (@walk.length, other.index) > (other.walk.length, @index)
}

fn Records.add(edit self, closed: ExitId?, escape: Escape) {
  edit known = @escapes.get_or_insert((closed, escape.walk.exit), escape)
  if escape.beats(known) { known = escape }
}

pub fn Records.add_all(edit self, other: Records) {
  for (closed, _), escape in other.escapes { @add(closed, escape) }
  @limits.add_all(other.limits)
}

// The longest walk to each exit that any point uses, with the very longest first.
pub fn Records.longest(self, closed: ExitId?) -> List<Escape> {
  // No walk that's shown leads to the closed exit.
  claim every escape in result { escape.walk.exit != closed }

  var usable = Records()
  for (nearest, exit), escape in @escapes {
    invariant every _, kept in usable.escapes { kept.walk.exit != closed }

    if exit != closed and (nearest is none or nearest == closed) { usable.add(none, escape) }
  }

  usable.escapes.values().sorted_by(escape => (-escape.walk.length, escape.index))
}

// What's kept about one band, which starts at the row `bottom`.
pub type Tally {
  pub readonly grid: Grid,
  pub readonly bottom: Int,
  pub readonly rows: List<Listing>,
  pub readonly records: Records,
}
  // There's a listing for each of its rows.
  claim @bottom >= 0, @rows.size == min(@grid.rows.count - @bottom, patch_side)
  claim every row, listing in @rows {
    listing.columns == @grid.columns.count
      and listing.first == (@bottom + row) * @grid.columns.count
  }

// Whether all the points before this column have been added, and no others.
pub spec fn Tally.has_reached(self, column: Int) -> Bool {
  every listing in @rows { listing.samples.size == column }
}

pub fn Tally.new(grid: Grid, band: Size) -> Tally {
  require band * patch_side < grid.rows.count
  claim result.grid == grid, result.bottom == band * patch_side
  claim result.has_reached(0)

  bottom = band * patch_side
  var rows = List<Listing>()
  for row in 0..min(grid.rows.count - bottom, patch_side) {
    rows.push(Listing(grid.columns.count, grid.index(0, bottom + row)))
  }

  Tally { grid, bottom, rows, records: Records() }
}

// A number for a point's two nearest exits. It's 0 if it has none.
inline fn pair_at(patch: Patch, at: Int) -> Int {
  ((exit_in(patch.best_tag[at]) +% 1) <<% 32) | (exit_in(patch.backup_tag[at]) +% 1)
}

// Patches are added from left to right.
pub simd fn Tally.add(edit self, area: Area, patch: Patch, zoning: Zoning) {
  // It's the next patch of this band.
  proved require area.bottom == @bottom, area.rows == @rows.size, @has_reached(area.left)
  proved require 0 <= area.columns <= patch_side, area.left + area.columns <= @grid.columns.count

  // Each of its points goes to the listing of its own row.
  claim @grid == old @grid, @bottom == old @bottom
  claim every row, listing in @rows {
    listing.samples == (old @rows)[row].samples + samples_in(patch, zoning, row, area.columns)
  }

  @records.add_patch(@grid, area, patch, zoning)
  for row in 0..area.rows {
    invariant @rows.size == old @rows.size
    invariant every other, listing in @rows {
      listing.extends(
        (old @rows)[other],
        if other < row { samples_in(patch, zoning, other, area.columns) } else { [] },
      )
    }

    @rows[row].add_row(patch, zoning, row, area.columns)
  }
}

// Puts together the tallies of all the grid's bands.
pub fn join(plan: Plan, grid: Grid, take tallies: List<Tally>) -> (Listing, Records) {
  proved require tallies.size == grid.rows.count.ceil_div(patch_side)
  proved require every band, tally in tallies { tally.is_whole(plan, grid, band) }

  // The listing has every point of the grid, with its own limits.
  claim have_own_limits(result.0.samples, plan), result.0.columns == grid.columns.count
  claim result.0.first == 0, result.0.end == grid.rows.count * grid.columns.count

  var listing = Listing(grid.columns.count, 0), records = Records()
  for band, tally in take tallies {
    invariant listing.end == min(band * patch_side, grid.rows.count) * grid.columns.count

    for row, next in tally.rows {
      invariant listing.end == (band * patch_side + row) * grid.columns.count

      listing.append(next)
    }

    records.add_all(tally.records)
  }

  (listing, records)
}

// It has had every point of this band.
pub spec fn Tally.is_whole(self, plan: Plan, grid: Grid, band: Int) -> Bool {
  @grid == grid
    and (every listing in @rows { have_own_limits(listing.samples, plan) })
    and @bottom == band * patch_side
    and @has_reached(grid.columns.count)
}

inline fn Records.add_patch(edit self, grid: Grid, area: Area, patch: Patch, zoning: Zoning) {
  @limits.add_patch(patch, zoning)

  // Each pass takes the points with one pair of exits, and finds the next pair down.
  var pair = 0
  for at in 0..patch_size { pair = max(pair, pair_at(patch, at)) }
  while pair >= 0 {
    var best = not_sampled, backup = not_sampled, next = -1
    for at in 0..patch_size {
      here = pair_at(patch, at)
      (its_best, its_backup) = (patch.best[at], patch.backup[at])
      best = max(best, if here == pair { its_best } else { not_sampled })
      backup = max(backup, if here == pair { its_backup } else { not_sampled })
      next = max(next, if (here < pair) & (its_best != not_sampled) { here } else { -1 })
    }

    if not_sampled < best < no_way {
      exit = u32((pair >> 32) - 1)
      @note(grid, area, patch, pair, none, exit, best)
      if backup < no_way {
        @note(grid, area, patch, pair, exit, u32((pair & 0xffff_ffff) - 1), backup)
      }
    }

    pair = next
  }
}

// Records the first point that has this pair of exits and this walk, if that could be a record.
inline fn Records.note(
  edit self,
  grid: Grid,
  area: Area,
  patch: Patch,
  pair: Int,
  closed: ExitId?,
  exit: ExitId,
  length: Ticks,
) {
  if @escapes.get((closed, exit)) is some(known) and known.walk.length > length { return }

  lengths = if closed is none { patch.best[..] } else { patch.backup[..] }
  for row in 0..patch_side {
    first = row * patch_side
    in_row = lengths[first..first + patch_side]
    var found = u64(masks.bitmask_x32(column => in_row[column] == length))
    while found != 0 {
      column = masks.first_set_bit(found)
      if pair_at(patch, first + column) == pair {
        walk = patch.ranked(first + column, Int(closed is not none)) else panic("it has a length")
        @add(closed, Escape { index: grid.index(area.left + column, area.bottom + row), walk })
        return
      }

      found = masks.clear_first_set_bit(found)
    }
  }
}
