// Adds up how each room's own points fare, in every check at once.
import ./footprints { Footprint }
import ./grids { Grid }
import ./listings { fault_of }
import ./patches { Area, Patch, exit_in, not_sampled, patch_side }
import ./plans { Distance }
import ./sight_lines { each_bit }
import ./tallies { Escape }
import ./walks { ExitId, Walk }
import ./zonings { LimitRanges, Zoning }

// How some points fare in one check. `longest` is none if none of them has a way out.
pub data Totals { over_limit: Size = 0, unreachable: Size = 0, longest: Escape? = none }

pub fn Totals.passes(self) -> Bool { @over_limit == 0 and @unreachable == 0 }

inline fn Totals.add(edit self, index: Size, walk: Walk?, limit: Distance) {
  found = walk else {
    @unreachable += 1
    return
  }

  @over_limit += Int(fault_of(found.length, limit) is not none)
  @offer(Escape { index, walk: found })
}

fn Totals.add_all(edit self, other: Totals) {
  @over_limit += other.over_limit
  @unreachable += other.unreachable
  if other.longest is some(escape) { @offer(escape) }
}

inline fn Totals.offer(edit self, escape: Escape) {
  if @longest is some(known) and not escape.beats(known) { return }
  @longest = escape
}

// The points of a room that have the same nearest exit, or that have none.
type Share {
  all_open: Totals = Totals {},
  other_closed: Totals = Totals {},
  nearest_closed: Totals = Totals {},
}

// The key of a share is its nearest exit, or -1.
pub type RoomTally { pub readonly limits: LimitRanges, shares: Map<Int, Share> }

pub fn RoomTally.new() -> RoomTally { RoomTally { limits: LimitRanges {}, shares: Map() } }

pub fn RoomTally.has_points(self) -> Bool { not @shares.is_empty() }

// Adds the sampled points of the room's footprint on a patch.
pub fn RoomTally.add(
  edit self,
  grid: Grid,
  area: Area,
  patch: Patch,
  zoning: Zoning,
  footprint: Footprint,
) {
  for row in 0..area.rows {
    first = grid.index(area.left, area.bottom + row)
    each_bit(footprint.stencil[row], column => {
      at = row * patch_side + column
      if patch.best[at] == not_sampled { return }

      limits = zoning.row(row).at(column)
      @limits.add(limits)
      edit share = @shares.get_or_insert(exit_in(patch.best_tag[at]), Share {})
      share.all_open.add(first + column, patch.ranked(at, 0), limits.all_open)
      share.other_closed.add(first + column, patch.ranked(at, 0), limits.one_closed)
      share.nearest_closed.add(first + column, patch.ranked(at, 1), limits.one_closed)
    })
  }
}

pub fn RoomTally.add_all(edit self, other: RoomTally) {
  @limits.add_all(other.limits)
  for nearest, added in other.shares {
    edit share = @shares.get_or_insert(nearest, Share {})
    share.all_open.add_all(added.all_open)
    share.other_closed.add_all(added.other_closed)
    share.nearest_closed.add_all(added.nearest_closed)
  }
}

// How the room's points fare while the given exit is closed.
pub fn RoomTally.totals(self, closed: ExitId?) -> Totals {
  var totals = Totals {}
  for nearest, share in @shares {
    totals.add_all(match closed {
      none => share.all_open
      some(exit) if exit == nearest => share.nearest_closed
      some(_) => share.other_closed
    })
  }

  totals
}
