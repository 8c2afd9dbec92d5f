// Adds up how each room's own points fare, in every check at once.
import ./footprints { Footprint }
import ./grids { Grid }
import ./lengths { ticks_per_unit }
import ./patches { Area, Patch, exit_in, is_in, not_sampled, patch_side, patch_size }
import ./situations { Situation }
import ./table_rows { Totals }
import ./walks { ExitId }
import ./zonings { LimitRanges, Limits, Zoning }

// The points of a room that have the same nearest exit, or that have none, in each situation.
type Share {
  all_open: Totals = Totals {},
  other_closed: Totals = Totals {},
  nearest_closed: Totals = Totals {},
}

fn Share.while_closed(self, nearest: Int, closed: ExitId?) -> Totals {
  match Situation.of(nearest, closed) {
    :all_open => @all_open
    :other_closed => @other_closed
    :nearest_closed => @nearest_closed
  }
}

// The key of a share is its nearest exit, or -1.
pub type RoomTally { pub readonly limits: LimitRanges, shares: Map<Int, Share> }

// None of its points fails the check with this exit closed.
pub spec fn RoomTally.passes(self, closed: ExitId?) -> Bool {
  every nearest, share in @shares { share.while_closed(nearest, closed).passes() }
}

pub fn RoomTally.new() -> RoomTally {
  claim not result.has_points()
  claim every closed: ExitId? { result.passes(closed) }

  RoomTally { limits: LimitRanges {}, shares: Map() }
}

pub fn RoomTally.has_points(self) -> Bool { not @shares.is_empty() }

// Adds the sampled points of the room's footprint on a patch.
pub fn RoomTally.add(
  edit self,
  grid: Grid,
  area: Area,
  patch: Patch,
  zoning: Zoning,
  footprint: Footprint,
) {
  // It goes on passing a check exactly if each of those points is within its own limit there.
  claim every closed: ExitId? {
    @passes(closed) == ((old self).passes(closed) and are_within(patch, zoning, footprint, closed))
  }

  claim @has_points()
    == ((old self).has_points() or any at in 0..patch_size { is_own(patch, footprint, at) })

  for at in 0..patch_size {
    (row, column) = (at / patch_side, at % patch_side)
    if footprint.has(row, column) and patch.best[at] != not_sampled {
      @add_point(
        grid.index(area.left + column, area.bottom + row),
        patch,
        at,
        zoning.row(row).at(column),
      )
    }
  }
}

// Whether the point is sampled, and is in the room.
spec fn is_own(patch: Patch, footprint: Footprint, at: Int) -> Bool {
  0 <= at < patch_size and is_in(footprint.stencil, at) and patch.best[at] != not_sampled
}

// Whether the room's points on the patch are all within their own limits.
spec fn are_within(patch: Patch, zoning: Zoning, footprint: Footprint, closed: ExitId?) -> Bool {
  every at in 0..patch_size {
    if is_own(patch, footprint, at) {
      limits = zoning.row(at / patch_side).at(at % patch_side)
      patch.shortest(at, closed) <= limits.while_closed(closed) * ticks_per_unit
    }
  }
}

inline fn RoomTally.add_point(edit self, index: Size, patch: Patch, at: Int, limits: Limits) {
  require 0 <= at < patch_size
  claim @has_points()
  claim every closed: ExitId? {
    @passes(closed)
      == ((old self).passes(closed)
        and patch.shortest(at, closed) <= limits.while_closed(closed) * ticks_per_unit)
  }

  @limits.add(limits)
  edit share = @shares.get_or_insert(exit_in(patch.best_tag[at]), Share {})
  share.all_open.add(index, patch.best[at], patch.ranked(at, 0), limits.all_open)
  share.other_closed.add(index, patch.best[at], patch.ranked(at, 0), limits.one_closed)
  share.nearest_closed.add(index, patch.backup[at], patch.ranked(at, 1), limits.one_closed)
}

pub fn RoomTally.add_all(edit self, other: RoomTally) {
  claim @has_points() == ((old self).has_points() or other.has_points())
  claim every closed: ExitId? {
    @passes(closed) == ((old self).passes(closed) and other.passes(closed))
  }

  @limits.add_all(other.limits)
  for nearest, added in other.shares {
    invariant every closed: ExitId? {
      @passes(closed)
        == ((old self).passes(closed) and every done, share in other.shares {
          _rest.has(done) or share.while_closed(done, closed).passes()
        })
    }

    edit share = @shares.get_or_insert(nearest, Share {})
    share.all_open.add_all(added.all_open)
    share.other_closed.add_all(added.other_closed)
    share.nearest_closed.add_all(added.nearest_closed)
  }
}

// How the room's points fare while the given exit is closed.
pub fn RoomTally.totals(self, closed: ExitId?) -> Totals {
  claim result.passes() == @passes(closed)

  var totals = Totals {}
  for nearest, share in @shares { totals.add_all(share.while_closed(nearest, closed)) }
  totals
}
