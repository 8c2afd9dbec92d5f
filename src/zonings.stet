// Works out the limits that each point of a patch is held to.
import ./footprints { Footprint }
import ./patches { Patch, not_sampled, patch_side, patch_size }
import ./plans { Distance, Plan }
import ./walks { ExitId }

pub data Limits { all_open: Distance, one_closed: Distance }

pub fn Limits.while_closed(self, closed: ExitId?) -> Distance {
  if closed is none { @all_open } else { @one_closed }
}

// These are the limits of a point that's in just these of the plan's rooms.
pub spec fn Limits.are_right_for(self, plan: Plan, rooms: [Size]) -> Bool {
  is_own_limit(@all_open, plan, rooms, false) and is_own_limit(@one_closed, plan, rooms, true)
}

// It's the lowest that any of the rooms gives, or the floor's if none gives one.
spec fn is_own_limit(limit: Int, plan: Plan, rooms: [Size], is_one_closed: Bool) -> Bool {
  if every room in rooms { given_by(plan, room, is_one_closed) is none } {
    limit == if is_one_closed { plan.limit_closed } else { plan.limit }
  } else {
    (every room in rooms { limit <= (given_by(plan, room, is_one_closed) else limit) })
      and any room in rooms {
        given_by(plan, room, is_one_closed) is some(given) and given == limit
      }
  }
}

spec fn given_by(plan: Plan, number: Int, is_one_closed: Bool) -> Distance? {
  room = plan.rooms.get(number) else return none
  if is_one_closed { room.limit_closed } else { room.limit }
}

// The limits of each point in one row of a patch.
pub data RowLimits { all_open: [Distance; patch_side], one_closed: [Distance; patch_side] }

pub inline fn RowLimits.at(self, column: Int) -> Limits {
  require 0 <= column < patch_side

  Limits { all_open: @all_open[column], one_closed: @one_closed[column] }
}

// The rooms that are on a patch, and the limits of its points. If there are no rooms, `rows` is
// empty and `floor` stands for every row, so that a plan without them is no slower.
pub type Zoning {
  pub readonly footprints: List<Footprint>,
  floor: RowLimits,
  rows: List<RowLimits>,
}
  claim @rows.size == 0 or @rows.size == patch_side

pub inline fn Zoning.row(self, row: Int) -> read RowLimits {
  require 0 <= row < patch_side

  if @rows.is_empty() { @floor } else { @rows[row] }
}

pub spec fn rooms_at(footprints: [Footprint], row: Int, column: Int) -> [Size] {
  require 0 <= row < patch_side, 0 <= column < patch_side

  footprints.filter(footprint => footprint.has(row, column)).map(footprint => footprint.room)
}

pub simd fn Zoning.new(plan: Plan, take footprints: List<Footprint>) -> Zoning {
  claim result.footprints == footprints
  claim every row in 0..patch_side {
    every column in 0..patch_side {
      result.row(row).at(column).are_right_for(plan, rooms_at(footprints, row, column))
    }
  }

  floor = RowLimits {
    all_open: [plan.limit; patch_side],
    one_closed: [plan.limit_closed; patch_side],
  }

  if footprints.is_empty() { return Zoning { footprints, floor, rows: [] } }

  rows = List.filled_by(patch_side, row => RowLimits {
    all_open: own_limits(plan, footprints, row, is_one_closed: false),
    one_closed: own_limits(plan, footprints, row, is_one_closed: true),
  })

  Zoning { footprints, floor, rows }
}

// It's above any limit.
const not_given = Int.max_value()

spec fn is_lowest_given(
  limit: Int,
  plan: Plan,
  footprints: [Footprint],
  row: Int,
  column: Int,
  is_one_closed: Bool,
) -> Bool {
  require 0 <= row < patch_side, 0 <= column < patch_side

  (every footprint in footprints {
    if footprint.has(row, column) and given_by(plan, footprint.room, is_one_closed) is some(given) {
      limit <= given
    }
  })
    and (limit == not_given or any footprint in footprints {
      footprint.has(row, column)
        and given_by(plan, footprint.room, is_one_closed) is some(given)
        and given == limit
    })
}

inline fn own_limits(
  plan: Plan,
  footprints: [Footprint],
  row: Int,
  is_one_closed: Bool,
) -> [Distance; patch_side] {
  require 0 <= row < patch_side
  claim every column in 0..patch_side {
    is_own_limit(result[column], plan, rooms_at(footprints, row, column), is_one_closed)
  }

  var lowest = [not_given; patch_side]
  for done, footprint in footprints {
    invariant every column in 0..patch_side {
      is_lowest_given(lowest[column], plan, footprints[..done], row, column, is_one_closed)
    }

    room = plan.rooms[footprint.room]
    given = (if is_one_closed { room.limit_closed } else { room.limit }) else continue
    for column in 0..patch_side {
      lowest[column] =
        min(lowest[column], if footprint.has(row, column) { given } else { not_given })
    }
  }

  var limits = [if is_one_closed { plan.limit_closed } else { plan.limit }; patch_side]
  for column, limit in lowest {
    limits[column] = if limit == not_given { limits[column] } else { Distance(limit) }
  }

  limits
}

// What some points are held to in one check. It's empty until it has had a point.
pub data LimitRange { lowest: Int = Int.max_value(), highest: Int = 0 }

inline fn LimitRange.including(self, limit: Distance) -> LimitRange {
  @with_those_of(LimitRange { lowest: limit, highest: limit })
}

inline fn LimitRange.with_those_of(self, other: LimitRange) -> LimitRange {
  LimitRange { lowest: min(@lowest, other.lowest), highest: max(@highest, other.highest) }
}

pub data LimitRanges {
  all_open: LimitRange = LimitRange {},
  one_closed: LimitRange = LimitRange {},
}

pub fn LimitRanges.while_closed(self, closed: ExitId?) -> LimitRange {
  if closed is none { @all_open } else { @one_closed }
}

pub inline fn LimitRanges.add(edit self, limits: Limits) {
  @all_open = @all_open.including(limits.all_open)
  @one_closed = @one_closed.including(limits.one_closed)
}

pub fn LimitRanges.add_all(edit self, other: LimitRanges) {
  @all_open = @all_open.with_those_of(other.all_open)
  @one_closed = @one_closed.with_those_of(other.one_closed)
}

// Adds the limits of a patch's sampled points.
pub inline fn LimitRanges.add_patch(edit self, patch: Patch, zoning: Zoning) {
  for at in 0..patch_size {
    if patch.best[at] == not_sampled { continue }

    @add(zoning.row(at / patch_side).at(at % patch_side))
    if zoning.rows.is_empty() { return }
  }
}
