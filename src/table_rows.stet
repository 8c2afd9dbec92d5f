// What a row of either of the report's tables says.
import ./lengths { ticks_per_unit }
import ./listings { fault_of }
import ./plans { Distance }
import ./tallies { Escape }
import ./walks { ExitId, Walk }
import ./zonings { LimitRange }

// One check, of the whole floor's points or of just one room's.
pub data TableRow { closed: ExitId?, limit: LimitRange, totals: Totals }

// The report shows the longest walk of a room's row if that fails, and if anyone can get out.
pub fn TableRow.walk_to_show(self) -> Escape? {
  if @totals.passes() { none } else { @totals.longest }
}

// How some points fare in one check. `longest` is none if none of them has a way out.
pub data Totals { over_limit: Size = 0, unreachable: Size = 0, longest: Escape? = none }

pub fn Totals.passes(self) -> Bool { @over_limit == 0 and @unreachable == 0 }

pub inline fn Totals.add(edit self, index: Size, length: Int, walk: Walk?, limit: Distance) {
  claim @passes() == ((old self).passes() and length <= limit * ticks_per_unit)

  match fault_of(length, limit) {
    some(:unreachable) => @unreachable += 1
    some(:over_limit) => @over_limit += 1
    none => {}
  }

  if walk is some(found) { @offer(Escape { index, walk: found }) }
}

pub fn Totals.add_all(edit self, other: Totals) {
  @over_limit += other.over_limit
  @unreachable += other.unreachable
  if other.longest is some(escape) { @offer(escape) }
}

inline fn Totals.offer(edit self, escape: Escape) {
  if @longest is some(known) and not escape.beats(known) { return }
  @longest = escape
}
