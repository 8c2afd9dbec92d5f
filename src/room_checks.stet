// Chooses the two checks that each room has a row for.
import ./lengths { whole_units }
import ./room_tallies { RoomTally }
import ./table_rows { TableRow, Totals }
import ./walks { ExitId }

// The check with every exit open, and the worst of those with one closed.
pub fn of(room: RoomTally, exit_count: Size) -> [TableRow; 2] {
  require exit_count > 0

  // A room with no points would pass unchecked.
  proved require room.has_points()

  // Both pass exactly if the room passes every check.
  claim (result[0].totals.passes() and result[1].totals.passes())
    == (room.passes(none) and every exit: ExitId { exit >= exit_count or room.passes(exit) })

  [row(room, none), row(room, worst_exit(room, exit_count))]
}

fn row(room: RoomTally, closed: ExitId?) -> TableRow {
  TableRow { closed, limit: room.limits.while_closed(closed), totals: room.totals(closed) }
}

// The exit whose closing is worst for the room. Of equals, it's the first.
fn worst_exit(room: RoomTally, exit_count: Size) -> ExitId {
  require exit_count > 0
  claim result < exit_count
  claim every exit: ExitId {
    if exit < exit_count and room.passes(result) { room.passes(exit) }
  }

  var worst: ExitId = 0, its_severity = severity(room.totals(0))
  for exit in 1..exit_count {
    invariant worst < exit, room.passes(worst) == (its_severity.0 == 0 and its_severity.1 == 0)
    invariant its_severity.0 >= 0, its_severity.1 >= 0

    next = severity(room.totals(u32(exit)))
    if next > its_severity { (worst, its_severity) = (u32(exit), next) }
  }

  worst
}

// Walks count as equal if they are in whole units of the plan, however they're written.
fn severity(totals: Totals) -> (Int, Int, Int) {
  longest = totals.longest.map(escape => whole_units(escape.walk.length)) else -1
  (totals.unreachable, totals.over_limit, longest)
}
