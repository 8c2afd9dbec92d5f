// Shades each sampled point by its share of its own limit, in every check at once.
import masks
import ./lengths { ticks_per_unit }
import ./patches { Area, Patch, exit_in, no_way, not_sampled, patch_side }
import ./plans { Distance }
import ./sight_lines { each_bit }
import ./walks { ExitId }
import ./zonings { Zoning }

// The color of a sampled point. The first four are quarters of the limit.
pub table Shade  | color: Str | meaning: Str {
  first_quarter  | "#eef7f0"  | "up to ¼ of the limit"
  second_quarter | "#d3ebdd"  | "up to ½"
  third_quarter  | "#b0d9cd"  | "up to ¾"
  last_quarter   | "#f6e7a8"  | "up to the limit"
  over_limit     | "#f08a72"  | "over the limit"
  unreachable    | "#7b4a9e"  | "unreachable"
}

// One more than the position of a walk's shade, or 0 for a point that isn't sampled.
inline fn level_of(length: Int, limit: Distance) -> Int {
  quarter = limit * (ticks_per_unit / 4)
  Int(length != not_sampled)
    + Int(length > quarter)
    + Int(length > 2 * quarter)
    + Int(length > 3 * quarter)
    + Int(length > 4 * quarter)
    + Int(length == no_way)
}

// Which shades to draw: those with every exit open, those by the other limit if nobody's nearest
// exit were closed, or those with one closed.
pub type Palette = all_open | undisturbed | closed(ExitId)

// From `column` on, points have these three levels, with three bits for each: for their best walk
// with every exit open, and for their best and backup walks with one closed.
type Change { column: u32, levels: u16, exit: i32 }

// The shades of one band, and the exits that are the nearest to any of its points.
pub type Shading { rows: List<List<Change>> = [], pub readonly exits: Set<ExitId> = Set() }

pub fn Shading.new() -> Shading { Shading {} }

// Patches are added from left to right.
pub simd fn Shading.add(edit self, area: Area, patch: Patch, zoning: Zoning) {
  @rows.grow_to(area.rows, List<Change>())

  // A tone is a point's levels and its exit in one number. Each row's come after its last before.
  var tones = [0; patch_side * (patch_side + 1)]
  for row in 0..patch_side {
    in_force = zoning.row(row)
    var found = [0; patch_side]
    for column in 0..patch_side {
      at = row * patch_side + column
      (best, backup, limits) = (patch.best[at], patch.backup[at], in_force.at(column))
      found[column] = (exit_in(patch.best_tag[at]) << 9)
        | level_of(best, limits.all_open)
        | (level_of(best, limits.one_closed) << 3)
        | (level_of(backup, limits.one_closed) << 6)
    }

    for column in 0..patch_side { tones[row * (patch_side + 1) + 1 + column] = found[column] }
  }

  for row in 0..area.rows {
    edit changes = @rows[row]
    edit in_row = tones[row * (patch_side + 1)..(row + 1) * (patch_side + 1)]
    in_row[0] = changes.last().map(last => (Int(last.exit) << 9) | last.levels) else -1
    each_bit(masks.bitmask_x32(column => in_row[column + 1] != in_row[column]), column => {
      tone = in_row[column + 1]
      changes.push(Change {
        column: u32(area.left + column),
        levels: u16(tone & 511),
        exit: i32(tone >> 9),
      })
    })
  }
}

// Call this after the last patch.
pub fn Shading.finish(edit self) {
  for edit changes in @rows {
    changes.shrink_to_fit()
    var last = -1
    for change in changes {
      if (change.exit == last) | (change.exit < 0) { continue }

      last = change.exit
      @exits.add(u32(last))
    }
  }
}

// Visits each run of neighbors in one of the band's rows that have the same shade, with its first
// column and its size.
pub inline fn Shading.each_run(
  self,
  row: Int,
  columns: Int,
  palette: Palette,
  visit: fn(Shade, Int, Int),
) {
  closed = if palette is :closed(exit) { Int(exit) } else { Int.max_value() }
  usual_shift = if palette is :all_open { 0 } else { 3 }
  var level = 0, start = 0
  for change in @rows[row] {
    next = (Int(change.levels) >> if change.exit == closed { 6 } else { usual_shift }) & 7
    if next == level { continue }

    if level > 0 { visit(Shade.all[level - 1], start, change.column - start) }
    (level, start) = (next, change.column)
  }

  if level > 0 { visit(Shade.all[level - 1], start, columns - start) }
}
