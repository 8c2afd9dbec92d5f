// Shades each sampled point by its share of its own limit, in every check at once.
import masks
import ./lengths { ticks_per_unit }
import ./patches { Area, Patch, exit_in, no_way, not_sampled, patch_side }
import ./plans { Distance }
import ./sight_lines { each_bit }
import ./situations { Grade, Grades, Situation, grades_width, pack_grades }
import ./walks { ExitId }
import ./zonings { Zoning }

// The color of a sampled point. The first four are quarters of the limit.
pub table Shade  | color: Str | meaning: Str {
  first_quarter  | "#eef7f0"  | "up to ¼ of the limit"
  second_quarter | "#d3ebdd"  | "up to ½"
  third_quarter  | "#b0d9cd"  | "up to ¾"
  last_quarter   | "#f6e7a8"  | "up to the limit"
  over_limit     | "#f08a72"  | "over the limit"
  unreachable    | "#7b4a9e"  | "unreachable"
}

// One more than the position of a walk's shade, or 0 for a point that isn't sampled.
inline fn level_of(length: Int, limit: Distance) -> Grade {
  quarter = limit * (ticks_per_unit / 4)
  Int(length != not_sampled)
    + Int(length > quarter)
    + Int(length > 2 * quarter)
    + Int(length > 3 * quarter)
    + Int(length > 4 * quarter)
    + Int(length == no_way)
}

// Which shades to draw: those with every exit open, those with an exit closed that's nobody's
// nearest, or those with a certain one closed.
pub type Palette = all_open | other_closed | closed(ExitId)

// From `column` on, points have these levels and this nearest exit.
type Change { column: u32, levels: Grades, exit: i32 }

// A tone is a point's nearest exit and its levels in one number, so that vectors can compare them.
inline fn tone_of(exit: Int, levels: Int) -> Int { (exit << grades_width) | levels }

inline fn Change.new(column: Int, tone: Int) -> Change {
  levels = Grades(tone & ((1 << grades_width) - 1))
  Change { column: u32(column), levels, exit: i32(tone >> grades_width) }
}

// The shades of one band, and the exits that are the nearest to any of its points.
pub type Shading { rows: List<List<Change>> = [], pub readonly exits: Set<ExitId> = Set() }

pub fn Shading.new() -> Shading { Shading {} }

// Patches are added from left to right.
pub simd fn Shading.add(edit self, area: Area, patch: Patch, zoning: Zoning) {
  @rows.grow_to(area.rows, List<Change>())

  // Each row's tones come after the last one that it had before this patch.
  var tones = [0; patch_side * (patch_side + 1)]
  for row in 0..patch_side {
    in_force = zoning.row(row)
    var found = [0; patch_side]
    for column in 0..patch_side {
      at = row * patch_side + column
      levels = pack_grades(patch.best[at], patch.backup[at], in_force.at(column), level_of)
      found[column] = tone_of(exit_in(patch.best_tag[at]), levels)
    }

    for column in 0..patch_side { tones[row * (patch_side + 1) + 1 + column] = found[column] }
  }

  for row in 0..area.rows {
    edit changes = @rows[row]
    edit in_row = tones[row * (patch_side + 1)..(row + 1) * (patch_side + 1)]
    in_row[0] = changes.last().map(last => tone_of(last.exit, last.levels)) else -1
    each_bit(masks.bitmask_x32(column => in_row[column + 1] != in_row[column]), column => {
      changes.push(Change(area.left + column, in_row[column + 1]))
    })
  }
}

// Call this after the last patch.
pub fn Shading.finish(edit self) {
  for edit changes in @rows {
    changes.shrink_to_fit()
    var last = -1
    for change in changes {
      if (change.exit == last) | (change.exit < 0) { continue }

      last = change.exit
      @exits.add(u32(last))
    }
  }
}

// Visits each run of neighbors in one of the band's rows that have the same shade, with its first
// column and its size.
pub inline fn Shading.each_run(
  self,
  row: Int,
  columns: Int,
  palette: Palette,
  visit: fn(Shade, Int, Int),
) {
  closed = if palette is :closed(exit) { Int(exit) } else { Int.max_value() }
  usual: Situation = if palette is :all_open { :all_open } else { :other_closed }
  var level = 0, start = 0
  for change in @rows[row] {
    situation = if change.exit == closed { Situation.nearest_closed } else { usual }
    next = situation.grade_in(change.levels)
    if next == level { continue }

    if level > 0 { visit(Shade.all[level - 1], start, change.column - start) }
    (level, start) = (next, change.column)
  }

  if level > 0 { visit(Shade.all[level - 1], start, columns - start) }
}
