// Finds exactly which points of a band are in a convex shape, all of its rows at a time.
import ./geometry { Point }
import ./grids { Grid }
import ./patches { patch_side }
import ./sectors { HalfPlane }

// A set of a patch's points, with a bit for each column of each row.
pub type Stencil = [u32; patch_side]

// A band as it's seen from `eye`. Columns are counted from `anchor`, which is the nearest to the
// eye.
pub type Band { eye: Point, anchor: Int, origin: Point, columns: Int, rows: Int, spacing: Int }

pub inline fn Band.new(grid: Grid, bottom: Int, eye: Point) -> Band {
  anchor = min(grid.columns.count_below(eye.x), grid.columns.count - 1)
  Band {
    eye,
    anchor,
    origin: Point(grid.columns.at(anchor), grid.rows.at(bottom)),
    columns: grid.columns.count,
    rows: min(grid.rows.count - bottom, patch_side),
    spacing: grid.columns.spacing,
  }
}

// For each row, how far a shape goes to the right of the anchor, and then how far to the left. Only
// the whole part of each counts.
pub type Shape { reaches: [[F64; patch_side]; 2] }

pub inline fn Band.whole(self) -> Shape {
  var reaches = [[F64(@columns - 1 - @anchor); patch_side], [F64(@anchor); patch_side]]
  for row in 0..patch_side {
    reaches[0][row] = if row < @rows { reaches[0][row] } else { -F64(@columns + 1) }
  }

  Shape { reaches }
}

// Floats hold a half-plane's depths well enough to find exact columns, while they're below this.
const max_float_depth = 1e15

// Removes the points that aren't in a half-plane around the eye.
pub inline fn Band.trim(self, edit shape: Shape, half: HalfPlane) {
  start = half.depth(@eye.offset_to(@origin))
  (rise, fall) = (Int(half.along.x) * @spacing, Int(half.along.y).abs() * @spacing)
  edit reaches = shape.reaches[Int(half.along.y < 0)]

  // A level line is taken as one that's so nearly level that it crosses no row within the grid.
  scale = 1.0 / max(F64(fall), 1e-10)
  if F64(start).abs() + F64(rise).abs() * F64(patch_side) < max_float_depth {
    // The half keeps each quotient well away from a whole number.
    (first, step) = ((F64(start) + 0.5) * scale, F64(rise) * scale)
    for row in 0..patch_side {
      reaches[row] = least(reaches[row], first + F64(i32(row)) * step)
    }

    return
  }

  for row in 0..@rows {
    depth = start + row * rise
    reach = if fall == 0 { (F64(depth) + 0.5) * scale } else { F64(depth.floor_div(fall)) }
    reaches[row] = least(reaches[row], reach)
  }
}

// It's quicker than `min`, which has to allow for NaN.
inline fn least(first: F64, second: F64) -> F64 {
  if first < second { first } else { second }
}

// Visits each patch that the shape has points in, by its position in the band, with those points.
pub inline fn Band.each_stencil(self, shape: Shape, visit: fn(Int, Stencil)) {
  // These are counted from the anchor's patch.
  lead_in = i32(@anchor & (patch_side - 1))
  var firsts = [i32(0); patch_side], ends = [i32(0); patch_side]
  for row in 0..patch_side {
    firsts[row] = lead_in - whole_columns(shape.reaches[1][row])
    ends[row] = lead_in + whole_columns(shape.reaches[0][row]) + 1
  }

  var first = i32.max_value(), end = i32.min_value()
  for row in 0..patch_side {
    first = min(first, if firsts[row] < ends[row] { firsts[row] } else { i32.max_value() })
    end = max(end, if firsts[row] < ends[row] { ends[row] } else { i32.min_value() })
  }

  for patch in Int(first) >> 5..(Int(end) + 31) >> 5 {
    left = i32(patch * patch_side)
    var stencil = [u32(0); patch_side]
    for row in 0..patch_side {
      stencil[row] = columns_from(firsts[row], left) & ~columns_from(ends[row], left)
    }

    visit(@anchor / patch_side + patch, stencil)
  }
}

// No grid is wider than this, so a reach that's cut short at it still leaves its row empty.
const max_reach = 2 * geometry.max_coordinate + 2

inline fn whole_columns(reach: F64) -> i32 {
  i32(reach.floor().to_int_clamped(-max_reach, max_reach))
}

// The columns of the patch that starts at `left`, from `first` on. The difference fits in a u32.
inline fn columns_from(first: i32, left: i32) -> u32 {
  skipped = u32.wrap(max(first, left)) -% u32.wrap(left)
  if skipped >= patch_side { 0 } else { u32.max_value() <<% Int(skipped & 31) }
}
