// Finds which points of each patch are in each room.
import ./grids { Grid }
import ./patches { patch_side }
import ./plans { Room }
import ./stencils { Stencil }

// The points of one patch that are inside a room or on its outline, whether they're sampled or not.
// `room` is its position in the plan's list.
pub data Footprint { room: Size, stencil: Stencil }

pub inline fn Footprint.has(self, row: Int, column: Int) -> Bool {
  require 0 <= row < patch_side, 0 <= column < patch_side

  (Int(@stencil[row]) & (1 << column)) != 0
}

// The footprints on each of a band's patches, from left to right.
pub fn in_band(grid: Grid, rooms: [Room], band: Size) -> List<List<Footprint>> {
  var by_patch = List.filled(grid.columns.count.ceil_div(patch_side), List<Footprint>())
  (bottom, top) = (band * patch_side, (band + 1) * patch_side)
  (low, high) = (grid.rows.at(bottom), grid.rows.at(top - 1))
  for number, room in rooms {
    if room.outline.bounds.high.y < low or room.outline.bounds.low.y > high { continue }

    grid.each_span_covered(room.outline, bottom, top, span => {
      span.each_word((patch, bits) => {
        edit found = by_patch[patch]
        if found.last()?.room != number {
          found.push(Footprint { room: number, stencil: [0; patch_side] })
        }

        found[found.size - 1].stencil[span.row - bottom] |= bits
      })
    })
  }

  by_patch
}
