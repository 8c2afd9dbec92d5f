// Writes the shaded floor as SVG path data. Each point is a square, and neighbors of one shade are
// drawn as a single stroke.
//
// Closing an exit only changes the bands where it's somebody's nearest. So the other bands are
// written once, and shared by all the checks.
import parallel
import ./grids { Grid }
import ./patches { patch_side }
import ./shades { Palette, Shade, Shading }
import ./walks { ExitId }

const shade_count = 6

// Some whole rows, with the path data for each shade.
pub type Strokes { paths: [List<u8>; shade_count] }

// The whole floor, and where each band starts in each path, and then where the last one ends.
type Sheet { strokes: Strokes, starts: List<[Size; shade_count]> }

fn Sheet.new(grid: Grid, shadings: [Shading], palette: Palette) -> Sheet {
  bands =
    parallel.filled_by(shadings.size, band => Strokes.of(grid, shadings, band, band + 1, palette))
  var sheet = Sheet { strokes: Strokes(), starts: [[0; shade_count]] }
  for shade, edit path in sheet.strokes.paths {
    path.reserve_exact(bands.sum(band => band.paths[shade].size))
  }

  for band in take bands {
    var ends = [Size(0); shade_count]
    for shade, edit path in sheet.strokes.paths {
      path.extend(band.paths[shade])
      ends[shade] = path.size
    }

    sheet.starts.push(ends)
  }

  sheet
}

// `bands_by_exit` has a range of bands that holds all the points that each exit is the nearest to.
pub type Painter {
  grid: Grid,
  all_open: Strokes,
  other_closed: Sheet,
  bands_by_exit: List<(Int, Int)>,
}

pub fn Painter.new(grid: Grid, shadings: [Shading], exit_count: Size) -> Painter {
  var bands_by_exit = List.filled(exit_count, (shadings.size, shadings.size))
  for band, shading in shadings {
    for exit in shading.exits {
      bands_by_exit[exit] = (min(bands_by_exit[exit].0, band), band + 1)
    }
  }

  all_open = Sheet(grid, shadings, :all_open).strokes
  Painter { grid, all_open, other_closed: Sheet(grid, shadings, :other_closed), bands_by_exit }
}

// What's different about one check.
pub type Painting = all_open | closed(ExitId, Strokes)

pub fn Painter.paint(self, shadings: [Shading], closed: ExitId?) -> Painting {
  exit = closed else return :all_open
  (first, end) = @bands_by_exit[exit]
  :closed(exit, Strokes.of(@grid, shadings, first, end, :closed(exit)))
}

// Passes on the path data for one shade of the whole floor.
pub fn Painter.write<E>(self, painting: Painting, shade: Shade, add: fn([u8]) fails E) {
  match painting {
    :all_open => add(@all_open.paths[Int(shade)])
    :closed(exit, strokes) => {
      (first, end) = @bands_by_exit[exit]
      path = @other_closed.strokes.paths[Int(shade)]
      add(path[..@other_closed.starts[first][Int(shade)]])
      add(strokes.paths[Int(shade)])
      add(path[@other_closed.starts[end][Int(shade)]..])
    }
  }
}

fn Strokes.new() -> Strokes { Strokes { paths: [List<u8>(); shade_count] } }

// The bands from `first` up to `end`.
fn Strokes.of(
  grid: Grid,
  shadings: [Shading],
  first: Size,
  end: Size,
  palette: Palette,
) -> Strokes {
  var strokes = Strokes()
  for row in first * patch_side..min(end * patch_side, grid.rows.count) {
    middle = " {row}h"
    shading = shadings[row / patch_side]
    shading.each_run(row % patch_side, grid.columns.count, palette, (shade, column, size) => {
      edit path = strokes.paths[Int(shade)]
      path.push('M')
      path.extend_number(column, 10)
      path.extend(middle)
      path.extend_number(size, 10)
    })
  }

  strokes
}
