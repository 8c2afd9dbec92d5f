// Writes the shaded floor as SVG path data. Each point is a square, and neighbors of one shade are
// drawn as a single stroke.
//
// Closing an exit only changes the rows where it's somebody's nearest. So the other rows are
// written once, and shared by all the checks.
import arrays
import parallel
import ./grids { Grid }
import ./patches { patch_side }
import ./shades { Palette, Shade, Shading }
import ./walks { ExitId }

const shade_count = 6

// Some whole rows, with the path data for each shade.
pub type Strokes { paths: [List<u8>; shade_count] }

// Consecutive rows, and where each starts in each path, and then where the last one ends.
type Sheet { strokes: Strokes, starts: List<[Size; shade_count]> = [[0; shade_count]] }

// The whole floor, whose bands are written side by side.
fn Sheet.new(grid: Grid, shadings: [Shading], palette: Palette) -> Sheet {
  bands = parallel.filled_by(shadings.size, number => {
    var band = Sheet { strokes: Strokes() }
    for row in number * patch_side..min((number + 1) * patch_side, grid.rows.count) {
      band.strokes.add_row(grid, shadings, row, palette)
      band.starts.push(band.strokes.sizes())
    }

    band
  })

  var sheet = Sheet { strokes: Strokes() }
  for shade, edit path in sheet.strokes.paths {
    path.reserve_exact(bands.sum(band => band.strokes.paths[shade].size))
  }

  for band in take bands {
    before = sheet.strokes.sizes()
    for shade, edit path in sheet.strokes.paths { path.extend(band.strokes.paths[shade]) }
    for start in band.starts[1..] {
      var moved = start
      for shade in 0..shade_count { moved[shade] += before[shade] }
      sheet.starts.push(moved)
    }
  }

  sheet
}

// `rows_by_exit` has a range of rows that holds all the points that each exit is the nearest to.
pub type Painter {
  grid: Grid,
  all_open: Strokes,
  undisturbed: Sheet,
  rows_by_exit: List<(Size, Size)>,
}

pub fn Painter.new(grid: Grid, shadings: [Shading], exit_count: Size) -> Painter {
  var rows_by_exit = List.filled(exit_count, (grid.rows.count, grid.rows.count))
  for number, shading in shadings {
    for exit, (first, end) in shading.rows_by_exit {
      edit rows = rows_by_exit[exit]
      rows = (min(rows.0, number * patch_side + first), number * patch_side + end)
    }
  }

  all_open = Sheet(grid, shadings, :all_open).strokes
  Painter { grid, all_open, undisturbed: Sheet(grid, shadings, :undisturbed), rows_by_exit }
}

// What's different about one check.
pub type Painting = all_open | closed(ExitId, Strokes)

pub fn Painter.paint(self, shadings: [Shading], closed: ExitId?) -> Painting {
  exit = closed else return :all_open
  (first, end) = @rows_by_exit[exit]
  var strokes = Strokes()
  for row in first..end { strokes.add_row(@grid, shadings, row, :closed(exit)) }
  :closed(exit, strokes)
}

// Passes on the path data for one shade of the whole floor.
pub fn Painter.write<E>(self, painting: Painting, shade: Shade, add: fn([u8]) fails E) {
  match painting {
    :all_open => add(@all_open.paths[Int(shade)])
    :closed(exit, strokes) => {
      (first, end) = @rows_by_exit[exit]
      path = @undisturbed.strokes.paths[Int(shade)]
      add(path[..@undisturbed.starts[first][Int(shade)]])
      add(strokes.paths[Int(shade)])
      add(path[@undisturbed.starts[end][Int(shade)]..])
    }
  }
}

fn Strokes.new() -> Strokes { Strokes { paths: [List<u8>(); shade_count] } }

fn Strokes.sizes(self) -> [Size; shade_count] { arrays.map(@paths, path => path.size) }

fn Strokes.add_row(edit self, grid: Grid, shadings: [Shading], row: Size, palette: Palette) {
  middle = " {row}h"
  shadings[row / patch_side].each_run(
    row % patch_side,
    grid.columns.count,
    palette,
    (shade, column, size) => {
      edit path = @paths[Int(shade)]
      path.push('M')
      path.extend_number(column, 10)
      path.extend(middle)
      path.extend_number(size, 10)
    },
  )
}
