// Writes the shaded floor as SVG path data. Each point is a square, and neighbors of one shade are
// drawn as a single stroke.
//
// Closing an exit only changes the rows where it's somebody's nearest. So the other rows are
// written once, and shared by all the checks.
import arrays
import parallel
import ./grids { Grid }
import ./patches { patch_side }
import ./shades { Palette, Shade, Shading }
import ./walks { ExitId }

const shade_count = 6

// Some whole rows, with the path data for each shade.
pub type Strokes { paths: [List<u8>; shade_count] }

// The strokes of a band, and where in each path each of its rows ends.
type Band { strokes: Strokes, row_ends: List<[Size; shade_count]> }

// `rows_by_exit` has a range of rows that holds all the points that each exit is the nearest to.
pub type Painter {
  grid: Grid,
  shadings: [Shading],
  undisturbed: Band,
  rows_by_exit: List<(Size, Size)>,
}

pub fn Painter.new(grid: Grid, shadings: [Shading], exit_count: Size) -> Painter {
  var undisturbed = Band { strokes: Strokes(), row_ends: [[0; shade_count]] }
  var rows_by_exit = List.filled(exit_count, (grid.rows.count, Size(0)))
  bands = parallel.filled_by(shadings.size, number => {
    var band = Band { strokes: Strokes(), row_ends: [] }
    for row in number * patch_side..min((number + 1) * patch_side, grid.rows.count) {
      band.strokes.add_row(grid, shadings, row, :undisturbed)
      band.row_ends.push(band.strokes.sizes())
    }

    band
  })

  for shade in 0..shade_count {
    undisturbed.strokes.paths[shade].reserve_exact(
      bands.sum(band => band.strokes.paths[shade].size)
    )
  }

  for band in take bands {
    before = undisturbed.strokes.sizes()
    for shade in 0..shade_count {
      undisturbed.strokes.paths[shade].extend(band.strokes.paths[shade])
    }

    for ends in band.row_ends {
      var moved = ends
      for shade in 0..shade_count { moved[shade] += before[shade] }
      undisturbed.row_ends.push(moved)
    }
  }

  for number, shading in shadings {
    for exit, (first, end) in shading.rows_by_exit {
      edit rows = rows_by_exit[exit]
      rows = (min(rows.0, number * patch_side + first), number * patch_side + end)
    }
  }

  Painter { grid, shadings, undisturbed, rows_by_exit }
}

// The rows from `first` up to `end` have all that's different about one check.
pub type Painting { first: Size, end: Size, strokes: Strokes }

pub fn Painter.paint(self, closed: ExitId?) -> Painting {
  palette: Palette = if closed is some(exit) { :closed(exit) } else { :all_open }
  (first, end) = if closed is some(exit) { @rows_by_exit[exit] } else { (0, @grid.rows.count) }
  var strokes = Strokes()
  for row in first..end { strokes.add_row(@grid, @shadings, row, palette) }
  Painting { first, end: max(first, end), strokes }
}

// Passes on the path data for one shade of the whole floor.
pub fn Painter.write<E>(self, painting: Painting, shade: Shade, add: fn([u8]) fails E) {
  Band { strokes, row_ends } = @undisturbed
  path = strokes.paths[Int(shade)]
  add(path[..row_ends[painting.first][Int(shade)]])
  add(painting.strokes.paths[Int(shade)])
  add(path[row_ends[painting.end][Int(shade)]..])
}

fn Strokes.new() -> Strokes { Strokes { paths: [List<u8>(); shade_count] } }

fn Strokes.sizes(self) -> [Size; shade_count] { arrays.map(@paths, path => path.size) }

fn Strokes.add_row(edit self, grid: Grid, shadings: [Shading], row: Size, palette: Palette) {
  middle = " {row}h"
  shadings[row / patch_side].each_run(
    row % patch_side,
    grid.columns.count,
    palette,
    (shade, column, size) => {
      edit path = @paths[Int(shade)]
      path.push('M')
      path.extend_number(column, 10)
      path.extend(middle)
      path.extend_number(size, 10)
    },
  )
}
