import random
import ./geometry { Bounds, turn }
import ./sketches { Scale }

// Stencils don't depend on a plan, so any grid will do.
test "a shape's stencils have exactly the points in its half-planes" (seed: u32, scale: Scale) {
  var rng = random.new(seed)
  bounds = Bounds.around(List.filled_by(4, _ => sketches.any_point(edit rng, scale)))
  longest = max(bounds.width(), bounds.height())
  grid = Grid.centred(bounds, max(longest / [1, 4, 8, 33, 64, 100][rng.below(6)], 1))
  if grid.count() == 0 { return }

  // Lines through the grid's own points are the hardest to get right.
  var points = List.filled_by(3, _ => sketches.any_point(edit rng, scale))
  for _ in 0..4 { points.push(grid.point(rng.below(grid.count()))) }
  eye = points[rng.below(points.size)]
  halves = List.filled_by(rng.between(1, 3), _ => {
    (from, to) = (points[rng.below(points.size)], points[rng.below(points.size)])
    HalfPlane { along: from.offset_to(to), level: turn(from.offset_to(to), eye.offset_to(from)) }
  })

  var found = List<Int>()
  for bottom in 0..grid.rows.count by patch_side {
    band = Band(grid, bottom, eye)
    var shape = band.whole()
    for half in halves { band.trim(edit shape, half) }
    band.each_stencil(shape, (patch, stencil) => {
      for row, bits in stencil {
        for column in 0..patch_side {
          if ((bits >> column) & 1) == 0 { continue }
          expect patch * patch_side + column < grid.columns.count
          found.push(grid.index(patch * patch_side + column, bottom + row))
        }
      }
    })
  }

  every_index = List.filled_by(grid.count(), index => index)
  expect found.sorted() == every_index.filter(index => {
    halves.all(half => half.depth(eye.offset_to(grid.point(index))) >= 0)
  })
}
