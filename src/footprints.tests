import random
import ./sketches { Scale }

test "a room's footprints have exactly the points inside it or on its outline" (
  seed: u32,
  scale: Scale,
) {
  set_time_limit(120s)
  var rng = random.new(seed)
  var plan = sketches.any_plan_with_rooms(edit rng, scale, 0)
  plan.spacing = max(plan.spacing / each(1, 5), 1)
  grid = Grid.for_survey(plan)
  var found = List.filled(plan.rooms.size, List<Int>())
  for band in 0..grid.rows.count.ceil_div(patch_side) {
    for patch, footprints in in_band(grid, plan.rooms, band) {
      for footprint in footprints {
        for row, bits in footprint.stencil {
          for column in 0..patch_side {
            if ((bits >> column) & 1) == 0 { continue }
            expect patch * patch_side + column < grid.columns.count
            index = grid.index(patch * patch_side + column, band * patch_side + row)
            found[footprint.room].push(index)
          }
        }
      }
    }
  }

  every_index = List.filled_by(grid.count(), index => index)
  for number, room in plan.rooms {
    expect found[number].sorted()
      == every_index.filter(index => room.outline.covers(grid.point(index)))
  }
}

// At a spacing of 1 the survey's rim is at 0, so each column and row is numbered by its coordinate.
test "a room that only touches a band's first or last row has a footprint there" {
  (outline, band, row) = each(("0,0 4,32", 1, 0), ("0,31 4,40", 0, 31))
  plan = plans.read("floor 0,0 4,70\nexit A 0,1\nlimit 9\ngrid 1\nroom Store: {outline}")
  expect in_band(Grid.for_survey(plan), plan.rooms, band)[0][0].stencil[row] == 0b11111
}
