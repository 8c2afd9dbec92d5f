import random
import ./footprints
import ./plain
import ./samples
import ./sketches { Scale }
import ./surveys { Survey }
import ./walks { Walk }

fn plain_shade(walk: Walk?, limit: Distance) -> Shade {
  length = walk?.length else return :unreachable
  if length > limit * 1024 { return :over_limit }
  Shade.all[max(length - 1, 0) * 4 / (limit * 1024)]
}

test "a walk is shaded by its share of the limit" {
  shades = [0, 1024, 1025, 4096, 4097].map(length => Shade.all[level_of(length, 4) - 1])
  expect shades == [:first_quarter, :first_quarter, :second_quarter, :last_quarter, :over_limit]
}

test "runs match the shade of each point" (seed: u32, scale: Scale) {
  set_time_limit(120s)
  var rng = random.new(seed)
  var plan = sketches.any_plan_with_rooms(edit rng, scale, 8)
  plan.spacing = max(plan.spacing / rng.between(1, 4), 1)
  survey = Survey(plan)
  points = samples.of(survey)
  shadings = List.filled_by(survey.band_count(), band => {
    var shading = Shading()
    by_patch = footprints.in_band(survey.grid, plan.rooms, band)
    survey.each_patch(band, (area, patch) => {
      shading.add(area, patch, Zoning(plan, by_patch[area.left / patch_side]))
    })

    shading
  })

  columns = survey.grid.columns.count
  if columns == 0 { return }
  for closed in plain.closures(plan.exits.size) {
    palette: Palette = if closed is some(exit) { :closed(exit) } else { :all_open }
    var shades = List<Shade?>.filled(survey.grid.count(), none)
    for (index, choices) in points {
      limit = plain.limit_at(plan, survey.grid.point(index), closed)
      shades[index] = plain_shade(choices.shortest(closed), limit)
    }

    for row in 0..survey.grid.rows.count {
      var expected = List<(Shade, Int, Int)>(), found = List<(Shade, Int, Int)>(), column = 0
      for run in shades[row * columns..(row + 1) * columns].chunks_by(shade => shade) {
        if run[0] is some(shade) { expected.push((shade, column, run.size)) }
        column += run.size
      }

      shadings[row / patch_side].each_run(
        row % patch_side,
        columns,
        palette,
        (shade, first, size) => { found.push((shade, first, size)) },
      )

      expect found == expected
    }
  }
}
