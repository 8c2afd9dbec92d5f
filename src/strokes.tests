import random
import ./inspections { Inspection }
import ./sketches { Scale }

test "sharing rows between checks gives the same paths as writing each in full" (
  seed: u32,
  scale: Scale,
) {
  var rng = random.new(seed)
  var plan = sketches.any_plan(edit rng, scale, 8)
  plan.spacing = max(plan.spacing / rng.between(1, 5), 1)
  inspection = Inspection(plan, 10_000, is_drawn: true) catch _ { return }
  Inspection { grid, shadings, .. } = inspection
  painter = Painter(grid, shadings, plan.exits.size)
  for check in inspection.checks {
    palette: Palette = if check.closed is some(exit) { :closed(exit) } else { :all_open }
    var expected: List<Text> = List.filled(Shade.all.size, "")
    for row in 0..grid.rows.count {
      shadings[row / patch_side].each_run(
        row % patch_side,
        grid.columns.count,
        palette,
        (shade, column, size) => { expected[Int(shade)].add("M{column} {row}h{size}") },
      )
    }

    painting = painter.paint(shadings, check.closed)
    for shade in Shade.all {
      var path = List<u8>()
      painter.write(painting, shade, piece => path.extend(piece))
      expect path.utf8_lossy() == expected[Int(shade)]
    }
  }
}
