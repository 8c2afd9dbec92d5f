import random
import ./footprints
import ./plain
import ./samples
import ./sketches { Scale }
import ./surveys { Survey }
import ./tallies { Escape }

test "a room's totals are those of its own sampled points, in every check" (
  seed: u32,
  scale: Scale,
) {
  set_time_limit(120s)
  var rng = random.new(seed)
  var plan = sketches.any_plan_with_rooms(edit rng, scale, 8)
  plan.spacing = max(plan.spacing / rng.between(1, 4), 1)
  survey = Survey(plan)
  (grid, points) = (survey.grid, samples.of(survey))
  var tallies = List.filled(plan.rooms.size, RoomTally())
  for band in 0..survey.band_count() {
    by_patch = footprints.in_band(grid, plan.rooms, band)
    survey.each_patch(band, (area, patch) => {
      zoning = Zoning(plan, by_patch[area.left / patch_side])
      for footprint in zoning.footprints {
        var part = RoomTally()
        part.add(grid, area, patch, zoning, footprint)
        tallies[footprint.room].add_all(part)
      }
    })
  }

  for number, room in plan.rooms {
    own = points.filter(((index, _)) => room.outline.covers(grid.point(index)))
    expect tallies[number].has_points() == not own.is_empty()
    for closed in plain.closures(plan.exits.size) {
      var expected = Totals {}
      for (index, choices) in own {
        if choices.shortest(closed) is some(walk) {
          limit = plain.limit_at(plan, grid.point(index), closed)
          if walk.length > limit * 1024 { expected.over_limit += 1 }
          if walk.length > (expected.longest?.walk.length else -1) {
            expected.longest = Escape { index, walk }
          }
        } else {
          expected.unreachable += 1
        }
      }

      expect tallies[number].totals(closed) == expected
    }
  }
}
