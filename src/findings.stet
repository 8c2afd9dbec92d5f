// Goes over a survey's bands side by side, and puts together what's kept from each.
import parallel
import ./footprints
import ./listings { Listing, have_own_limits }
import ./patches { patch_side }
import ./plans { Plan }
import ./room_tallies { RoomTally }
import ./shades { Shading }
import ./surveys { Survey }
import ./tallies { Records, Tally }
import ./zonings { Zoning }

// All that's kept about the grid's points. There's a tally for each of the plan's rooms, and a
// shading for each band if the plan is to be drawn.
pub data Findings {
  listing: Listing,
  records: Records,
  rooms: List<RoomTally>,
  shadings: List<Shading>,
}

pub fn Findings.of(plan: Plan, survey: Survey, is_drawn: Bool) -> Findings {
  proved require survey.grid.count() > 0

  // The listing has every point of the grid, with its own limits, and no room is left out.
  claim have_own_limits(result.listing.samples, plan),
    result.listing.columns == survey.grid.columns.count
  claim result.listing.first == 0,
    result.listing.end == survey.grid.rows.count * survey.grid.columns.count
  claim result.rooms.size == plan.rooms.size

  bands =
    parallel.filled_by(survey.band_count(), band => BandFindings.of(plan, survey, band, is_drawn))

  prove every band, found in bands { found.tally.is_whole(plan, survey.grid, band) }
  var tallied = List<Tally>(), shadings = List<Shading>()
  var rooms = List.filled(plan.rooms.size, RoomTally())
  for band, found in take bands {
    invariant tallied.size == band
    invariant every done, each in tallied { each.is_whole(plan, survey.grid, done) }

    tallied.push(take found.tally)
    if is_drawn { shadings.push(take found.shading) }
    for room, part in found.rooms { rooms[room].add_all(part) }
  }

  (listing, records) = tallies.join(plan, survey.grid, tallied)
  Findings { listing, records, rooms, shadings }
}

// `rooms` has just those that are on the band, by their positions in the plan.
type BandFindings { tally: Tally, shading: Shading, rooms: Map<Size, RoomTally> }

fn BandFindings.of(plan: Plan, survey: Survey, band: Size, is_drawn: Bool) -> BandFindings {
  claim result.tally.is_whole(plan, survey.grid, band)

  var tally = Tally(survey.grid, band), shading = Shading()
  var rooms = Map<Size, RoomTally>()
  var by_patch = footprints.in_band(survey.grid, plan.rooms, band)
  spec var done = 0
  survey.each_patch(band, (area, patch) => {
    invariant tally.grid == survey.grid,
      every listing in tally.rows { have_own_limits(listing.samples, plan) }
    invariant tally.bottom == band * patch_side
    invariant tally.has_reached(min(done * patch_side, survey.grid.columns.count))

    // Patches come from left to right, with none left out.
    prove area.left == done * patch_side, area.left < survey.grid.columns.count
    zoning = Zoning(plan, by_patch[area.left / patch_side].take())
    tally.add(area, patch, zoning)
    if is_drawn { shading.add(area, patch, zoning) }
    for footprint in zoning.footprints {
      edit room = rooms.get_or_insert(footprint.room, RoomTally())
      room.add(survey.grid, area, patch, zoning, footprint)
    }

    spec done += 1
  })

  shading.finish()
  BandFindings { tally, shading, rooms }
}
