// Extends the corners' routes to every sampled point, by taking the minimum over the corners that
// it can see. The grid is taken in bands, each of which is one row of patches.
import parallel
import ./geometry { Point }
import ./grids { Grid, PointSet }
import ./lengths
import ./patches { Area, Patch, Stencil, patch_side }
import ./plans { Plan }
import ./routes { Routes }
import ./scenes { Scene }
import ./sectors { Batch }
import ./sight_lines { SightLines }
import ./walks { Walk }

pub type Survey {
  pub readonly grid: Grid,
  pub readonly sampled: PointSet,
  pub readonly routes: Routes,
  batches: List<Batch>,
}

pub fn Survey.new(plan: Plan) -> Survey {
  grid = Grid(plan.floor.bounds, plan.spacing)
  scene = Scene.of(plan)
  lines = SightLines(scene)
  (routes, sampled) =
    parallel.both_complete(() => Routes(scene, lines), () => grid.standing_room(plan))
  Survey { batches: sectors.find(scene, lines, routes, grid), grid, sampled, routes }
}

pub fn Survey.band_count(self) -> Int {
  if @grid.count() == 0 { 0 } else { @grid.rows.count.ceil_div(patch_side) }
}

// Where to find a sector.
type Listing { batch: u32, sector: u32 }

// Visits a band's patches from left to right, with the choices of all their points.
pub fn Survey.each_patch(self, band: Int, visit: fn(Area, Patch)) {
  Survey { grid, routes, batches, .. } = self
  bottom = band * patch_side
  var listings = List.filled(grid.columns.count.ceil_div(patch_side), List<Listing>())
  (low, high) = (grid.rows.at(bottom), grid.rows.at(min(bottom + patch_side, grid.rows.count) - 1))
  per_patch = 1.0 / F64(patch_side * grid.columns.spacing)
  for number, batch in batches {
    if not batch.heights.meets(low, high) { continue }
    for index, sector in batch.sectors {
      if not sector.heights.meets(low, high) { continue }

      (left, right) = sector.span(routes.places[sector.place()], low, high)
      first = ((left - F64(grid.columns.at(0))) * per_patch).to_int_clamped(0, listings.size)
      last = ((right - F64(grid.columns.at(0))) * per_patch).to_int_clamped(0, listings.size - 1)
      for column in first..=last {
        listings[column].push(Listing { batch: u32(number), sector: u32(index) })
      }
    }
  }

  var patch = Box.of(Patch()), leads = List<Lead>()
  for column, listed in listings {
    area = Area(grid, column * patch_side, bottom)
    @fill(edit patch.value, area, listed, edit leads)
    visit(area, patch.value)
  }
}

// A walk from a place, and the points that it may be of use to.
type Lead { promise: Int, corner: Point, walk: Walk, stencil: Stencil }

simd fn Survey.fill(
  self,
  edit patch: Patch,
  area: Area,
  listings: [Listing],
  edit leads: List<Lead>,
) {
  Survey { routes, batches, .. } = self
  leads.clear()
  var last_lead: u32? = none
  middle = area.middle()
  var sampled = [u32(0); patch_side]
  for row in 0..area.rows { sampled[row] = @sampled.word(area.left, area.bottom + row) }
  for listing in listings {
    batch = batches[listing.batch]
    sector = batch.sectors[listing.sector]
    corner = routes.places[sector.place()]
    var stencil = sampled, has_points = true
    batch.each_half_plane(sector, half => {
      has_points = has_points and area.trim(edit stencil, corner, half)
    })

    if not has_points { continue }

    if last_lead == sector.lead {
      edit lead = leads[leads.size - 1]
      for row in 0..patch_side { lead.stencil[row] |= stencil[row] }
    } else {
      last_lead = sector.lead
      walk = routes.choices[sector.place()].ranked(sector.lead % 2) else panic("it has a sector")
      promise = walk.length + lengths.between(corner, middle)
      leads.push(Lead { promise, corner, walk: Walk { ..walk, via: u32(sector.place()) }, stencil })
    }
  }

  // Of two equal walks, a point keeps the one that's shorter from the middle of its patch.
  var order = List.filled_by(leads.size, index => (leads[index].promise, index))
  order.sort_by_int(((promise, _)) => promise)
  patch.reset(sampled)
  for (_, index) in order {
    lead = leads[index]
    patch.offer(area, lead.stencil, lead.corner, lead.walk)
  }
}
