// Extends the corners' routes to every sampled point, by taking the minimum over the corners that
// it can see. The grid is taken in bands, each of which is one row of patches.
import parallel
import ./geometry { Coordinate, Point, Segment }
import ./grids { Grid, PointSet }
import ./lengths
import ./patches { Area, Patch, is_in, no_way, not_sampled, patch_side, patch_size }
import ./plans { Plan }
import ./routes { Routes }
import ./scenes { Scene }
import ./sectors { Batch, Heights }
import ./stencils { Band, Stencil }
import ./walks { ExitId, Walk }

pub type Survey {
  pub readonly grid: Grid,
  pub readonly sampled: PointSet,
  routes: Routes,
  walls: List<Segment>,
  batches: List<Batch>,
}

pub fn Survey.new(plan: Plan) -> Survey {
  grid = Grid.for_survey(plan)
  (scene, sampled) = parallel.both_complete(() => Scene.of(plan), () => grid.standing_room(plan))
  routes = Routes(scene)
  Survey { batches: sectors.find(scene, routes, grid), grid, sampled, routes, walls: scene.walls }
}

pub fn Survey.into_routes(take self) -> Routes { take @routes }

pub fn Survey.band_count(self) -> Int {
  if @grid.count() == 0 { 0 } else { @grid.rows.count.ceil_div(patch_side) }
}

// A walk from a place, and the points of one patch that it may be of use to.
type Lead { place: u32, rank: u8, stencil: Stencil }

// Visits a band's patches from left to right, with the choices of all their points.
//
// Its helpers are inline because the compiler then builds them all for AVX-512 too.
pub simd fn Survey.each_patch(self, band: Int, visit: fn(Area, Patch)) {
  var patch = Box.of(Patch())
  (leads, by_patch) = @leads_in(band * patch_side)
  for column in 0..@grid.columns.count.ceil_div(patch_side) {
    area = Area(@grid, column * patch_side, band * patch_side)
    @fill(edit patch.value, area, @sampled_in(area), leads, by_patch[column])
    visit(area, patch.value)
  }
}

// The leads of the band that starts at a row, and the positions of each patch's, in order of place.
inline fn Survey.leads_in(self, bottom: Int) -> (List<Lead>, List<List<u32>>) {
  var leads = List<Lead>()
  var by_patch = List.filled(@grid.columns.count.ceil_div(patch_side), List<u32>())
  top = min(bottom + patch_side, @grid.rows.count) - 1
  heights = Heights { low: Coordinate(@grid.rows.at(bottom)), high: Coordinate(@grid.rows.at(top)) }
  for batch in @batches {
    if not batch.heights.meets(heights) { continue }

    for fan in batch.fans {
      if not fan.heights.meets(heights) { continue }

      eye = @routes.places[fan.place]
      band = Band(@grid, bottom, eye)
      first_lead = leads.size
      for sector in batch.sectors[fan.first..fan.end] {
        if not sector.heights.meets(heights) { continue }

        var shape = band.whole()
        batch.each_half_plane(sector, eye, @walls, half => band.trim(edit shape, half))
        band.each_stencil(shape, (column, stencil) => {
          if by_patch[column].last() is some(last) and last >= first_lead {
            edit lead = leads[last]
            for row in 0..patch_side { lead.stencil[row] |= stencil[row] }
          } else {
            by_patch[column].push(u32(leads.size))
            leads.push(Lead { place: fan.place, rank: fan.rank, stencil })
          }
        })
      }
    }
  }

  (leads, by_patch)
}

inline fn Survey.fill(
  self,
  edit patch: Patch,
  area: Area,
  sampled: Stencil,
  leads: [Lead],
  listed: [u32],
) {
  // Whichever exit is closed, a sampled point gets the shortest walk that any lead gives it.
  claim every at in 0..patch_size {
    every closed: ExitId? {
      length = patch.shortest(at, closed)
      if is_in(sampled, at) {
        (every index in listed { length <= @length_by(leads, index, area, at, closed) })
          and (length == no_way
            or any index in listed { length == @length_by(leads, index, area, at, closed) })
      } else {
        length == not_sampled
      }
    }
  }

  patch.reset(sampled)

  // The most promising go first, and leave little for the rest to gain. So of two equal walks, a
  // point keeps the one that's shorter from the middle of its patch.
  middle = area.middle()
  var order = listed.map(index => {
    (corner, onward) = @start_of(leads[index])
    (onward.length + lengths.between(corner, middle), index)
  })

  order.sort_by_int(((promise, _)) => promise)
  prove every entry in order { listed.has(entry.1) }
  prove every index in listed {
    any entry in order { entry.1 == index }
  }

  for done, (_, index) in order {
    invariant every at in 0..patch_size {
      every closed: ExitId? {
        length = patch.shortest(at, closed)
        if is_in(sampled, at) {
          (every i in 0..done { length <= @length_by(leads, order[i].1, area, at, closed) })
            and (length == no_way
              or any i in 0..done { length == @length_by(leads, order[i].1, area, at, closed) })
        } else {
          length == not_sampled
        }
      }
    }

    (corner, onward) = @start_of(leads[index])
    patch.offer(area, leads[index].stencil, corner, onward)
  }
}

inline fn Survey.sampled_in(self, area: Area) -> Stencil {
  var sampled = [u32(0); patch_side]
  for row in 0..area.rows { sampled[row] = @sampled.word(area.left, area.bottom + row) }
  sampled
}

// The length of a point's walk by one of the leads, or `no_way` if that gives it none.
spec fn Survey.length_by(
  self,
  leads: [Lead],
  index: Int,
  area: Area,
  at: Int,
  closed: ExitId?,
) -> Int {
  lead = leads.get(index) else return no_way
  corner = @routes.places.get(lead.place) else return no_way
  choices = @routes.choices.get(lead.place) else return no_way
  onward = choices.ranked(lead.rank) else return no_way
  if onward.exit == closed or not is_in(lead.stencil, at) { return no_way }
  patches.length_by(area, at, corner, onward)
}

// Where a lead's place is, and its walk for someone who makes for that place.
inline fn Survey.start_of(self, lead: Lead) -> (Point, Walk) {
  walk = @routes.choices[lead.place].ranked(lead.rank) else panic("it has a fan")
  (@routes.places[lead.place], Walk { ..walk, via: lead.place })
}
