// Extends the corners' routes to every sampled point, by taking the minimum over the corners that
// it can see.
//
// Most corners are hidden from any one point, or too far round to be of use. So the grid is taken
// in patches, for which whole corners are ruled out, and each patch in tiles of 8 by 8 points, one
// for each lane of a group.
import masks
import ./geometry { Bounds, Point }
import ./grids { Grid }
import ./groups { Group, Shadow, group_size }
import ./lengths { ticks_per_unit }
import ./obstacles { Obstacles }
import ./plans { Plan }
import ./routes { Lead, Routes }
import ./sight { Corner }
import ./walks { Choices, Walk }

const tile_side = 8
const patch_side = 32

// `is_sampled` and `choices` have an item for each point of the grid.
pub data Survey { grid: Grid, routes: Routes, is_sampled: List<Bool>, choices: List<Choices> }

pub fn Survey.new(plan: Plan) -> Survey {
  grid = Grid(plan.floor.bounds, plan.spacing)
  is_sampled = grid.standing_room(plan)
  obstacles = Obstacles(plan.barriers())
  routes = Routes(obstacles, plan.exits.map(exit => exit.at))
  var choices = List.filled(grid.count(), Choices())
  if grid.count() > 0 {
    scene = Scene { grid, is_sampled, obstacles, routes }
    choices.parallel_chunks(grid.columns.count * patch_side, (first, edit band) => {
      scene.survey_band(first, edit band)
    })
  }

  Survey { grid, routes, is_sampled, choices }
}

// What every band reads.
type Scene { grid: Grid, is_sampled: [Bool], obstacles: read Obstacles, routes: read Routes }

// A band is one row of patches. `first` is the index of its first point.
fn Scene.survey_band(self, first: Int, edit band: [Choices]) {
  var shadows = @routes.places.map(place => Shadow.empty(place.at))
  for left in 0..@grid.columns.count by patch_side {
    var tiles = @tiles_of_patch(left, first / @grid.columns.count)
    if tiles.is_empty() { continue }

    bounds = Bounds.around(
      tiles.map(tile => tile.group.bounds.low) + tiles.map(tile => tile.group.bounds.high)
    )
    leads = @leads_near(bounds, edit shadows)
    for edit tile in tiles {
      tile.try_leads(leads, @routes.places, @obstacles, edit shadows)
      for lane, index in tile.indexes { band[index - first] = tile.choices[lane] }
    }
  }
}

fn Scene.tiles_of_patch(self, left: Int, bottom: Int) -> List<Tile> {
  right = min(left + patch_side, @grid.columns.count)
  top = min(bottom + patch_side, @grid.rows.count)
  var tiles = List<Tile>()
  for tile_bottom in bottom..top by tile_side {
    for tile_left in left..right by tile_side {
      var indexes = List<Int>()
      for row in tile_bottom..min(tile_bottom + tile_side, top) {
        for column in tile_left..min(tile_left + tile_side, right) {
          index = @grid.index(column, row)
          if @is_sampled[index] { indexes.push(index) }
        }
      }

      if not indexes.is_empty() { tiles.push(Tile(indexes, @grid)) }
    }
  }

  tiles
}

// The walks from each place that no one wall was found to hide from all of `bounds`. They're in
// order of their promise, so that the first few leave little for the rest to gain.
fn Scene.leads_near(self, bounds: Bounds, edit shadows: [Shadow]) -> List<Lead> {
  middle = Corner.in_the_open(bounds.middle())
  var leads = List<Lead>()
  for index, place in @routes.places {
    edit shadow = shadows[index]
    if shadow.covers_all(bounds) { continue }

    choices = @routes.choices[index]
    best = choices.shortest(none) else continue
    if @obstacles.look(place, middle) is :behind(wall) {
      shadow = Shadow.of(wall, place.at)
      if shadow.covers_all(bounds) { continue }
    }

    leads.push(Lead { place: u32(index), walk: best })
    if choices.shortest(best.exit) is some(walk) { leads.push(Lead { place: u32(index), walk }) }
  }

  leads.sort_by_int(
    lead => lead.walk.length + lengths.between(@routes.places[lead.place].at, middle.at)
  )
  leads
}

// Up to 64 sampled points, with their indexes in the grid. The last three fields repeat what their
// choices say, in rows for `could_gain`.
type Tile {
  indexes: List<Int>,
  group: Group,
  choices: [Choices; group_size] = [Choices(); group_size],
  best_exit: [u32; group_size] = [0; group_size],
  best_length: [F64; group_size] = [F64.infinity(); group_size],
  backup_length: [F64; group_size] = [F64.infinity(); group_size],
}

fn Tile.new(take indexes: List<Int>, grid: Grid) -> Tile {
  Tile { group: Group(indexes.map(index => Corner.in_the_open(grid.point(index)))), indexes }
}

simd fn Tile.try_leads(
  edit self,
  leads: [Lead],
  places: [Corner],
  obstacles: Obstacles,
  edit shadows: [Shadow],
) {
  for lead in leads {
    edit shadow = shadows[lead.place]
    if shadow.covers_all(@group.bounds) { continue }

    place = places[lead.place]
    wanted = @could_gain(place.at, lead.walk) & @group.everyone()
    if wanted == 0 { continue }

    visible = @group.visible(wanted, place, obstacles, edit shadow)
    groups.each_lane(visible, lane => {
      length = lengths.between(@group.members[lane].at, place.at) + lead.walk.length
      @offer(lane, Walk { length, exit: lead.walk.exit, via: lead.place })
    })
  }
}

// The lanes for which going to `at` and taking this walk might be of use, if nothing is in the way.
inline fn Tile.could_gain(self, at: Point, walk: Walk) -> u64 {
  onward = F64(walk.length) / F64(ticks_per_unit)
  masks.bitmask_x64(lane => {
    to_beat = if @best_exit[lane] == walk.exit { @best_length[lane] } else { @backup_length[lane] }
    spare = to_beat - onward
    across = F64(@group.x[lane] - at.x)
    up = F64(@group.y[lane] - at.y)
    (spare > 0.0) & (across * across + up * up < spare * spare)
  })
}

fn Tile.offer(edit self, lane: Int, walk: Walk) {
  edit choices = @choices[lane]
  if not choices.offer(walk) { return }

  best = choices.shortest(none) else panic("a walk was just kept")
  @best_exit[lane] = best.exit
  @best_length[lane] = generous_units(best)
  if choices.shortest(best.exit) is some(backup) { @backup_length[lane] = generous_units(backup) }
}

// The margin is far more than a float's rounding, so `could_gain` never misses a shorter walk.
fn generous_units(walk: Walk) -> F64 { F64(walk.length) / F64(ticks_per_unit) * (1.0 + 1e-12) }
