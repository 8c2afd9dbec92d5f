// Extends the corners' routes to every sampled point, by taking the minimum over the corners that
// it can see.
//
// Most corners are hidden from any one point, or too far round to be of use. So each band of rows
// is halved until it's in square patches, and hidden corners are dropped along the way. A patch is
// then taken in tiles of 8 by 8 points, one for each lane of a group.
import masks
import ./geometry { Bounds, Point }
import ./grids { Grid }
import ./groups { Group, Shadow, group_size }
import ./lengths { ticks_per_unit }
import ./obstacles { Obstacles }
import ./plans { Plan }
import ./routes { Lead, Routes }
import ./scenes
import ./sight { Corner }
import ./sight_lines { SightLines }
import ./walks { Choices, Walk }

const tile_side = 8
const patch_side = 32

// `is_sampled` and `choices` have an item for each point of the grid.
pub data Survey { grid: Grid, routes: Routes, is_sampled: List<Bool>, choices: List<Choices> }

pub fn Survey.new(plan: Plan) -> Survey {
  grid = Grid(plan.floor.bounds, plan.spacing)
  is_sampled = grid.standing_room(plan)
  obstacles = Obstacles(plan.barriers())
  sights =
    scenes.Scene(plan.floor.edges + plan.walls, plan.furniture, plan.exits.map(exit => exit.at))
  routes = Routes(sights, SightLines(sights))
  var choices = List.filled(grid.count(), Choices())
  if grid.count() > 0 {
    scene = Scene { grid, is_sampled, obstacles, routes }
    choices.parallel_chunks(grid.columns.count * patch_side, (first, edit band) => {
      scene.survey_band(first, edit band)
    })
  }

  Survey { grid, routes, is_sampled, choices }
}

// What every band reads.
type Scene { grid: Grid, is_sampled: [Bool], obstacles: read Obstacles, routes: read Routes }

// A band is one row of patches. `first` is the index of its first point.
fn Scene.survey_band(self, first: Int, edit band: [Choices]) {
  var shadows = @routes.places.map(place => Shadow.empty(place.at))
  var with_a_way_out = List<u32>()
  for place, choices in @routes.choices {
    if choices.shortest(none) is not none { with_a_way_out.push(u32(place)) }
  }

  bottom = first / @grid.columns.count
  whole = Area {
    left: 0,
    right: @grid.columns.count,
    bottom,
    top: bottom + band.size / @grid.columns.count,
  }

  @survey_area(whole, with_a_way_out, edit shadows, edit band)
}

// Some columns of a band. `right` and `top` are just past the last column and row.
type Area { left: Int, right: Int, bottom: Int, top: Int }

fn Scene.survey_area(
  self,
  area: Area,
  places: [u32],
  edit shadows: [Shadow],
  edit band: [Choices],
) {
  bounds = Bounds {
    low: @grid.point(@grid.index(area.left, area.bottom)),
    high: @grid.point(@grid.index(area.right - 1, area.top - 1)),
  }

  patches = (area.right - area.left).ceil_div(patch_side)
  var in_view = List<u32>()
  for place in places {
    edit shadow = shadows[place]
    if shadow.covers_all(bounds) { continue }

    // One wall seldom hides more than a patch, and a search that finds none is slow.
    if patches == 1 and shadow.move_over(bounds, @obstacles) { continue }
    in_view.push(place)
  }

  if patches > 1 {
    middle = area.left + patches / 2 * patch_side
    @survey_area(Area { ..area, right: middle }, in_view, edit shadows, edit band)
    @survey_area(Area { ..area, left: middle }, in_view, edit shadows, edit band)
    return
  }

  leads = @leads_from(in_view, bounds.middle())
  first = @grid.index(0, area.bottom)
  var tiles = @tiles_of(area)
  for edit tile in tiles {
    tile.try_leads(leads, @routes.places, @obstacles, edit shadows)
    for lane, index in tile.indexes { band[index - first] = tile.choices[lane] }
  }
}

fn Scene.tiles_of(self, patch: Area) -> List<Tile> {
  Area { left, right, bottom, top } = patch
  var tiles = List<Tile>()
  for tile_bottom in bottom..top by tile_side {
    for tile_left in left..right by tile_side {
      var indexes = List<Int>()
      for row in tile_bottom..min(tile_bottom + tile_side, top) {
        for column in tile_left..min(tile_left + tile_side, right) {
          index = @grid.index(column, row)
          if @is_sampled[index] { indexes.push(index) }
        }
      }

      if not indexes.is_empty() { tiles.push(Tile(indexes, @grid)) }
    }
  }

  tiles
}

// The walks from these places, with the most promising for `middle` first, so that the first few
// leave little for the rest to gain.
fn Scene.leads_from(self, places: [u32], middle: Point) -> List<Lead> {
  var leads = List<Lead>()
  for place in places {
    choices = @routes.choices[place]
    best = choices.shortest(none) else panic("each place has a way out")
    leads.push(Lead { place, walk: best })
    if choices.shortest(best.exit) is some(walk) { leads.push(Lead { place, walk }) }
  }

  leads.sort_by_int(
    lead => lead.walk.length + lengths.between(@routes.places[lead.place].at, middle)
  )
  leads
}

// Up to 64 sampled points, with their indexes in the grid. The last three fields repeat what their
// choices say, in rows for `could_gain`.
type Tile {
  indexes: List<Int>,
  group: Group,
  choices: [Choices; group_size] = [Choices(); group_size],
  best_exit: [u32; group_size] = [0; group_size],
  best_length: [F64; group_size] = [F64.infinity(); group_size],
  backup_length: [F64; group_size] = [F64.infinity(); group_size],
}

fn Tile.new(take indexes: List<Int>, grid: Grid) -> Tile {
  Tile { group: Group(indexes.map(index => Corner.in_the_open(grid.point(index)))), indexes }
}

simd fn Tile.try_leads(
  edit self,
  leads: [Lead],
  places: [Corner],
  obstacles: Obstacles,
  edit shadows: [Shadow],
) {
  for lead in leads {
    edit shadow = shadows[lead.place]
    if shadow.covers_all(@group.bounds) { continue }

    place = places[lead.place]
    wanted = @could_gain(place.at, lead.walk) & @group.everyone()
    if wanted == 0 { continue }

    visible = @group.visible(wanted, place, obstacles, edit shadow)
    groups.each_lane(visible, lane => {
      length = lengths.between(@group.members[lane].at, place.at) + lead.walk.length
      @offer(lane, Walk { length, exit: lead.walk.exit, via: lead.place })
    })
  }
}

// The lanes for which going to `at` and taking this walk might be of use, if nothing is in the way.
inline fn Tile.could_gain(self, at: Point, walk: Walk) -> u64 {
  onward = F64(walk.length) / F64(ticks_per_unit)
  masks.bitmask_x64(lane => {
    to_beat = if @best_exit[lane] == walk.exit { @best_length[lane] } else { @backup_length[lane] }
    spare = to_beat - onward
    across = F64(@group.x[lane] - at.x)
    up = F64(@group.y[lane] - at.y)
    (spare > 0.0) & (across * across + up * up < spare * spare)
  })
}

fn Tile.offer(edit self, lane: Int, walk: Walk) {
  edit choices = @choices[lane]
  if not choices.offer(walk) { return }

  best = choices.shortest(none) else panic("a walk was just kept")
  @best_exit[lane] = best.exit
  @best_length[lane] = generous_units(best)
  if choices.shortest(best.exit) is some(backup) { @backup_length[lane] = generous_units(backup) }
}

// The margin is far more than a float's rounding, so `could_gain` never misses a shorter walk.
fn generous_units(walk: Walk) -> F64 { F64(walk.length) / F64(ticks_per_unit) * (1.0 + 1e-12) }
