// Finds where on the floor each corner's walks may be of use, as sectors that are wholly in its
// sight. A point's minimum over the corners that it can see is then its minimum over the sectors
// that it's in.
//
// A direction is only left out if another walk is sure to be strictly shorter all along it. Each
// leg of a walk is rounded up by as much as a tick, so "sure" allows a tick for every leg that the
// other walk could have.
import parallel
import ./beams { Arc, Beam, Heading, Tracer, slope }
import ./geometry { Coordinate, Difference, Offset, Point, Segment, max_coordinate, turn }
import ./grids { Grid }
import ./lengths { ticks_per_unit }
import ./routes { Routes }
import ./scenes { Scene }
import ./sight { Corner }
import ./strips { whole }
import ./walks { Walk }

// The offsets from a place that are on a line or to its left.
pub data HalfPlane { along: Offset, level: Int }

// It's positive inside, zero on the line and negative outside.
pub inline fn HalfPlane.depth(self, offset: Offset) -> Int { turn(@along, offset) - @level }

// What's behind a wall is outside.
inline fn HalfPlane.before(wall: Segment, eye: Point) -> HalfPlane {
  along = wall.from.offset_to(wall.to)
  level = turn(along, eye.offset_to(wall.from))
  HalfPlane { along: if level < 0 { along } else { along.reversed() }, level: -level.abs() }
}

// The y of the offset at which a direction leaves a half-plane, to within a unit.
inline fn HalfPlane.rise(self, direction: Offset) -> Int {
  whole(F64(direction.y) * F64(@level) / F64(turn(@along, direction)))
}

// A range of y, with both of its ends.
pub data Heights { low: Coordinate = max_coordinate, high: Coordinate = -max_coordinate }

pub inline fn Heights.meets(self, other: Heights) -> Bool {
  (@low <= other.high) & (other.low <= @high)
}

inline fn Heights.with_those_of(self, other: Heights) -> Heights {
  Heights { low: min(@low, other.low), high: max(@high, other.high) }
}

// A triangle, edges and all, with one corner at a place. `stop` is the number of the wall along its
// far edge. If it's negative, that edge is in the batch's `cuts`, at `-1 - stop`.
pub data Sector { arc: Arc, stop: i32, heights: Heights }

// A sector that ends in the open has one of these. Where walls cross it has several, one after
// another, and isn't quite a triangle.
type Cut { half: HalfPlane, is_last: Bool }

// The sectors of a place's best walk if `rank` is 0, and otherwise of its backup.
pub data Fan { place: u32, rank: u8, first: u32, end: u32, heights: Heights = Heights {} }

// The fans of some places that are next to each other in the list, in order.
pub type Batch {
  pub readonly fans: List<Fan> = [],
  pub readonly sectors: List<Sector> = [],
  pub readonly heights: Heights = Heights {},
  cuts: List<Cut> = [],
}

// A point is in a sector if it's in all of these. `eye` is where the sector's place is.
pub inline fn Batch.each_half_plane(
  self,
  sector: Sector,
  eye: Point,
  walls: [Segment],
  visit: fn(HalfPlane),
) {
  visit(HalfPlane { along: sector.arc.right, level: 0 })
  visit(HalfPlane { along: sector.arc.left.reversed(), level: 0 })
  if sector.stop >= 0 {
    visit(HalfPlane.before(walls[sector.stop], eye))
    return
  }

  for cut in @cuts[-1 - sector.stop..] {
    visit(cut.half)
    if cut.is_last { break }
  }
}

const places_per_batch = 128

pub fn find(scene: Scene, routes: Routes, grid: Grid) -> List<Batch> {
  parallel.filled_by(scene.places.size.ceil_div(places_per_batch), number => {
    Batch.new(scene, routes, grid, number * places_per_batch)
  })
}

simd fn Batch.new(scene: Scene, routes: Routes, grid: Grid, first: Size) -> Batch {
  var batch = Batch {}, tracer = Tracer(), arcs = List<Arc>()
  for place in first..min(first + places_per_batch, scene.places.size) {
    corner = scene.places[place]
    slack = slack_at(place, scene, routes, grid)
    for rank in 0..2 {
      walk = routes.choices[place].ranked(rank) else break
      first_sector = u32(batch.sectors.size)
      var fan = Fan { place: u32(place), rank: u8(rank), first: first_sector, end: first_sector }
      arcs.clear()
      add_useful_arcs(edit arcs, corner, scene.places[walk.via].at, slack)
      for useful in arcs {
        useful.each_part((heading, arc) => {
          tracer.trace(
            scene,
            place,
            heading,
            arc,
            wants_ends: true,
            crosses: (_, _) => {},
            is_spent: (clear, ahead) => is_beaten(
              scene, routes, corner.at, walk, heading, clear, ahead,
            ),
            ends: (so_far, beam, ahead) => batch.add(
              edit fan,
              corner.at,
              so_far,
              beam,
              heading,
              ahead,
            ),
          )
        })
      }

      if fan.end > fan.first { batch.fans.push(fan) }
      batch.heights = batch.heights.with_those_of(fan.heights)
    }
  }

  batch.fans.shrink_to_fit()
  batch.sectors.shrink_to_fit()
  batch.cuts.shrink_to_fit()
  batch
}

inline fn Batch.add(
  edit self,
  edit fan: Fan,
  eye: Point,
  tracer: Tracer,
  beam: Beam,
  heading: Heading,
  ahead: Int,
) {
  var half = HalfPlane { along: heading.leftward, level: -ahead }, stop: i32 = 0, stop_count = 0
  first_cut = @cuts.size
  tracer.each_stop(beam, face => {
    if stop_count > 0 { @cuts.push(Cut { half, is_last: false }) }
    (half, stop) = (HalfPlane.before(face.wall, eye), i32(face.number))
    stop_count += 1
  })

  if stop_count != 1 {
    stop = i32(-1 - first_cut)
    @cuts.push(Cut { half, is_last: true })
  }

  (right, left) = (half.rise(beam.arc.right), half.rise(beam.arc.left))
  var sector = Sector {
    arc: beam.arc,
    stop,
    heights: Heights {
      low: Coordinate(max(eye.y + min(min(right, left), 0) - 1, -max_coordinate)),
      high: Coordinate(min(eye.y + max(max(right, left), 0) + 1, max_coordinate)),
    },
  }

  fan.heights = fan.heights.with_those_of(sector.heights)

  // A beam is often split by something that turns out to be hidden, or that's only seen edge on.
  for edit recent in @sectors[max(fan.first, Int(fan.end) - 4)..] {
    if recent.stop != stop { continue }
    if recent.arc.left == sector.arc.right {
      recent.arc.left = sector.arc.left
    } else if recent.arc.right == sector.arc.left {
      recent.arc.right = sector.arc.right
    } else {
      continue
    }

    recent.heights = recent.heights.with_those_of(sector.heights)
    return
  }

  @sectors.push(sector)
  fan.end += 1
}

// A walk that turns at a corner without wrapping around it can be made shorter by cutting across.
// If it turns by the angle t, and can be cut from `a` before the corner to `b` after it, that saves
// at least (1 - cos t) / (1/a + 1/b). This returns the 1 - cos t at which the saving is sure to be
// more than is lost by rounding. The shorter walk only gains turns at places that the corner sees.
inline fn slack_at(place: Size, scene: Scene, routes: Routes, grid: Grid) -> F64 {
  after = F64(scene.clearance(place, 4 * grid.columns.spacing))
  before = min(grid.clearance(scene.places[place].at), after)
  F64(Int(routes.sight_counts[place]) + 2) / F64(ticks_per_unit) * (1.0 / before + 1.0 / after)
}

// The directions from which a walk wraps around the corner on its way to `via`, or nearly does.
inline fn add_useful_arcs(edit arcs: List<Arc>, corner: Corner, via: Point, slack: F64) {
  open = Arc.open_at(corner)
  onward = corner.at.offset_to(via)

  // A walk along a lone wall may be on either side of it.
  is_along_lone_wall = (turn(open.right, onward) == 0) & (turn(open.left, onward) == 0)
  if via == corner.at or is_along_lone_wall or slack >= 0.9 {
    arcs.push(open)
    return
  }

  (cos, sin) = (1.0 - slack, (slack * (2.0 - slack)).sqrt() + 1e-6)
  right = rotated(onward.reversed(), cos, -sin)
  if (turn(onward, open.left) < 0) | (turn(open.left, right) < 0) {
    arcs.push(Arc { ..open, right })
  }

  left = rotated(onward.reversed(), cos, sin)
  if (turn(left, open.right) < 0) | (turn(open.right, onward) < 0) {
    arcs.push(Arc { ..open, left })
  }
}

// It's right to within 1e-7 of a radian.
inline fn rotated(direction: Offset, cos: F64, sin: F64) -> Offset {
  (x, y) = (F64(direction.x), F64(direction.y))
  scale = F64(1 << 25) / (x.abs() + y.abs())
  Offset {
    x: Difference(whole((x * cos - y * sin) * scale)),
    y: Difference(whole((x * sin + y * cos) * scale)),
  }
}

// Whether a corner on one edge of a clear beam offers a shorter walk from all across the beam, this
// far ahead. If so, it does from everywhere beyond. Its head start only grows away from the eye and
// toward its own edge, so it's enough to try one point on the other edge.
inline fn is_beaten(
  scene: Scene,
  routes: Routes,
  eye: Point,
  walk: Walk,
  heading: Heading,
  arc: Arc,
  ahead: Int,
) -> Bool {
  (right, left) = (slope(heading, arc.right), slope(heading, arc.left))
  least_slope = if right * left > 0.0 { min(right.abs(), left.abs()) } else { 0.0 }
  radius = F64(ahead) * (1.0 + least_slope * least_slope).sqrt() * (1.0 - 1e-12)
  for (edge, other_slope) in [(arc.right, left), (arc.left, right)] {
    // The walls of a corner that's exactly this far ahead may not have been met yet.
    (rival_ahead, rival_along) = heading.split(edge)
    if rival_ahead >= ahead { continue }

    var to_beat: Int? = none
    scene.each_place_at(Int(eye.x) + edge.x, Int(eye.y) + edge.y, rival => {
      if rival >= scene.exit_count { to_beat = routes.choices[rival].length_to_beat(walk.exit) }
    })

    length = to_beat else continue
    forward = radius / (1.0 + other_slope * other_slope).sqrt()
    (across, along) = (forward - F64(rival_ahead), forward * other_slope - F64(rival_along))
    head_start = radius - (across * across + along * along).sqrt()

    // One of these ticks is for the floats' rounding.
    if head_start * F64(ticks_per_unit) > F64(length + scene.places.size + 2 - walk.length) {
      return true
    }
  }

  false
}
