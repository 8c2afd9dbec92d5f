// Finds where on the floor each corner's walks may be of use, as sectors that are wholly in its
// sight. A point's minimum over the corners that it can see is then its minimum over the sectors
// that it's in.
//
// A direction is only left out if another walk is sure to be strictly shorter all along it. Each
// leg of a walk is rounded up by as much as a tick, so "sure" allows a tick for every leg that the
// other walk could have.
import parallel
import ./beams { Arc, Beam, Heading, Tracer }
import ./geometry { Coordinate, Difference, Offset, Point, max_coordinate, turn }
import ./grids { Grid }
import ./lengths { ticks_per_unit }
import ./routes { Routes }
import ./scenes { Scene }
import ./sight { Corner }
import ./sight_lines { SightLines }
import ./strips { whole }
import ./walks { Walk }

// The offsets from a place that are on a line or to its left.
pub data HalfPlane { along: Offset, level: Int }

// It's positive inside, zero on the line and negative outside.
pub inline fn HalfPlane.depth(self, offset: Offset) -> Int { turn(@along, offset) - @level }

// A range of y, with both of its ends.
pub data Heights { low: Coordinate, high: Coordinate }

pub inline fn Heights.meets(self, low: Int, high: Int) -> Bool { (@low <= high) & (low <= @high) }

// A triangle, edges and all, with one corner at a place. `lead` is twice the place's position, plus
// one if it's for the place's backup walk. Where walls cross, the batch's `cuts` trim it further.
pub data Sector {
  lead: u32,
  arc: Arc,
  stop: HalfPlane,
  first_cut: u32,
  end_cut: u32,
  heights: Heights,
}

pub inline fn Sector.place(self) -> Size { @lead / 2 }

// The offset at which a direction leaves a half-plane, to well within a unit.
inline fn HalfPlane.reach(self, direction: Offset) -> (F64, F64) {
  scale = F64(@level) / F64(turn(@along, direction))
  (F64(direction.x) * scale, F64(direction.y) * scale)
}

// A range of x that has all of the sector between two heights. `eye` is where its place is.
pub inline fn Sector.span(self, eye: Point, low: Int, high: Int) -> (F64, F64) {
  (bottom, top) = (F64(low - eye.y) - 0.5, F64(high - eye.y) + 0.5)
  (right, left) = (@stop.reach(@arc.right), @stop.reach(@arc.left))
  var least = F64.infinity(), most = -F64.infinity()
  for (from, to) in [((0.0, 0.0), right), (right, left), (left, (0.0, 0.0))] {
    (start, end) = (max(min(from.1, to.1), bottom), min(max(from.1, to.1), top))
    if start > end { continue }

    slope = (to.0 - from.0) / (to.1 - from.1)
    (first, last) = if from.1 == to.1 {
      (from.0, to.0)
    } else {
      (from.0 + (start - from.1) * slope, from.0 + (end - from.1) * slope)
    }

    (least, most) = (min(least, min(first, last)), max(most, max(first, last)))
  }

  (F64(eye.x) + least - 0.5, F64(eye.x) + most + 0.5)
}

// The sectors of some places that are next to each other in the list, in order.
pub data Batch {
  sectors: List<Sector> = [],
  cuts: List<HalfPlane> = [],
  heights: Heights = Heights { low: max_coordinate, high: -max_coordinate },
}

// A point is in a sector if it's in all of these.
pub inline fn Batch.each_half_plane(self, sector: Sector, visit: fn(HalfPlane)) {
  visit(HalfPlane { along: sector.arc.right, level: 0 })
  visit(HalfPlane { along: sector.arc.left.reversed(), level: 0 })
  visit(sector.stop)
  for cut in @cuts[sector.first_cut..sector.end_cut] { visit(cut) }
}

const places_per_batch = 128

pub fn find(scene: Scene, lines: SightLines, routes: Routes, grid: Grid) -> List<Batch> {
  parallel.filled_by(scene.places.size.ceil_div(places_per_batch), number => {
    Batch.new(scene, lines, routes, grid, number * places_per_batch)
  })
}

simd fn Batch.new(
  scene: Scene,
  lines: SightLines,
  routes: Routes,
  grid: Grid,
  first: Size,
) -> Batch {
  var batch = Batch {}, tracer = Tracer(), arcs = List<Arc>()
  for place in first..min(first + places_per_batch, scene.places.size) {
    corner = scene.places[place]
    slack = slack_at(place, scene, lines, grid)
    for rank in 0..2 {
      walk = routes.choices[place].ranked(rank) else break
      arcs.clear()
      add_useful_arcs(edit arcs, corner, scene.places[walk.via].at, slack)
      for useful in arcs {
        useful.each_part((heading, arc) => {
          tracer.trace(
            scene,
            place,
            heading,
            arc,
            wants_ends: true,
            crosses: (_, _) => {},
            is_spent: (clear, ahead) => is_beaten(
              scene, routes, corner.at, walk, heading, clear, ahead,
            ),
            ends: (so_far, beam, ahead) => batch.add(
              u32(2 * place + rank),
              corner.at,
              so_far,
              beam,
              heading,
              ahead,
            ),
          )
        })
      }
    }
  }

  batch.sectors.shrink_to_fit()
  batch
}

inline fn Batch.add(
  edit self,
  lead: u32,
  eye: Point,
  tracer: Tracer,
  beam: Beam,
  heading: Heading,
  ahead: Int,
) {
  first_cut = u32(@cuts.size)
  tracer.each_stop(beam, face => {
    along = face.wall.from.offset_to(face.wall.to)
    @cuts.push(HalfPlane { along, level: turn(along, face.right) })
  })

  stop = if @cuts.size > first_cut {
    @cuts.remove(@cuts.size - 1)
  } else {
    HalfPlane { along: heading.leftward, level: -ahead }
  }

  (right, left) = (stop.reach(beam.arc.right).1, stop.reach(beam.arc.left).1)
  heights = Heights {
    low: Coordinate(max(eye.y + whole(min(min(right, left), 0.0)) - 1, -max_coordinate)),
    high: Coordinate(min(eye.y + whole(max(max(right, left), 0.0)) + 1, max_coordinate)),
  }

  @heights = Heights { low: min(@heights.low, heights.low), high: max(@heights.high, heights.high) }
  @sectors.push(Sector { lead, arc: beam.arc, stop, first_cut, end_cut: u32(@cuts.size), heights })
}

// A walk that turns at a corner without wrapping around it can be made shorter by cutting across.
// If it turns by the angle t, and can be cut from `a` before the corner to `b` after it, that saves
// at least (1 - cos t) / (1/a + 1/b). This returns the 1 - cos t at which the saving is sure to be
// more than is lost by rounding. The shorter walk only gains turns at places that the corner sees.
inline fn slack_at(place: Size, scene: Scene, lines: SightLines, grid: Grid) -> F64 {
  after = F64(scene.clearance(place, 4 * grid.columns.spacing))
  before = min(grid.clearance(scene.places[place].at), after)
  F64(lines.count(place) + 2) / F64(ticks_per_unit) * (1.0 / before + 1.0 / after)
}

// The directions from which a walk wraps around the corner on its way to `via`, or nearly does.
inline fn add_useful_arcs(edit arcs: List<Arc>, corner: Corner, via: Point, slack: F64) {
  open = Arc.open_at(corner)
  onward = corner.at.offset_to(via)

  // A walk along a lone wall may be on either side of it.
  is_along_lone_wall = (turn(open.right, onward) == 0) & (turn(open.left, onward) == 0)
  if via == corner.at or is_along_lone_wall or slack >= 0.9 {
    arcs.push(open)
    return
  }

  (cos, sin) = (1.0 - slack, (slack * (2.0 - slack)).sqrt() + 1e-6)
  right = rotated(onward.reversed(), cos, -sin)
  if (turn(onward, open.left) < 0) | (turn(open.left, right) < 0) {
    arcs.push(Arc { ..open, right })
  }

  left = rotated(onward.reversed(), cos, sin)
  if (turn(left, open.right) < 0) | (turn(open.right, onward) < 0) {
    arcs.push(Arc { ..open, left })
  }
}

// It's right to within 1e-7 of a radian.
inline fn rotated(direction: Offset, cos: F64, sin: F64) -> Offset {
  (x, y) = (F64(direction.x), F64(direction.y))
  scale = F64(1 << 25) / (x.abs() + y.abs())
  Offset {
    x: Difference(whole((x * cos - y * sin) * scale)),
    y: Difference(whole((x * sin + y * cos) * scale)),
  }
}

// Whether a corner on one edge of a clear beam offers a shorter walk from all across the beam, this
// far ahead. If so, it does from everywhere beyond. The points for which it does are a convex set,
// so it's enough to try the beam's two edges.
inline fn is_beaten(
  scene: Scene,
  routes: Routes,
  eye: Point,
  walk: Walk,
  heading: Heading,
  arc: Arc,
  ahead: Int,
) -> Bool {
  for edge in [arc.right, arc.left] {
    // The walls of a corner that's exactly this far ahead may not have been met yet.
    if heading.split(edge).0 >= ahead { continue }

    var to_beat: Int? = none
    scene.each_place_at(Int(eye.x) + edge.x, Int(eye.y) + edge.y, rival => {
      if rival >= scene.exit_count { to_beat = routes.choices[rival].length_to_beat(walk.exit) }
    })

    length = to_beat else continue
    handicap = F64(max(length + scene.places.size + 2 - walk.length, 0)) / F64(ticks_per_unit)
    if head_start(edge, heading, arc.right, ahead) > handicap
        and head_start(edge, heading, arc.left, ahead) > handicap {
      return true
    }
  }

  false
}

// How much nearer the rival is than the eye, to the point that's this far ahead in a direction.
// This is never too much.
inline fn head_start(rival: Offset, heading: Heading, direction: Offset, ahead: Int) -> F64 {
  scale = F64(ahead) / F64(heading.split(direction).0)
  (x, y) = (F64(direction.x) * scale, F64(direction.y) * scale)
  (across, up) = (x - F64(rival.x), y - F64(rival.y))
  (x * x + y * y).sqrt() * (1.0 - 1e-12) - (across * across + up * up).sqrt()
}
