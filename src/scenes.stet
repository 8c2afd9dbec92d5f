// Everything that sight lines run between or into, filed so that beams can find it.
import parallel
import sorted/numbers
import ./geometry { Bounds, Point, Segment, max_coordinate, side }
import ./outlines { Outline }
import ./plans { Plan }
import ./sight { Corner }
import ./strips { Axis, PointTable, Strips, WallTable }

pub data Filing { strips: Strips, walls: WallTable, places: PointTable }

// The edges of the floor and of the furniture count as walls here. The furniture's come last, from
// `first_solid` on, and have its outside on their left. They can only be seen from that side, but
// for a place that `is_enclosed`.
//
// The places are the exits, in the plan's order, and then the corners.
pub type Scene {
  pub readonly walls: List<Segment>,
  pub readonly first_solid: Size,
  pub readonly places: List<Corner>,
  pub readonly exit_count: Size,
  pub readonly is_enclosed: List<Bool>,
  filings: List<Filing>,
}
  claim @filings.size == Axis.all.size
  claim every filing in @filings { filing.walls.holds_only(@walls) }

pub fn Scene.of(plan: Plan) -> Scene {
  exits = plan.exits.map(exit => exit.at)
  Scene(plan.floor.bounds, plan.floor.edges + plan.walls, plan.furniture, exits)
}

// No walk leaves the floor, so the walls and corners beyond its bounds are left out. Otherwise one
// stray mark could make the strips so wide that the whole floor was in one of them.
pub fn Scene.new(
  floor: Bounds,
  take walls: List<Segment>,
  furniture: [Outline],
  exits: [Point],
) -> Scene {
  bounds = Bounds.around([floor.low, floor.high] + exits)
  walls.retain(wall => not bounds.excludes(wall))
  first_solid = walls.size
  walls.reserve_exact(furniture.sum(piece => piece.edges.size))
  for piece in furniture {
    for edge in piece.edges {
      if bounds.excludes(edge) { continue }
      walls.push(if piece.is_clockwise { edge } else { edge.reversed() })
    }
  }

  layouts = Axis.all.map(axis => Strips(axis, bounds, walls.size))

  var (ends, tables) = parallel.both_complete(
    () => ends_in_z_order(walls, first_solid, bounds),
    () => parallel.map(layouts, layout => WallTable(layout, walls)),
  )

  var places = exits.map(exit => Corner.in_the_open(exit))
  places.reserve_exact(ends.size)
  batches = ends.chunks(1024).list()
  for corners in parallel.map(batches, batch => corners_at(batch, layouts[0], tables[0])) {
    places.extend(corners)
  }

  points = places.map(place => place.at)
  var filings = List<Filing>()
  for axis, filed in take parallel.map(layouts, layout => PointTable(layout, points)) {
    filings.push(Filing { strips: layouts[axis], walls: tables.remove(0), places: filed })
  }

  var is_enclosed = List.filled(places.size, false)
  pieces = furniture.chunks(1024).list()
  for enclosed in parallel.map(pieces, batch => enclosed_places(batch, filings[0], exits.size)) {
    for number in enclosed { is_enclosed[number] = true }
  }

  Scene { walls, first_solid, places, exit_count: exits.size, is_enclosed, filings }
}

pub inline fn Scene.filing(self, axis: Axis) -> read Filing { @filings[Int(axis)] }

// A distance within which there are usually a few walls.
pub fn Scene.strip_width(self) -> Int { @filing(:x).strips.width() }

// Visits each place that's exactly at a position, which may be outside the plan.
pub inline fn Scene.each_place_at(self, x: Int, y: Int, visit: fn(u32)) {
  Filing { strips, places, .. } = @filing(:x)
  cell = strips.cell(strips.nearest(x), y)
  (first, end) = places.rows(cell, cell)
  for row in first..end {
    if (places.x[row] == x) & (places.y[row] == y) { visit(places.number[row]) }
  }
}

// No other place is nearer to this one than the result, which is at most `enough`.
pub inline fn Scene.clearance(self, place: Size, enough: Int) -> Int {
  Filing { strips, places, .. } = @filing(:x)
  at = @places[place].at
  reach = min(enough, strips.cell_length())
  var clearance = reach
  for strip in strips.nearest(at.x - reach)..=strips.nearest(at.x + reach) {
    (first, end) = places.rows(strips.cell(strip, at.y - reach), strips.cell(strip, at.y + reach))
    for row in first..end {
      apart = max(Int(places.x[row] - at.x).abs(), Int(places.y[row] - at.y).abs())
      clearance = min(clearance, if places.number[row] == place { reach } else { apart })
    }
  }

  clearance
}

// The z order of each place in bounds where a wall ends, once each. So corners that are close on
// the plan are close in the list. An edge of furniture ends where another starts.
fn ends_in_z_order(walls: [Segment], first_solid: Size, bounds: Bounds) -> List<Int> {
  var ends = List<Int>()
  ends.reserve_exact(walls.size + first_solid)
  for wall in walls {
    if bounds.has(wall.from) { ends.push(z_order(wall.from)) }
  }

  for wall in walls[..first_solid] {
    if bounds.has(wall.to) { ends.push(z_order(wall.to)) }
  }

  numbers.sort_ints(edit ends)
  ends.dedup()
  ends
}

// A point's position on a curve that fills each square of the plan before it goes on to the next.
fn z_order(point: Point) -> Int {
  spread_bits(point.x + max_coordinate) | (spread_bits(point.y + max_coordinate) << 1)
}

fn from_z_order(position: Int) -> Point {
  Point(gather_bits(position) - max_coordinate, gather_bits(position >> 1) - max_coordinate)
}

// Moves each even bit to half its position.
fn gather_bits(number: Int) -> Int {
  var bits = number & 0x1555_5555_5555_5555
  bits = (bits | (bits >> 1)) & 0x3333_3333_3333_3333
  bits = (bits | (bits >> 2)) & 0x0f0f_0f0f_0f0f_0f0f
  bits = (bits | (bits >> 4)) & 0x00ff_00ff_00ff_00ff
  bits = (bits | (bits >> 8)) & 0x0000_ffff_0000_ffff
  (bits | (bits >> 16)) & 0x7fff_ffff
}

// Moves each of 31 bits to twice its position.
fn spread_bits(number: Int) -> Int {
  var bits = number & 0x7fff_ffff
  bits = (bits | (bits << 16)) & 0x0000_ffff_0000_ffff
  bits = (bits | (bits << 8)) & 0x00ff_00ff_00ff_00ff
  bits = (bits | (bits << 4)) & 0x0f0f_0f0f_0f0f_0f0f
  bits = (bits | (bits << 2)) & 0x3333_3333_3333_3333
  (bits | (bits << 1)) & 0x1555_5555_5555_5555
}

fn corners_at(ends: [Int], strips: Strips, walls: WallTable) -> List<Corner> {
  var corners = List<Corner>(), nearby = List<Segment>()
  for position in ends {
    at = from_z_order(position)
    cell = strips.cell_holding(at)
    (first, end) = walls.rows(cell, cell)
    nearby.clear()
    for row in first..end {
      wall = walls.wall(row)
      if side(wall.from, wall.to, at) == 0 { nearby.push(wall) }
    }

    if Corner.among(nearby, at) is some(corner) { corners.push(corner) }
  }

  corners
}

// The places that may be able to see the inside of a piece of furniture.
fn enclosed_places(furniture: [Outline], filing: Filing, exit_count: Size) -> List<u32> {
  Filing { strips, places, .. } = filing
  var enclosed = List<u32>()
  for piece in furniture {
    Bounds { low, high } = piece.bounds
    for strip in strips.nearest(low.x)..=strips.nearest(high.x) {
      (first, end) = places.rows(strips.cell(strip, low.y), strips.cell(strip, high.y))
      for row in first..end {
        (at, number) = (places.point(row), places.number[row])
        if not piece.bounds.has(at) { continue }

        // A corner's wedge shuts out what's inside the piece that juts out there.
        if number >= exit_count and piece.juts_out_at(at) { continue }
        if piece.covers(at) { enclosed.push(number) }
      }
    }
  }

  enclosed
}
