// Follows a beam of sight outward from one place, a strip at a time. The walls in its way are found
// eight at a time, and split it at their ends. So the work grows with what can be seen, and not
// with the size of the plan.
//
// Whether a wall is in the way is always decided in exact integers. Floats only choose which rows
// to look at, with a margin.
part beam_proofs

import masks
import ./geometry { Offset, Point, Segment, has_sign_of_mix, is_in_wedge, max_offset, side, turn }
import ./scenes { Scene }
import ./sight { Corner, Ray, blocked_sides }
import ./strips { Axis, Strips, WallTable, lanes, whole }

// A quarter of the compass, counterclockwise from `start`. No two points are exactly in line with
// a start, so a sight line is always strictly within one heading.
pub table Heading | axis: Axis | sign: Int | leftward: Offset       | start: Offset {
  east            | :x         | 1         | Offset { x: 0, y: 1 }  | Offset { x: max_offset, y: 1 - max_offset }
  north           | :y         | 1         | Offset { x: -1, y: 0 } | Offset { x: max_offset - 1, y: max_offset }
  west            | :x         | -1        | Offset { x: 0, y: -1 } | Offset { x: -max_offset, y: max_offset - 1 }
  south           | :y         | -1        | Offset { x: 1, y: 0 }  | Offset { x: 1 - max_offset, y: -max_offset }
}

pub inline fn Heading.next(self) -> Heading { Heading.all[(Int(self) + 1) % 4] }

// The heading that a direction is in. It's east for the offset that goes nowhere.
pub inline fn Heading.of(direction: Offset) -> Heading {
  is_south_or_west = turn(Heading.east.start, direction) < 0
  is_north_or_west = turn(Heading.north.start, direction) >= 0
  Heading.all[Int(is_north_or_west != is_south_or_west) + 2 * Int(is_south_or_west)]
}

// An offset as (how far ahead, how far along the strips).
pub inline fn Heading.split(self, offset: Offset) -> (Int, Int) {
  (across, along) = @axis.split(offset.x, offset.y)
  (across * @sign, along)
}

// The directions counterclockwise from `right` to `left`. It's a full turn if they're the same.
pub data Arc { right: Offset, left: Offset }

// The directions in which a place can be left.
pub fn Arc.open_at(place: Corner) -> Arc {
  if place.first == place.at {
    return Arc { right: Heading.east.start, left: Heading.east.start }
  }

  Arc { right: place.at.offset_to(place.last), left: place.at.offset_to(place.first) }
}

// Visits the arc's part in each heading that it passes through.
pub inline fn Arc.each_part(self, visit: fn(Heading, Arc)) {
  var heading = Heading.of(@right), right = @right
  loop {
    end = heading.next().start
    is_last = (turn(right, @left) > 0) & (turn(@left, end) >= 0)
    visit(heading, Arc { right, left: if is_last { @left } else { end } })
    if is_last { return }
    (heading, right) = (heading.next(), end)
  }
}

// A wall as it's seen from the eye, going from its right end to its left one.
pub data Face { wall: Segment, number: u32, right: Offset, left: Offset }

inline fn Face.of(wall: Segment, number: u32, eye: Point) -> Face {
  Face { wall, number, right: eye.offset_to(wall.from), left: eye.offset_to(wall.to) }
}

// Its offsets are from this eye, and it isn't seen from behind or edge on.
pub spec fn Face.faces(self, eye: Point) -> Bool {
  @right == eye.offset_to(@wall.from)
    and @left == eye.offset_to(@wall.to)
    and turn(@right, @left) > 0
}

// Whether the face covers any direction that's strictly within the arc.
inline fn Face.meets(self, arc: Arc) -> Bool {
  is_in_wedge(arc.right, @right, @left) | is_in_wedge(@right, arc.right, arc.left)
}

// Whether this face is nowhere farther than the other, in the directions that both cover.
inline fn Face.hides(self, other: Face) -> Bool {
  (near, far) = (@wall, other.wall)
  ((side(near.from, near.to, far.from) <= 0) & (side(near.from, near.to, far.to) <= 0))
    | ((side(far.from, far.to, near.from) >= 0) & (side(far.from, far.to, near.to) >= 0))
}

// Whether a direction that the face covers meets it before it's this far ahead.
inline fn Face.is_nearer(self, heading: Heading, direction: Offset, ahead: Int) -> Bool {
  along = turn(direction, @wall.from.offset_to(@wall.to))
  i128(turn(@right, @left)) * heading.split(direction).0 < i128(along) * ahead
}

// A face that runs right across a beam. A beam has more than one only where walls cross, and
// `next` is then the position of another.
type Stop { face: Face, next: Size? }

// Nothing is in a beam's way before `strip`, but for its stops.
pub type Beam { pub readonly arc: Arc, strip: Int, stop: Size? }

// A beam on its way across one strip, and the cells that it may touch there.
pub data Crossing { eye: Point, beam: Beam, heading: Heading, first_cell: Int, last_cell: Int }

// Its lists are reused from one beam to the next.
pub type Tracer {
  waiting: List<Beam> = [],
  parts: List<(Beam, Size)> = [],
  faces: List<Face> = [],
  stops: List<Stop> = [],
  crossings: ProofOnly<List<Crossing>> = proof_only([]),
}

pub fn Tracer.new() -> Tracer { Tracer {} }

// Every face that it has met, and every stop, faces the eye.
pub spec fn Tracer.all_face(self, eye: Point) -> Bool {
  (every face in @faces { face.faces(eye) }) and stops_face(@stops, eye)
}

spec fn stops_face(stops: [Stop], eye: Point) -> Bool {
  every stop in stops { stop.face.faces(eye) }
}

// The faces that run right across a beam.
pub inline fn Tracer.each_stop(self, beam: Beam, visit: fn(Face)) {
  var next = beam.stop
  while next is some(at) {
    visit(@stops[at].face)
    next = @stops[at].next
  }
}

// The faces that the beam meets in the strip that it's crossing.
pub inline fn Tracer.faces_met(self) -> [Face] { @faces }

// Follows every direction of an arc that's within one heading.
// If `wants_ends` is false, `crosses` is called as a beam crosses each strip. If it's true:
// - `is_spent` says whether to give up on an arc that has no wall in it for so far ahead.
// - `ends` is called with each beam that's followed no further, and how far ahead it was followed.
//   These beams make up the whole arc.
pub inline fn Tracer.trace(
  edit self,
  scene: Scene,
  place: Size,
  heading: Heading,
  arc: Arc,
  wants_ends: Bool,
  crosses: fn(Tracer, Crossing),
  is_spent: fn(Arc, Int) -> Bool,
  ends: fn(Tracer, Beam, Int),
) {
  require place < scene.places.size

  // A point that no beam gets to is out of sight: by the plain rule, one of the scene's walls
  // blocks each side of its line that's in the arc.
  claim every point: Point {
    every is_left: Bool {
      view = View.of(scene, place, heading)
      ray = Ray { line: view.eye.offset_to(point), is_left }
      if not wants_ends
          and arc.has(ray)
          and view.spans(ray)
          and not view.is_reached(@crossings, ray) {
        any wall in scene.walls {
          blocked_sides(wall, Segment { from: view.eye, to: point }).has(is_left)
        }
      }
    }
  }

  spec view = View.of(scene, place, heading)
  filing = scene.filing(heading.axis)
  eye = scene.places[place].at
  (eye_across, eye_along) = heading.axis.split(eye.x, eye.y)
  first_solid = if scene.is_enclosed[place] { u32.max_value() } else { u32(scene.first_solid) }
  (step, far_edge) = (heading.sign, Int(heading.sign > 0))
  last_strip = far_edge * (filing.strips.count - 1)
  @stops.clear()
  @crossings = proof_only([])
  @waiting.push(Beam { arc, strip: filing.strips.holding(eye_across), stop: none })
  while @waiting.pop() is some(waiting) {
    invariant view.has_stops(@stops)
    invariant every ray: Ray {
      if not wants_ends and arc.has(ray) and view.spans(ray) { @accounts_for(view, ray) }
    }

    var beam = waiting
    (right, left) = (slope(heading, beam.arc.right), slope(heading, beam.arc.left))
    (low, high) = if right < left { (right, left) } else { (left, right) }
    var behind = max((filing.strips.edge(beam.strip + 1 - far_edge) - eye_across) * step, 0)
    loop {
      invariant view.has_stops(@stops)
      invariant every ray: Ray {
        if not wants_ends and arc.has(ray) and view.spans(ray) {
          @accounts_for(view, ray) or view.is_bound_for(beam, @stops, ray)
        }
      }

      ahead = (filing.strips.edge(beam.strip + far_edge) - eye_across) * step
      lowest = low * F64(if low < 0.0 { ahead } else { behind })
      highest = high * F64(if high > 0.0 { ahead } else { behind })
      first_cell = filing.strips.cell(beam.strip, eye_along + whole(lowest) - 2)
      last_cell = filing.strips.cell(beam.strip, eye_along + whole(highest) + 2)
      rows = filing.walls.rows(first_cell, last_cell)
      @find_faces(filing.walls, rows, eye, beam.arc, first_solid, wants_edge_on: wants_ends)
      prove view.has_faces(@faces)
      if not wants_ends {
        crossing = Crossing { eye, beam, heading, first_cell, last_cell }
        crosses(self, crossing)
        @crossings = proof_only(@crossings + [crossing])
      }

      prove every ray: Ray {
        if view.spans(ray) and (view.strip_of(ray) - beam.strip) * step > 0 {
          reaches(ray, heading, ahead) and beam.strip != last_strip
        }
      } by {
        cases heading
      }

      is_last = beam.strip == last_strip
      beam.strip += step
      if @faces.is_empty() & (beam.stop is none) {
        if is_last or (wants_ends and is_spent(beam.arc, ahead)) {
          ends(self, beam, ahead)
          break
        }

        behind = ahead
        continue
      }

      @parts.push((beam, 0))
      while @parts.pop() is some((part, first_face)) {
        invariant view.has_stops(@stops), view.has_faces(@faces)
        invariant every ray: Ray {
          if not wants_ends and arc.has(ray) and view.spans(ray) {
            @accounts_for(view, ray) or any waiting_part in @parts {
              waiting_part.0.strip == beam.strip and view.is_bound_for(waiting_part.0, @stops, ray)
            }
          }
        }

        rest = @split(part, first_face, heading, if wants_ends { 0 } else { ahead }) else continue
        is_over = is_last
          or if rest.stop is none {
            wants_ends and is_spent(rest.arc, ahead)
          } else {
            @is_stopped(rest, heading, ahead)
          }

        if is_over { ends(self, rest, ahead) } else { @waiting.push(rest) }
      }

      break
    }
  }

  prove every point: Point {
    every is_left: Bool {
      if view.is_hidden(Ray { line: eye.offset_to(point), is_left }) {
        any wall in scene.walls {
          blocked_sides(wall, Segment { from: eye, to: point }).has(is_left)
        }
      }
    }
  } by {
    is_hidden_by_plain_rule(view, point, is_left)
  }
}

// How far a direction goes along the strips, for each unit ahead.
pub inline fn slope(heading: Heading, direction: Offset) -> F64 {
  (ahead, along) = heading.split(direction)
  F64(along) / F64(ahead)
}

inline fn Tracer.find_faces(
  edit self,
  walls: WallTable,
  rows: (Int, Int),
  eye: Point,
  arc: Arc,
  first_solid: u32,
  wants_edge_on: Bool,
) {
  claim every face in @faces {
    (face.faces(eye) and walls.has_either_way(face.wall))
      or (wants_edge_on and turn(face.right, face.left) == 0)
  }

  claim @stops == old @stops, @waiting == old @waiting, @crossings == old @crossings

  @faces.clear()
  var row = rows.0
  while row < rows.1 {
    invariant every face in @faces {
      (face.faces(eye) and walls.has_either_way(face.wall))
        or (wants_edge_on and turn(face.right, face.left) == 0)
    }

    (met, reversed) = lanes_met(walls, row, eye, arc, first_solid, wants_edge_on)
    var rest = u64(met) & first_lanes(rows.1 - row)
    while rest != 0 {
      invariant every bit in 0..64 {
        if has_bit(rest, bit) { bit < lanes and has_bit(met, bit) }
      }

      invariant every face in @faces {
        (face.faces(eye) and walls.has_either_way(face.wall))
          or (wants_edge_on and turn(face.right, face.left) == 0)
      }

      lane = masks.first_set_bit(rest) & 7
      rest = masks.clear_first_set_bit(rest)
      wall = walls.wall(row + lane)
      facing_eye = if ((reversed >> lane) & 1) == 1 { wall.reversed() } else { wall }
      @faces.push(Face.of(facing_eye, walls.number[row + lane], eye))
    }

    row += lanes
  }
}

// A bit for each wall from `row` on that's in the arc, and one for each of those that has to be
// reversed to face the eye.
inline fn lanes_met(
  walls: WallTable,
  row: Int,
  eye: Point,
  arc: Arc,
  first_solid: u32,
  wants_edge_on: Bool,
) -> (u8, u8) {
  claim every lane in 0..lanes {
    wall = walls.wall(row + lane)
    facing = turn(eye.offset_to(wall.from), eye.offset_to(wall.to))
    if has_bit(result.0, lane) {
      if facing == 0 { wants_edge_on } else { has_bit(result.1, lane) == (facing < 0) }
    }
  }

  (from_x, from_y) = (walls.from_x[row..row + lanes], walls.from_y[row..row + lanes])
  (to_x, to_y) = (walls.to_x[row..row + lanes], walls.to_y[row..row + lanes])
  numbers = walls.number[row..row + lanes]

  // Keeping these in rows has the compiler build a version for AVX-512 too.
  var turns = [[0; lanes]; 5]
  for lane in 0..lanes {
    from = eye.offset_to(Point { x: from_x[lane], y: from_y[lane] })
    to = eye.offset_to(Point { x: to_x[lane], y: to_y[lane] })
    turns[0][lane] = turn(from, to)
    (turns[1][lane], turns[2][lane]) = (turn(arc.right, from), turn(arc.right, to))
    (turns[3][lane], turns[4][lane]) = (turn(from, arc.left), turn(to, arc.left))
  }

  var met: u8 = 0, reversed: u8 = 0
  for lane in 0..lanes {
    (facing, from_right, to_right) = (turns[0][lane], turns[1][lane], turns[2][lane])
    (from_left, to_left) = (turns[3][lane], turns[4][lane])
    front =
      (facing > 0) & (((from_right <= 0) & (to_right > 0)) | ((from_right >= 0) & (from_left > 0)))
    back = (facing < 0)
      & (numbers[lane] < first_solid)
      & (((to_right <= 0) & (from_right > 0)) | ((to_right >= 0) & (to_left > 0)))
    (has_from, has_to) = ((from_right > 0) & (from_left > 0), (to_right > 0) & (to_left > 0))
    edge_on = wants_edge_on & (facing == 0) & (has_from | has_to)
    met |= if front | back | edge_on { u8(1) << lane } else { 0 }
    reversed |= if back | (edge_on & has_to) { u8(1) << lane } else { 0 }
  }

  (met, reversed)
}

// A mask of the first `count` lanes, or all of them.
pub inline fn first_lanes(count: Int) -> u64 { (u64(1) << min(count, lanes)) - 1 }

// Splits off the sides of a beam at the ends of each face, from `first_face` on, and returns what's
// left in the middle. That's none if it's stopped by a face that's wholly nearer than
// `drop_before`.
inline fn Tracer.split(
  edit self,
  part: Beam,
  first_face: Size,
  heading: Heading,
  drop_before: Int,
) -> Beam? {
  proved require every face in @faces { turn(face.right, face.left) >= 0 }

  claim @has_grown_from(old self, part.strip)

  // Each ray of the beam is in the middle or in a side, or else one of the faces blocks it.
  claim every ray: Ray {
    if part.carries(old @stops, ray) and reaches(ray, heading, drop_before) {
      (result is some(rest) and rest.carries(@stops, ray))
        or is_carried(@parts[old @parts.size..], @stops, ray)
        or any face in @faces { face.blocks(ray) }
    }
  }

  claim still_cover(old @stops, @stops)
  claim if result is some(rest) { rest.strip == part.strip }

  var beam = part
  for index in first_face..@faces.size {
    invariant @has_grown_from(old self, part.strip), beam.strip == part.strip
    invariant still_cover(old @stops, @stops)
    invariant every ray: Ray {
      if part.carries(old @stops, ray) {
        beam.carries(@stops, ray) or is_carried(@parts[old @parts.size..], @stops, ray)
      }
    }

    face = @faces[index]

    // A wall that's seen edge on hides nothing, but one side of it can't be seen from the other.
    if turn(face.right, face.left) == 0 {
      if turn(beam.arc.right, face.right) > 0 and turn(face.right, beam.arc.left) > 0 {
        @split_off_right(edit beam, face.right, index + 1)
      }

      continue
    }

    if not face.meets(beam.arc) { continue }

    var is_hidden = false
    @each_stop(beam, stop => { is_hidden = is_hidden | stop.hides(face) })
    if is_hidden { continue }

    if turn(beam.arc.right, face.right) > 0 { @split_off_right(edit beam, face.right, index + 1) }

    if turn(face.left, beam.arc.left) > 0 { @split_off_left(edit beam, face.left, index + 1) }

    prove every ray: Ray {
      if beam.arc.has(ray) { face.covers(ray) }
    } by {
      covers_arc(face, beam.arc, ray)
    }

    if max(heading.split(face.right).0, heading.split(face.left).0) < drop_before {
      prove every ray: Ray {
        if beam.arc.has(ray) and reaches(ray, heading, drop_before) { face.blocks(ray) }
      } by {
        blocks_past_ends(face, heading, ray)
      }

      return none
    }

    add_stop(edit @stops, edit beam, face)
  }

  beam
}

inline fn Tracer.split_off_right(edit self, edit beam: Beam, at: Offset, next_face: Size) {
  @parts.push((Beam { ..beam, arc: Arc { ..beam.arc, left: at } }, next_face))
  beam.arc.right = at
}

inline fn Tracer.split_off_left(edit self, edit beam: Beam, at: Offset, next_face: Size) {
  @parts.push((Beam { ..beam, arc: Arc { ..beam.arc, right: at } }, next_face))
  beam.arc.left = at
}

// The new stop takes the place of the beam's last one, if it hides that.
inline fn add_stop(edit stops: List<Stop>, edit beam: Beam, face: Face) {
  claim stops.size == old stops.size + 1,
    (old stops).is_prefix_of(stops),
    stops[old stops.size].face == face
  claim beam.arc == old beam.arc, beam.strip == old beam.strip
  claim every ray: Ray {
    if (old beam).carries(old stops, ray) and face.covers(ray) { beam.carries(stops, ray) }
  }

  claim still_cover(old stops, stops)

  var next = beam.stop
  if next is some(at) and face.hides(stops[at].face) { next = stops[at].next }
  beam.stop = stops.size
  stops.push(Stop { face, next })
}

// Whether one face stops all of the beam before it's this far ahead.
inline fn Tracer.is_stopped(self, beam: Beam, heading: Heading, ahead: Int) -> Bool {
  proved require every stop in @stops { stop.face.is_whole() }

  // Each of its rays that goes that far is then blocked by one of the stops.
  claim every ray: Ray {
    if result and beam.carries(@stops, ray) and reaches(ray, heading, ahead) {
      any stop in @stops { stop.face.blocks(ray) }
    }
  }

  var next = beam.stop
  while next is some(at) {
    invariant every ray: Ray {
      if beam.carries(@stops, ray) { all_cover(@stops, next, ray) }
    }

    face = @stops[at].face
    if face.is_nearer(heading, beam.arc.right, ahead)
        & face.is_nearer(heading, beam.arc.left, ahead) {
      prove every ray: Ray {
        if face.covers(ray) and beam.arc.has(ray) and reaches(ray, heading, ahead) {
          face.blocks(ray)
        }
      } by {
        blocks_past_edges(face, heading, beam.arc, ahead, ray)
      }

      return true
    }

    next = @stops[at].next
  }

  false
}
