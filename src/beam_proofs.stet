// Why nothing that's in sight is lost when a beam is split or stopped.
part of beams

// The arc is less than a half turn, and the ray is in it.
pub spec fn Arc.has(self, ray: Ray) -> Bool {
  turn(@right, @left) > 0 and ray.is_between(@right, @left)
}

// The ray ends ahead of the eye, by at least this much.
spec fn reaches(ray: Ray, heading: Heading, distance: Int) -> Bool {
  heading.split(ray.line).0 >= max(distance, 1)
}

spec fn Face.covers(self, ray: Ray) -> Bool { Arc { right: @right, left: @left }.has(ray) }

// The ray goes through the face, and ends behind it.
spec fn Face.blocks(self, ray: Ray) -> Bool {
  @covers(ray) and turn(@right, ray.line) + turn(ray.line, @left) > turn(@right, @left)
}

// The ray is in the beam, and each of the beam's stops runs across it.
spec fn Beam.carries(self, stops: [Stop], ray: Ray) -> Bool {
  @arc.has(ray) and all_cover(stops, @stop, ray)
}

spec fn all_cover(stops: [Stop], first: Size?, ray: Ray) -> Bool {
  decreases if first is some(at) { at + 1 } else { 0 }

  at = first else return true
  stop = stops.get(at) else return false
  stop.face.covers(ray)
    and (stop.next is none
      or (stop.next is some(next) and next < at and all_cover(stops, next, ray)))
}

// A face covers every ray of an arc that's between its ends.
proof fn covers_arc(face: Face, arc: Arc, ray: Ray) {
  require turn(face.right, face.left) > 0, arc.has(ray)
  require is_in_wedge(arc.right, face.right, face.left), turn(arc.left, face.left) >= 0
  claim face.covers(ray)

  (r, l, d, from, to) = (arc.right, arc.left, ray.line, face.right, face.left)
  has_sign_of_mix(turn(r, l), turn(from, d), turn(d, l), turn(from, r), turn(r, d), turn(from, l))
  has_sign_of_mix(turn(r, l), turn(d, to), turn(d, l), turn(r, to), turn(r, d), turn(l, to))
}

// A face blocks a ray that it covers, if the ray goes farther ahead than both of its ends.
proof fn blocks_past_ends(face: Face, heading: Heading, ray: Ray) {
  require face.covers(ray)
  require reaches(ray, heading, max(heading.split(face.right).0, heading.split(face.left).0) + 1)
  claim face.blocks(ray)

  (d, from, to) = (ray.line, face.right, face.left)
  far = heading.split(d).0
  prove turn(from, to) * far
    == turn(d, to) * heading.split(from).0 + turn(from, d) * heading.split(to).0

  mul_monotonic(heading.split(from).0, far - 1, turn(d, to))
  mul_monotonic(heading.split(to).0, far - 1, turn(from, d))
}

// It's positive if a direction meets the face before it's so far ahead.
spec fn Face.margin(self, heading: Heading, direction: Offset, ahead: Int) -> Int {
  (turn(@right, direction) + turn(direction, @left)) * ahead
    - turn(@right, @left) * heading.split(direction).0
}

// A face blocks a ray that it covers, if it's nearer than the ray's end along both edges of its
// arc.
proof fn blocks_past_edges(face: Face, heading: Heading, arc: Arc, ahead: Int, ray: Ray) {
  require face.covers(ray), arc.has(ray), reaches(ray, heading, ahead)
  require face.margin(heading, arc.right, ahead) > 0, face.margin(heading, arc.left, ahead) > 0
  claim face.blocks(ray)

  (r, l, d) = (arc.right, arc.left, ray.line)
  (at_right, at_left, at_ray) =
    (face.margin(heading, r, ahead), face.margin(heading, l, ahead), face.margin(heading, d, ahead))
  prove turn(r, l) * at_ray == turn(d, l) * at_right + turn(r, d) * at_left
  has_sign_of_mix(turn(r, l), at_ray, turn(d, l), at_right, turn(r, d), at_left)
  (far, share) = (heading.split(d).0, turn(face.right, d) + turn(d, face.left))
  mul_monotonic(ahead, far, share)
}

// Its offsets are to the ends of its wall, from some one place.
spec fn Face.is_whole(self) -> Bool {
  Int(@wall.to.x) - @wall.from.x == Int(@left.x) - @right.x
    and Int(@wall.to.y) - @wall.from.y == Int(@left.y) - @right.y
}

spec fn still_cover(before: [Stop], after: [Stop]) -> Bool {
  every ray: Ray {
    every first: Size? {
      if all_cover(before, first, ray) { all_cover(after, first, ray) }
    }
  }
}

spec fn is_carried(parts: [(Beam, Size)], stops: [Stop], ray: Ray) -> Bool {
  any part in parts { part.0.carries(stops, ray) }
}

// It only has more parts, which are at this strip, and more stops, which are among its faces.
spec fn Tracer.has_grown_from(self, before: Tracer, strip: Int) -> Bool {
  @faces == before.faces
    and @waiting == before.waiting
    and @crossings == before.crossings
    and before.parts.is_prefix_of(@parts)
    and before.stops.is_prefix_of(@stops)
    and (every at in before.parts.size..@parts.size { @parts[at].0.strip == strip })
    and every at in before.stops.size..@stops.size {
      face = @stops[at].face
      @faces.has(face) and turn(face.right, face.left) > 0
    }
}

// All that one trace looks at.
spec data View { walls: [Segment], strips: Strips, eye: Point, heading: Heading }

spec fn View.of(scene: Scene, place: Size, heading: Heading) -> View {
  View {
    walls: scene.walls,
    strips: scene.filing(heading.axis).strips,
    eye: scene.places[place].at,
    heading,
  }
}

// Where the ray ends, across the strips.
spec fn View.end_of(self, ray: Ray) -> Int {
  if @heading.axis is :x { Int(@eye.x) + ray.line.x } else { Int(@eye.y) + ray.line.y }
}

spec fn View.strip_of(self, ray: Ray) -> Int { @strips.number_of(@end_of(ray)) }

// The ray ends ahead of the eye, and within the strips.
spec fn View.spans(self, ray: Ray) -> Bool {
  reaches(ray, @heading, 1) and @strips.span(@end_of(ray))
}

// A beam that has the ray in it has crossed the strip where it ends.
spec fn View.is_reached(self, crossings: [Crossing], ray: Ray) -> Bool {
  any crossing in crossings {
    crossing.eye == @eye and crossing.beam.arc.has(ray) and crossing.beam.strip == @strip_of(ray)
  }
}

spec fn View.is_hidden(self, ray: Ray) -> Bool {
  any face: Face { @has_face(face) and face.blocks(ray) }
}

// The beam carries the ray, and hasn't yet gone past its end.
spec fn View.is_bound_for(self, beam: Beam, stops: [Stop], ray: Ray) -> Bool {
  beam.carries(stops, ray)
    and if @heading.sign > 0 { beam.strip <= @strip_of(ray) } else { beam.strip >= @strip_of(ray) }
}

spec fn Tracer.accounts_for(self, view: View, ray: Ray) -> Bool {
  view.is_reached(@crossings, ray)
    or view.is_hidden(ray)
    or any beam in @waiting { view.is_bound_for(beam, @stops, ray) }
}

// It's one of the walls, and faces the eye.
spec fn View.has_face(self, face: Face) -> Bool {
  face.faces(@eye) and (@walls.has(face.wall) or @walls.has(face.wall.reversed()))
}

spec fn View.has_stops(self, stops: [Stop]) -> Bool {
  every stop in stops { @has_face(stop.face) }
}

spec fn View.has_faces(self, faces: [Face]) -> Bool {
  every face in faces { @has_face(face) or turn(face.right, face.left) == 0 }
}

proof fn is_hidden_by_plain_rule(view: View, point: Point, is_left: Bool) {
  spec ray = Ray { line: view.eye.offset_to(point), is_left }
  spec line = Segment { from: view.eye, to: point }
  claim if view.is_hidden(ray) {
    any wall in view.walls { blocked_sides(wall, line).has(is_left) }
  }

  prove every face: Face {
    if face.faces(view.eye) and face.blocks(ray) {
      blocked_sides(face.wall, line).has(is_left)
        and blocked_sides(face.wall.reversed(), line).has(is_left)
    }
  }
}
