// Why a route that keeps to the rule in this module never gets through a wall or a joint. What it
// means to slip through is said here with no use of that rule, or of a corner's wedge.
part of sight

// One straight part of a route. The walker keeps a hair to its left, or to its right.
pub spec data Leg { from: Corner, to: Corner, is_left: Bool }

spec fn Leg.line(self) -> Segment { Segment { from: @from.at, to: @to.at } }

// The plain rule allows it.
spec fn Leg.is_clear(self, walls: [Segment]) -> Bool {
  not blocked_at_ends(@from, @to).has(@is_left)
    and every wall in walls { not blocked_sides(wall, @line()).has(@is_left) }
}

// The walker comes to `at` from one point, and goes on toward another, each time on the given side.
// That's a slip if two of the walls that meet there have those two ways on different sides. A wall
// that runs right through `at` counts as two.
spec fn slips(walls: [Segment], at: Point, coming: Leg, going: Leg) -> Bool {
  back = Ray { line: at.offset_to(coming.from.at), is_left: not coming.is_left }
  on = Ray { line: at.offset_to(going.to.at), is_left: going.is_left }
  any first: Point {
    any second: Point {
      (one, other) = (at.offset_to(first), at.offset_to(second))
      is_spoke(walls, at, first)
        and is_spoke(walls, at, second)
        and back.is_in_angle(one, other) != on.is_in_angle(one, other)
    }
  }
}

// A wall runs from `at` to this end of it.
spec fn is_spoke(walls: [Segment], at: Point, end: Point) -> Bool {
  end != at and any wall in walls { wall.has(at) and (wall.from == end or wall.to == end) }
}

// Going counterclockwise from `first`, the ray comes before `last`, however wide that angle is.
spec fn Ray.is_in_angle(self, first: Offset, last: Offset) -> Bool {
  if turn(first, last) >= 0 {
    @is_left_of(first) and not @is_left_of(last)
  } else {
    @is_left_of(first) or not @is_left_of(last)
  }
}

spec fn Ray.is_left_of(self, direction: Offset) -> Bool {
  turn(direction, @line) > 0
    or (turn(direction, @line) == 0 and (dot(direction, @line) > 0) == @is_left)
}

spec fn dot(first: Offset, second: Offset) -> Int {
  Int(first.x) * second.x + Int(first.y) * second.y
}

spec fn Leg.passes(self, at: Point) -> Bool { @line().has(at) and at != @from.at and at != @to.at }

pub proof fn no_route_slips_through(walls: [Segment], legs: [Leg]) {
  // Each leg is clear, and starts where the last one ended, at a corner of the walls.
  require every leg in legs { leg.from.at != leg.to.at and leg.is_clear(walls) }
  require every next in 1..legs.size {
    corner = legs[next].from
    legs[next - 1].to == corner and corner.is_among(walls)
  }

  // No leg crosses a wall.
  claim every leg in legs {
    every wall in walls { not wall.crosses(leg.line()) }
  }

  // None slips through at any point on its way, even while it runs along a wall.
  claim every leg in legs {
    every at: Point {
      if leg.passes(at) { not slips(walls, at, leg, leg) }
    }
  } by {
    no_leg_slips(walls, leg, at)
  }

  // Nor does the route, where it turns.
  claim every next in 1..legs.size {
    not slips(walls, legs[next].from.at, legs[next - 1], legs[next])
  } by {
    no_turn_slips(walls, legs[next - 1], legs[next])
  }
}

// So that the claims above can't be empty, here are two things that count as slips.
pub proof fn these_are_slips() {
  spec (joint, east, north) = (Point { x: 0, y: 0 }, Point { x: 4, y: 0 }, Point { x: 0, y: 4 })
  spec walls = [Segment { from: joint, to: east }, Segment { from: joint, to: north }]
  spec (corner, outside) = (Corner.in_the_open(joint), Corner.in_the_open(Point { x: -1, y: -1 }))

  // One goes straight through the joint, and the other runs up to it on the inside of a wall.
  spec through = Leg { from: Corner.in_the_open(Point { x: 1, y: 1 }), to: outside, is_left: true }
  spec along = Leg { from: Corner.in_the_open(east), to: corner, is_left: false }
  claim slips(walls, joint, through, through)
  claim slips(walls, joint, along, Leg { from: corner, to: outside, is_left: false })
}

proof fn no_leg_slips(walls: [Segment], leg: Leg, at: Point) {
  require leg.is_clear(walls), leg.passes(at)
  claim not slips(walls, at, leg, leg)

  (back, on) = (at.offset_to(leg.from.at), at.offset_to(leg.to.at))
  points_apart(leg.line(), at)
  prove every wall in walls {
    if wall.has(at) {
      is_aside(at.offset_to(wall.from), on, leg.is_left)
        and is_aside(at.offset_to(wall.to), on, leg.is_left)
    }
  } by {
    clear_wall_is_aside(wall, leg, at)
  }

  prove every first: Point {
    every second: Point {
      (one, other) = (at.offset_to(first), at.offset_to(second))
      if is_spoke(walls, at, first) and is_spoke(walls, at, second) {
        Ray { line: back, is_left: not leg.is_left }.is_in_angle(one, other)
          == Ray { line: on, is_left: leg.is_left }.is_in_angle(one, other)
      }
    }
  } by {
    stays_on_one_side(back, on, leg.is_left, at.offset_to(first), at.offset_to(second))
  }
}

// A wall in this direction doesn't stick out on the walker's side of the way on.
spec fn is_aside(wall: Offset, on: Offset, is_left: Bool) -> Bool {
  if is_left { turn(on, wall) <= 0 } else { turn(on, wall) >= 0 }
}

spec fn is_zero(offset: Offset) -> Bool { offset.x == 0 and offset.y == 0 }

proof fn points_apart(line: Segment, at: Point) {
  require line.has(at)

  spec (back, on) = (at.offset_to(line.from), at.offset_to(line.to))
  claim turn(back, on) == 0, at == line.from or at == line.to or dot(back, on) < 0
}

// Two directions that are in line have the same turns and dots with a third, or the opposite ones.
proof fn in_line(first: Offset, second: Offset, third: Offset) {
  require turn(first, second) == 0, not is_zero(first), not is_zero(second)
  claim dot(first, second) != 0
  claim turn(second, third).sign() == dot(first, second).sign() * turn(first, third).sign()
  claim dot(second, third).sign() == dot(first, second).sign() * dot(first, third).sign()

  prove dot(first, first) * dot(second, third)
    == dot(first, second) * dot(first, third) + turn(first, second) * turn(first, third)

  signs_multiply(dot(first, first), turn(second, third), dot(first, second), turn(first, third))
}

proof fn signs_multiply(weight: Int, value: Int, p: Int, x: Int) {
  require weight > 0, weight * value == p * x
  claim (value > 0) == ((p > 0 and x > 0) or (p < 0 and x < 0)), (value == 0) == (p == 0 or x == 0)
}

proof fn clear_wall_is_aside(wall: Segment, leg: Leg, at: Point) {
  require wall.has(at), leg.passes(at), not blocked_sides(wall, leg.line()).has(leg.is_left)

  spec on = at.offset_to(leg.to.at)
  claim is_aside(at.offset_to(wall.from), on, leg.is_left),
    is_aside(at.offset_to(wall.to), on, leg.is_left)

  (back, from, to) = (at.offset_to(leg.from.at), at.offset_to(wall.from), at.offset_to(wall.to))
  points_apart(leg.line(), at)
  points_apart(wall, at)
  in_line(on, back, from)
  in_line(on, back, to)
  if at != wall.from and at != wall.to { in_line(from, to, on) }
}

proof fn stays_on_one_side(back: Offset, on: Offset, is_left: Bool, one: Offset, other: Offset) {
  require turn(back, on) == 0, dot(back, on) < 0, not is_zero(one), not is_zero(other)
  require is_aside(one, on, is_left), is_aside(other, on, is_left)
  claim Ray { line: back, is_left: not is_left }.is_in_angle(one, other)
    == Ray { line: on, is_left }.is_in_angle(one, other)

  in_line(on, back, one)
  in_line(on, back, other)
  if turn(on, one) == 0 { in_line(on, one, other) }
  if turn(on, other) == 0 { in_line(on, other, one) }
}

proof fn no_turn_slips(walls: [Segment], coming: Leg, going: Leg) {
  require coming.to == going.from, going.from.is_among(walls)
  require coming.from.at != coming.to.at, going.from.at != going.to.at
  require coming.is_clear(walls), going.is_clear(walls)
  claim not slips(walls, going.from.at, coming, going)

  Corner { at, first, last } = going.from
  back = Ray { line: at.offset_to(coming.from.at), is_left: not coming.is_left }
  on = Ray { line: at.offset_to(going.to.at), is_left: going.is_left }
  (right, left) = (at.offset_to(first), at.offset_to(last))
  prove not back.is_between(right, left), not on.is_between(right, left)
  prove every a: Point {
    every b: Point {
      (one, other) = (at.offset_to(a), at.offset_to(b))
      if is_spoke(walls, at, a) and is_spoke(walls, at, b) {
        back.is_in_angle(one, other) == on.is_in_angle(one, other)
      }
    }
  } by {
    stays_outside(right, left, at.offset_to(a), at.offset_to(b), back)
  }
}

// A ray that's outside a wedge is on the wide side of any two directions within it.
proof fn stays_outside(right: Offset, left: Offset, one: Offset, other: Offset, ray: Ray) {
  require follows(right, left), follows(right, one), follows(right, other)
  require turn(one, left) >= 0, turn(other, left) >= 0
  require not is_zero(ray.line), not ray.is_between(right, left)
  claim ray.is_in_angle(one, other) == (turn(one, other) < 0)

  if turn(one, other) == 0 {
    in_line(one, other, ray.line)
    in_line(one, other, right)
  } else if turn(one, other) > 0 {
    is_in_wedge_too(right, left, one, other, ray)
  }
}

proof fn is_in_wedge_too(right: Offset, left: Offset, one: Offset, other: Offset, ray: Ray) {
  require follows(right, left), follows(right, one), follows(right, other)
  require turn(one, left) >= 0, turn(other, left) >= 0, turn(one, other) > 0, not is_zero(ray.line)
  claim if ray.is_left_of(one) and not ray.is_left_of(other) { ray.is_between(right, left) }

  if turn(one, ray.line) == 0 { in_line(one, ray.line, other) }
  if turn(right, other) == 0 { in_line(right, other, one) }
  prove turn(right, other) > 0, turn(one, left) > 0
  if ray.is_between(one, other) {
    d = ray.line
    has_sign_of_mix(
      turn(one, other),
      turn(right, d),
      turn(d, other),
      turn(right, one),
      turn(one, d),
      turn(right, other),
    )
  }
}

// The second direction is the first, or is less than a half turn counterclockwise from it.
spec fn follows(first: Offset, second: Offset) -> Bool {
  turn(first, second) > 0 or (turn(first, second) == 0 and dot(first, second) > 0)
}

// Every wall that meets at the corner is within its wedge.
pub spec fn Corner.is_among(self, walls: [Segment]) -> Bool {
  (right, left) = (@at.offset_to(@first), @at.offset_to(@last))
  follows(right, left) and every end: Point {
    if is_spoke(walls, @at, end) {
      follows(right, @at.offset_to(end)) and turn(@at.offset_to(end), left) >= 0
    }
  }
}

// Among directions that all follow one, coming no later is transitive.
proof fn comes_no_later(start: Offset, a: Offset, b: Offset, c: Offset) {
  require follows(start, a), follows(start, b), follows(start, c), turn(a, b) >= 0, turn(b, c) >= 0
  claim turn(a, c) >= 0

  if turn(start, b) == 0 { in_line(start, b, a) }
}
