// The rule for when one place can be walked to from another in a straight line.
//
// Walls have no thickness, and shortest routes brush past their ends and run along them, so it
// isn't enough to ask whether a line crosses a wall. Instead, picture the line moved a hair to its
// left, and a hair to its right. A moved line never meets a wall's end, so it can't pass through a
// joint. A sight line is clear if either of the moved lines is.
part joints

import ./geometry { Offset, Point, Segment, has_sign_of_mix, side, turn }

// Which of the two moved lines something applies to.
pub data Sides { left: Bool, right: Bool }

pub fn Sides.with_those_of(self, other: Sides) -> Sides {
  Sides { left: @left or other.left, right: @right or other.right }
}

pub spec fn Sides.has(self, is_left: Bool) -> Bool {
  if is_left { @left } else { @right }
}

// One side of a sight line, which is the line moved a hair to its left or its right.
pub spec data Ray { line: Offset, is_left: Bool }

pub spec fn Ray.is_between(self, right: Offset, left: Offset) -> Bool {
  if @is_left {
    turn(right, @line) >= 0 and turn(@line, left) > 0
  } else {
    turn(right, @line) > 0 and turn(@line, left) >= 0
  }
}

// The sides of a line that a wall blocks, between the line's ends. A wall that touches one of those
// ends is left to `Corner.blocked_sides`.
pub fn blocked_sides(wall: Segment, line: Segment) -> Sides {
  if not wall.separates(line.from, line.to) { return Sides { left: false, right: false } }

  start = side(line.from, line.to, wall.from)
  end = side(line.from, line.to, wall.to)
  Sides { left: (start > 0) != (end > 0), right: (start < 0) != (end < 0) }
}

// A place where a sight line starts or ends. The walls that meet at `at` fill a wedge of less than
// a half turn, counterclockwise from the direction of `first` to that of `last`. The walker stands
// outside that wedge.
pub data Corner { at: Point, first: Point, last: Point }

// A place that can be left in any direction.
pub fn Corner.in_the_open(at: Point) -> Corner { Corner { at, first: at, last: at } }

// The corner that these walls make at a point. There's none if they leave no opening of more than
// a half turn, as at a T or in a straight run, since no shortest route bends at such a place.
pub fn Corner.among(walls: [Segment], at: Point) -> Corner? {
  claim if result is some(corner) { corner.at == at and corner.is_among(walls) }

  var ends = List<Point>()
  for done, wall in walls {
    invariant every end: Point { ends.has(end) == is_spoke(walls[..done], at, end) }

    if not wall.has(at) { continue }
    if wall.from != at { ends.push(wall.from) }
    if wall.to != at { ends.push(wall.to) }
  }

  var first = try ends.first()
  var last = first
  for done, end in ends {
    invariant ends.has(first), ends.has(last)
    invariant every start: Offset {
      if every other in ends { follows(start, at.offset_to(other)) } {
        every i in 0..done { turn(at.offset_to(ends[i]), at.offset_to(last)) >= 0 }
      }
    }

    spec (before, next) = (at.offset_to(last), at.offset_to(end))
    prove every start: Offset {
      every other: Offset {
        if follows(start, other)
            and follows(start, before)
            and follows(start, next)
            and turn(other, before) >= 0
            and turn(before, next) >= 0 {
          turn(other, next) >= 0
        }
      }
    } by {
      comes_no_later(start, other, before, next)
    }

    // Of two walls in line, the shorter is taken, so that their order doesn't matter.
    if side(at, first, end) < 0 or Segment { from: at, to: first }.has(end) { first = end }
    if side(at, last, end) > 0 or Segment { from: at, to: last }.has(end) { last = end }
  }

  fit_in_wedge = ends.all(end => is_within_half_turn(at, first, end))
  if fit_in_wedge { Corner { at, first, last } } else { none }
}

// Whether `end` is less than a half turn counterclockwise from `first`, as seen from `at`.
fn is_within_half_turn(at: Point, first: Point, end: Point) -> Bool {
  proved require first != at, end != at
  claim if result { follows(at.offset_to(first), at.offset_to(end)) }

  bend = side(at, first, end)
  bend > 0 or (bend == 0 and not Segment { from: first, to: end }.has(at))
}

// The sides of a line from this corner that start inside its wedge.
fn Corner.blocked_sides(self, toward: Point) -> Sides {
  from_first = side(@at, @first, toward)
  from_last = side(@at, @last, toward)
  Sides { left: from_first >= 0 and from_last < 0, right: from_first > 0 and from_last <= 0 }
}

// The sides of a line to a corner that are blocked by that corner's own walls.
pub fn blocked_at_far_end(from: Point, to: Corner) -> Sides {
  looking_back = to.blocked_sides(from)
  Sides { left: looking_back.right, right: looking_back.left }
}

// The sides of the line between two corners that are blocked by those corners' own walls.
pub fn blocked_at_ends(from: Corner, to: Corner) -> Sides {
  from.blocked_sides(to.at).with_those_of(blocked_at_far_end(from.at, to))
}
