// Exact geometry on whole numbers.

// With this limit, a difference of two coordinates fits in a 32-bit lane, and a cross product of
// two differences fits in a 64-bit one.
pub const max_coordinate = 1_000_000_000

pub type Coordinate = i32 where -max_coordinate <= it <= max_coordinate

// x grows to the right and y grows upward.
pub data Point { x: Coordinate, y: Coordinate }

pub data Segment { from: Point, to: Point }

// An upright rectangle that includes its edges.
pub data Bounds { low: Point, high: Point }

pub fn Point.new(x: Int, y: Int) -> Point { Point { x: Coordinate(x), y: Coordinate(y) } }

pub Point is Ordered

pub Point is Shown {
  fn text(self) -> Text { "{@x},{@y}" }
}

// Positive if `point` is to the left of the line through `from` and `to`, negative if it's to the
// right, and zero if it's on the line.
pub inline fn side(from: Point, to: Point, point: Point) -> Int {
  Int(to.x - from.x) * Int(point.y - from.y) - Int(to.y - from.y) * Int(point.x - from.x)
}

pub fn Bounds.around(points: [Point]) -> Bounds {
  require not points.is_empty()

  var bounds = Bounds { low: points[0], high: points[0] }
  for point in points { bounds = bounds.including(point) }
  bounds
}

pub inline fn Bounds.including(self, point: Point) -> Bounds {
  Bounds {
    low: Point { x: min(@low.x, point.x), y: min(@low.y, point.y) },
    high: Point { x: max(@high.x, point.x), y: max(@high.y, point.y) },
  }
}

pub fn Bounds.width(self) -> Int { @high.x - @low.x }

pub fn Bounds.height(self) -> Int { @high.y - @low.y }

pub fn Bounds.middle(self) -> Point { Point(@low.x + @width() / 2, @low.y + @height() / 2) }

pub fn Bounds.has(self, point: Point) -> Bool {
  @low.x <= point.x <= @high.x and @low.y <= point.y <= @high.y
}

// Whether the segment is wholly beyond one of the four sides.
pub fn Bounds.excludes(self, segment: Segment) -> Bool {
  Segment { from, to } = segment
  max(from.x, to.x) < @low.x
    or min(from.x, to.x) > @high.x
    or max(from.y, to.y) < @low.y
    or min(from.y, to.y) > @high.y
}

// The four corners, counterclockwise.
pub fn Bounds.corners(self) -> [Point; 4] {
  [@low, Point { x: @high.x, y: @low.y }, @high, Point { x: @low.x, y: @high.y }]
}

pub fn Segment.reversed(self) -> Segment { Segment { from: @to, to: @from } }

pub fn Segment.ends_from_bottom(self) -> (Point, Point) {
  if @from.y <= @to.y { (@from, @to) } else { (@to, @from) }
}

pub fn Segment.has(self, point: Point) -> Bool {
  side(@from, @to, point) == 0
    and min(@from.x, @to.x) <= point.x <= max(@from.x, @to.x)
    and min(@from.y, @to.y) <= point.y <= max(@from.y, @to.y)
}

// Whether the two points are on opposite sides of this segment's line, with neither on it.
pub fn Segment.separates(self, first: Point, second: Point) -> Bool {
  side(@from, @to, first).sign() * side(@from, @to, second).sign() < 0
}

// Whether the two segments cross at a point that's at neither one's end.
pub fn Segment.crosses(self, other: Segment) -> Bool {
  @separates(other.from, other.to) and other.separates(@from, @to)
}

// Whether the two segments have any point in common.
pub fn Segment.touches(self, other: Segment) -> Bool {
  @crosses(other) or @has(other.from) or @has(other.to) or other.has(@from) or other.has(@to)
}

pub fn Segment.is_in_line_with(self, other: Segment) -> Bool {
  side(@from, @to, other.from) == 0 and side(@from, @to, other.to) == 0
}

// Whether two other points are in the same direction from `at`.
pub fn is_same_way(at: Point, first: Point, second: Point) -> Bool {
  side(at, first, second) == 0 and not Segment { from: first, to: second }.has(at)
}

// The edges of a closed outline.
pub fn edges(outline: [Point]) -> List<Segment> {
  List.filled_by(outline.size, i => Segment {
    from: outline[i],
    to: outline[(i + 1) % outline.size],
  })
}

// An offset can be a little longer than any that's between two points.
pub const max_offset = 2 * max_coordinate + 2

pub type Difference = i32 where -max_offset <= it <= max_offset

// The way from one point to another, or just a direction.
pub data Offset { x: Difference, y: Difference }

pub inline fn Point.offset_to(self, other: Point) -> Offset {
  Offset { x: other.x - @x, y: other.y - @y }
}

pub inline fn Offset.reversed(self) -> Offset { Offset { x: -@x, y: -@y } }

// Positive if `second` is less than a half turn counterclockwise from `first`, negative if it's
// less than that clockwise, and zero if they're in line.
pub inline fn turn(first: Offset, second: Offset) -> Int {
  Int(first.x) * Int(second.y) - Int(first.y) * Int(second.x)
}

// Whether `direction` is `first`, or comes after it and before `last`, going counterclockwise.
// Those two are less than a half turn apart.
pub inline fn is_in_wedge(direction: Offset, first: Offset, last: Offset) -> Bool {
  (turn(first, direction) >= 0) & (turn(direction, last) > 0)
}

// Any direction is a mix of two others, by these weights.
pub proof fn mixes(a: Offset, b: Offset, c: Offset, d: Offset) {
  claim turn(a, b) * turn(c, d) == turn(c, b) * turn(a, d) + turn(a, c) * turn(b, d)
}

// A mix with no negative parts is positive if any of them is.
pub proof fn has_sign_of_mix(weight: Int, value: Int, p: Int, x: Int, q: Int, y: Int) {
  require weight > 0, weight * value == p * x + q * y
  claim if p >= 0 and q >= 0 and x >= 0 and y >= 0 {
    value >= 0 and (value > 0) == ((p > 0 and x > 0) or (q > 0 and y > 0))
  }
}
