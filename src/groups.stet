// Finds which of 64 nearby places can be seen from a corner. A wall that hides one of them usually
// hides most, so its shadow is cast on all 64 at once.
import masks
import ./geometry { Bounds, Coordinate, Point, Segment, side }
import ./obstacles { Obstacles }
import ./sight { Corner }

pub const group_size = 64

// The region that one wall hides from `eye`, not counting the region's edges.
pub type Shadow { eye: Point, right_end: Point, left_end: Point }

pub fn Shadow.of(wall: Segment, eye: Point) -> Shadow {
  match side(eye, wall.from, wall.to).sign() {
    1 => Shadow { eye, right_end: wall.from, left_end: wall.to }
    -1 => Shadow { eye, right_end: wall.to, left_end: wall.from }
    else => Shadow.empty(eye)
  }
}

// A shadow that covers nothing.
pub fn Shadow.empty(eye: Point) -> Shadow { Shadow { eye, right_end: eye, left_end: eye } }

inline fn Shadow.covers(self, point: Point) -> Bool {
  (side(@eye, @right_end, point) > 0)
    & (side(@eye, @left_end, point) < 0)
    & (side(@right_end, @left_end, point) < 0)
}

pub proof fn a_shadow_is_out_of_sight(wall: Segment, eye: Point, point: Point) {
  require Shadow.of(wall, eye).covers(point)

  claim sight.blocked_sides(wall, Segment { from: eye, to: point }).are_both()
}

// A shadow is convex, so it covers a rectangle if it covers the corners.
pub fn Shadow.covers_all(self, bounds: Bounds) -> Bool {
  bounds.corners().all(corner => @covers(corner))
}

// Looks for one wall that hides all of `bounds`, and becomes that wall's shadow if there is one.
pub simd fn Shadow.move_over(edit self, bounds: Bounds, obstacles: Obstacles) -> Bool {
  eye = @eye
  line = Segment { from: eye, to: bounds.middle() }
  found = obstacles.find_crossing(line, wall => Shadow.of(wall, eye).covers_all(bounds))
  if found is some(wall) { self = Shadow.of(wall, eye) }
  found is not none
}

// Sets of members are masks, with a bit for each lane.
pub type Group {
  pub readonly members: List<Corner>,
  pub readonly bounds: Bounds,
  pub readonly x: [Coordinate; group_size],
  pub readonly y: [Coordinate; group_size],
}

pub fn Group.new(take members: List<Corner>) -> Group {
  require 1 <= members.size <= group_size

  var x: [Coordinate; group_size] = [0; group_size], y: [Coordinate; group_size] = [0; group_size]
  for lane, member in members { (x[lane], y[lane]) = (member.at.x, member.at.y) }
  Group { bounds: Bounds.around(members.map(member => member.at)), members, x, y }
}

pub fn Group.everyone(self) -> u64 { u64.max_value() >> (group_size - @members.size) }

inline fn Group.under(self, shadow: Shadow) -> u64 {
  masks.bitmask_x64(lane => shadow.covers(Point { x: @x[lane], y: @y[lane] }))
}

// Those of `wanted` that can be seen from a corner. A shadow only rules members out, so each one
// that's returned has had its own sight line tested. `shadow` is the last one that was cast from
// this corner, which often hides the next group too.
pub simd fn Group.visible(
  self,
  wanted: u64,
  from: Corner,
  obstacles: Obstacles,
  edit shadow: Shadow,
) -> u64 {
  require shadow.eye == from.at

  if shadow.covers_all(@bounds) { return 0 }

  var untested = wanted & ~@under(shadow), seen: u64 = 0
  while untested != 0 {
    lane = masks.first_set_bit(untested)
    untested = masks.clear_first_set_bit(untested)
    match obstacles.look(from, @members[lane]) {
      :clear => seen |= u64(1) << lane
      :pinched => {}
      :behind(wall) => {
        shadow = Shadow.of(wall, from.at)
        untested &= ~@under(shadow)
      }
    }
  }

  seen
}

pub inline fn each_lane(mask: u64, visit: fn(Int)) {
  var rest = mask
  while rest != 0 {
    visit(masks.first_set_bit(rest))
    rest = masks.clear_first_set_bit(rest)
  }
}
