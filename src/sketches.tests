// Random drawings for the tests. They're made on a small lattice, so that walls often meet,
// overlap and line up.
import random
import ./geometry { Bounds, Point, Segment, max_coordinate }
import ./outlines { Outline }
import ./plans { Distance, Exit, Plan, Room }

pub const lattice = 8

// Where the lattice is put. `vast` spans every coordinate, and `vast_and_rough` then moves points
// by one unit, which makes the nearest misses that there are.
pub type Scale = small | roomy | in_a_far_corner | vast | vast_and_rough

pub fn any_point(edit rng: random.Rng, scale: Scale) -> Point {
  Point(any_coordinate(edit rng, scale), any_coordinate(edit rng, scale))
}

fn any_coordinate(edit rng: random.Rng, scale: Scale) -> Int {
  exact = scaled(rng.below(lattice + 1), scale)
  if scale is :vast_and_rough { exact - exact.sign() * rng.below(2) } else { exact }
}

fn scaled(step: Int, scale: Scale) -> Int {
  match scale {
    :small => step
    :roomy => 1_000_000 * step
    :in_a_far_corner => max_coordinate - lattice + step
    :vast | :vast_and_rough => 2 * max_coordinate / lattice * step - max_coordinate
  }
}

pub fn extent(scale: Scale) -> Bounds {
  (low, high) = (scaled(0, scale), scaled(lattice, scale))
  Bounds { low: Point(low, low), high: Point(high, high) }
}

// A square room with `count` walls in it, half of which go on from the one before.
pub fn any_walls(edit rng: random.Rng, scale: Scale, count: Int) -> List<Segment> {
  var walls = geometry.edges(extent(scale).corners())
  while walls.size < 4 + count {
    from = if rng.chance(0.5) { walls[walls.size - 1].to } else { any_point(edit rng, scale) }
    var to = any_point(edit rng, scale)
    match rng.below(3) {
      0 => to.x = from.x
      1 => to.y = from.y
      else => {}
    }

    if from != to { walls.push(Segment { from, to }) }
  }

  walls
}

pub fn any_outline(edit rng: random.Rng, scale: Scale, max_points: Int) -> Outline {
  loop {
    points = List.filled_by(rng.between(2, max_points), _ => any_point(edit rng, scale))
    if Outline.of(points) is some(outline) { return outline }
  }
}

// A floor that may have any shape, with walls, furniture and exits that may be anywhere.
pub fn any_plan(edit rng: random.Rng, scale: Scale, max_walls: Int) -> Plan {
  walls = any_walls(edit rng, scale, rng.between(0, max_walls))
  room = Outline.of([walls[0].from, walls[2].from]) else panic("the room is a square")
  step = scaled(1, scale) - scaled(0, scale)
  Plan {
    unit: "units",
    floor: if rng.chance(0.5) { room } else { any_outline(edit rng, scale, 7) },
    walls,
    furniture: List.filled_by(rng.below(3), _ => any_outline(edit rng, scale, 4)),
    doors: [],
    exits: List.filled_by(rng.between(1, 3), i => Exit {
      name: "E{i}",
      at: any_point(edit rng, scale),
    }),
    rooms: [],
    limit: step * rng.between(1, 12),
    limit_closed: step * rng.between(1, 16),
    spacing: max(step * rng.between(1, 4) / 2, 1),
  }
}

// The same with a few rooms, which may overlap each other, reach beyond the floor or have no
// points.
pub fn any_plan_with_rooms(edit rng: random.Rng, scale: Scale, max_walls: Int) -> Plan {
  var plan = any_plan(edit rng, scale, max_walls)
  for number in 0..rng.between(1, 4) {
    limit = any_room_limit(edit rng, scale)
    plan.rooms.push(Room {
      name: "R{number}",
      line: number + 1,
      outline: any_outline(edit rng, scale, 6),
      limit,
      limit_closed: any_room_limit(edit rng, scale) else limit,
    })
  }

  plan
}

fn any_room_limit(edit rng: random.Rng, scale: Scale) -> Distance? {
  if rng.chance(0.4) { return none }
  Distance((scaled(1, scale) - scaled(0, scale)) * rng.between(1, 16))
}

// Short walls and small desks on a finer lattice, so that there are many corners and long routes.
pub fn any_open_plan(edit rng: random.Rng, scale: Scale) -> Plan {
  steps = 8 * lattice
  step = max((scaled(1, scale) - scaled(0, scale)) / 8, 1)
  low = min(scaled(0, scale), max_coordinate - steps * step)
  floor = Outline.of([Point(low, low), Point(low + steps * step, low + steps * step)])
  var walls = List<Segment>(), furniture = List<Outline>()
  for _ in 0..rng.between(4, 24) {
    (x, y) = (rng.below(steps - 12), rng.below(steps - 12))
    points = List.filled_by(rng.between(2, 3), _ => {
      rough = if scale is :vast_and_rough { rng.below(2) } else { 0 }
      Point(low + (x + rng.below(13)) * step + rough, low + (y + rng.below(13)) * step)
    })

    if rng.chance(0.6) and Outline.of(points) is some(piece) {
      furniture.push(piece)
    } else if points[0] != points[1] {
      walls.push(Segment { from: points[0], to: points[1] })
    }
  }

  Plan {
    unit: "units",
    floor: floor else panic("the floor is a square"),
    walls,
    furniture,
    doors: [],
    exits: List.filled_by(rng.between(1, 4), i => Exit {
      name: "E{i}",
      at: Point(low + rng.below(steps + 1) * step, low + rng.below(steps + 1) * step),
    }),
    rooms: [],
    limit: step * rng.between(1, steps),
    limit_closed: step * rng.between(1, steps),
    spacing: step * rng.between(3, 8),
  }
}
