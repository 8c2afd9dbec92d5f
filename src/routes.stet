// The shortest routes from every corner to its two nearest exits.
import masks
import ./geometry { Coordinate, Point }
import ./lengths { Ticks, ticks_per_unit }
import ./scenes { Scene }
import ./sight_lines { SightLines, each_bit, group_size }
import ./walks { Choices, ExitId, Walk }

// The places are the exits, in the plan's order, and then the corners. Each has its own choices.
pub type Routes { pub readonly places: List<Point>, pub readonly choices: List<Choices> }

// A walk that's waiting to be extended, and the position of the place where it starts.
type Lead { length: Ticks, exit: ExitId, place: u32 }

fn is_shorter(first: Lead, second: Lead) -> Bool { first.length < second.length }

// A group's places and what their choices say, in rows for `could_gain`. Lengths are in units, and
// a little too long.
type Targets {
  x: [Coordinate; group_size] = [0; group_size],
  y: [Coordinate; group_size] = [0; group_size],
  best_exit: [u32; group_size] = [0; group_size],
  best: [F32; group_size] = [0.0; group_size],
  backup: [F32; group_size] = [0.0; group_size],
}

// The lanes for which going to `at` and on from there might be of use, if nothing is in the way.
inline fn Targets.could_gain(self, at: Point, exit: ExitId, onward: F32) -> u16 {
  masks.bitmask_x16(lane => {
    (best, backup) = (@best[lane], @backup[lane])
    spare = (if @best_exit[lane] == exit { best } else { backup }) - onward
    (across, up) = (F32(@x[lane] - at.x), F32(@y[lane] - at.y))
    (spare > 0.0) & (across * across + up * up < spare * spare)
  })
}

inline fn Targets.update(edit self, lane: Int, choices: Choices) {
  best = choices.ranked(0) else panic("a walk was just kept")
  (@best_exit[lane], @best[lane]) = (best.exit, generous_units(best.length))
  if choices.ranked(1) is some(backup) { @backup[lane] = generous_units(backup.length) }
}

inline fn units(length: Ticks) -> F32 { F32(length) / F32(ticks_per_unit) }

// The margin is more than the floats' rounding, so `could_gain` never misses a shorter walk.
inline fn generous_units(length: Ticks) -> F32 { units(length) * 1.000002 }

// This is Dijkstra's search, run outward from all the exits at once.
pub simd fn Routes.new(scene: Scene, lines: SightLines) -> Routes {
  places = scene.places.map(place => place.at)
  var choices = List.filled(places.size, Choices()), frontier = Heap<Lead>()
  for index in 0..scene.exit_count {
    exit = u32(index)
    _ = choices[exit].offer(Walk { length: 0, exit, via: exit })
    frontier.push(Lead { length: 0, exit, place: exit }, is_shorter)
  }

  // An exit can be seen from both sides of its wall, so no route may go on through one.
  var groups = List.filled(places.size.ceil_div(group_size), Targets {})
  for place in scene.exit_count..places.size {
    edit targets = groups[place / group_size]
    lane = place % group_size
    (targets.x[lane], targets.y[lane]) = (places[place].x, places[place].y)
    (targets.best[lane], targets.backup[lane]) = (F32.infinity(), F32.infinity())
  }

  while frontier.pop(is_shorter) is some(lead) {
    Lead { length, exit, place } = lead
    if choices[place].to(exit)?.length != length { continue }  // It has since been beaten.

    (at, onward) = (places[place], units(length))
    lines.each_group(place, (group, seen) => {
      each_bit(seen & groups[group].could_gain(at, exit, onward), lane => {
        neighbor = group * group_size + lane
        longer = length + lengths.between(places[neighbor], at)
        if choices[neighbor].offer(Walk { length: longer, exit, via: place }) {
          groups[group].update(lane, choices[neighbor])
          frontier.push(Lead { length: longer, exit, place: u32(neighbor) }, is_shorter)
        }
      })
    })
  }

  Routes { places, choices }
}

// The points of a walk, from its start, by each corner where it turns, to its exit.
pub fn Routes.follow(self, start: Point, walk: Walk) -> List<Point> {
  var points: List<Point> = [start], place = walk.via
  loop {
    points.push(@places[place])
    if place == walk.exit { return points }
    onward = @choices[place].to(walk.exit) else panic("a walk is kept once others build on it")
    place = onward.via
  }
}
