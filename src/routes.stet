// The shortest routes from every corner to its two nearest exits.
import ./geometry { Point }
import ./lengths
import ./scenes { Scene }
import ./sight { Corner }
import ./sight_lines { SightLines, each_bit, group_size }
import ./walks { Choices, Walk }

// The places are the exits, in the plan's order, and then the corners. Each has its own choices.
pub type Routes { pub readonly places: List<Corner>, pub readonly choices: List<Choices> }

// A walk, and the position of the place where it starts.
pub data Lead { place: u32, walk: Walk }

fn is_shorter(first: Lead, second: Lead) -> Bool { first.walk.length < second.walk.length }

// This is Dijkstra's search, run outward from all the exits at once.
pub fn Routes.new(scene: Scene, lines: SightLines) -> Routes {
  places = scene.places
  var choices = List.filled(places.size, Choices()), frontier = Heap<Lead>()
  for index in 0..scene.exit_count {
    exit = u32(index)
    walk = Walk { length: 0, exit, via: exit }
    _ = choices[exit].offer(walk)
    frontier.push(Lead { place: exit, walk }, is_shorter)
  }

  while frontier.pop(is_shorter) is some(lead) {
    Lead { place, walk } = lead
    if choices[place].to(walk.exit) != walk { continue }  // It has since been beaten.

    lines.each_group(place, (group, seen) => each_bit(seen, lane => {
      neighbor = group * group_size + lane

      // An exit can be seen from both sides of its wall, so no route may go on through one.
      if neighbor < scene.exit_count { return }

      leg = lengths.between(places[neighbor].at, places[place].at)
      longer = Walk { length: walk.length + leg, exit: walk.exit, via: place }
      if choices[neighbor].offer(longer) {
        frontier.push(Lead { place: u32(neighbor), walk: longer }, is_shorter)
      }
    }))
  }

  Routes { places, choices }
}

// The points of a walk, from its start, by each corner where it turns, to its exit.
pub fn Routes.follow(self, start: Point, walk: Walk) -> List<Point> {
  var points: List<Point> = [start], place = walk.via
  loop {
    points.push(@places[place].at)
    if place == walk.exit { return points }
    onward = @choices[place].to(walk.exit) else panic("a walk is kept once others build on it")
    place = onward.via
  }
}
