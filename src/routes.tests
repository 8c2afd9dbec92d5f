import random
import ./plain { wall }
import ./sketches { Scale }

type WallCount = Int where 0 <= it <= 14
type ExitCount = Int where 1 <= it <= 4

test "routes match a separate search for each exit" (
  seed: u32,
  scale: Scale,
  wall_count: WallCount,
  exit_count: ExitCount,
) {
  var rng = random.new(seed)
  walls = sketches.any_walls(edit rng, scale, wall_count)
  exits = List.filled_by(exit_count, _ => sketches.any_point(edit rng, scale))
  scene = Scene(walls, [], exits)
  routes = Routes(scene, SightLines(scene))
  searches = exits.map(exit => plain.corner_walks(walls, exit))
  for place in exit_count..routes.places.size {
    corner = scene.places[place]
    by_exit = searches.map(reached => reached.first_where(((other, _)) => other == corner)?.1)
    for closed in plain.closures(exit_count) {
      found = routes.choices[place].shortest(closed)
      expect found?.length == plain.shortest(by_exit, closed)

      walk = found else continue
      points = routes.follow(corner.at, walk)
      legs = List.filled_by(points.size - 1, i => lengths.between(points[i], points[i + 1]))
      expect points.last() == exits[walk.exit] and legs.sum() == walk.length
    }
  }
}

test "an exit in a wall isn't a way through it" {
  room = geometry.edges([Point(0, 0), Point(9, 0), Point(9, 9), Point(0, 9)])
  walls = room + [wall(4, 0, 4, 9), wall(9, 5, 7, 5)]
  scene = Scene(walls, [], [Point(0, 5), Point(4, 5)])
  routes = Routes(scene, SightLines(scene))
  tip = routes.places.find(Point(7, 5)) else panic("it's a corner")
  expect routes.choices[tip].shortest(none) == Walk { length: 3 * 1024, exit: 1, via: 1 }
  expect routes.choices[tip].shortest(1) is none
}
