import random
import ./plain { wall }
import ./plans
import ./sketches { Scale }

type WallCount = Int where 0 <= it <= 14
type ExitCount = Int where 1 <= it <= 4

test "routes match a separate search for each exit" (
  seed: u32,
  scale: Scale,
  wall_count: WallCount,
  exit_count: ExitCount,
) {
  var rng = random.new(seed)
  walls = sketches.any_walls(edit rng, scale, wall_count)
  exits = List.filled_by(exit_count, _ => sketches.any_point(edit rng, scale))
  scene = Scene(sketches.extent(scale), walls, [], exits)
  routes = Routes(scene)
  searches = exits.map(exit => plain.corner_walks(walls, exit))
  for place in exit_count..routes.places.size {
    corner = scene.places[place]
    by_exit = searches.map(reached => reached.first_where(((other, _)) => other == corner)?.1)
    for closed in plain.closures(exit_count) {
      found = routes.choices[place].shortest(closed)
      expect found?.length == plain.shortest(by_exit, closed)

      walk = found else continue
      points = routes.follow(corner.at, walk)
      expect points.last() == exits[walk.exit] and plain.route_length(points) == walk.length
    }
  }
}

test "an exit in a wall isn't a way through it" {
  room = geometry.Bounds { low: Point(0, 0), high: Point(9, 9) }
  walls = geometry.edges(room.corners()) + [wall(4, 0, 4, 9), wall(9, 5, 7, 5)]
  scene = Scene(room, walls, [], [Point(0, 5), Point(4, 5)])
  routes = Routes(scene)
  tip = routes.places.find(Point(7, 5)) else panic("it's a corner")
  expect routes.choices[tip].shortest(none) == Walk { length: 3 * 1024, exit: 1, via: 1 }
  expect routes.choices[tip].shortest(1) is none
}

// The plain search, which tries every neighbor of every corner.
fn plain_choices(scene: Scene) -> List<Choices> {
  var choices = List.filled(scene.places.size, Choices()), frontier = Heap<Lead>()
  for index in 0..scene.exit_count {
    exit = u32(index)
    _ = choices[exit].offer(Walk { length: 0, exit, via: exit })
    frontier.push(Lead { length: 0, exit, place: exit }, is_shorter)
  }

  while frontier.pop(is_shorter) is some(Lead { length, exit, place }) {
    if choices[place].to(exit)?.length != length { continue }

    for neighbor in scene.exit_count..scene.places.size {
      (from, to) = (scene.places[place], scene.places[neighbor])
      if neighbor == place or not plain.is_clear(scene.walls, from, to) { continue }

      walk = Walk { length: length + lengths.between(from.at, to.at), exit, via: place }
      if choices[neighbor].offer(walk) {
        frontier.push(Lead { length: walk.length, exit, place: u32(neighbor) }, is_shorter)
      }
    }
  }

  choices
}

fn expect_plain_routes(scene: Scene) {
  expected = plain_choices(scene)
  single = Routes.by_single_search(scene)
  expect single.choices == expected and single.forks.is_empty()

  // A search by regions may only differ in where it turns at a fork.
  routes = Routes.by_regions(scene, group_size)
  for place, choices in routes.choices {
    for rank in 0..2 {
      (found, wanted) = (choices.ranked(rank), expected[place].ranked(rank))
      expect found?.length == wanted?.length and found?.exit == wanted?.exit

      walk = Walk { ..(found else break), via: u32(place) }
      start = routes.places[place]
      expect routes.pass_a_fork(walk) or routes.follow(start, walk) == single.follow(start, walk)
    }
  }
}

test "both searches keep the very same walks as the plain one" (seed: u32, scale: Scale) {
  var rng = random.new(seed)
  expect_plain_routes(Scene.of(sketches.any_open_plan(edit rng, scale)))
}

test "both searches keep the plain one's walks on a symmetrical floor, which is full of ties" {
  desks = List.filled_by(
    25,
    i => "furniture {2 + i % 5 * 6},{2 + i / 5 * 6} {4 + i % 5 * 6},{4 + i / 5 * 6}",
  )
  exits = each("exit S 15,0", "exit S 15,0\nexit N 15,30", "exit S 15,0\nexit W 0,15\nexit E 30,15")
  scene = Scene.of(
    plans.read(
      "floor 0,0 30,30\nlimit 9\ngrid 1\nwall 15,6 15,7\nwall 5,15 6,15\n{exits}\n{desks.join("\n")}"
    )
  )
  expect_plain_routes(scene)
  expect Routes.by_regions(scene, group_size).forks.is_empty() == (scene.exit_count > 1)
}
