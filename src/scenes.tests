import random
import ./sketches { Scale }

type WallCount = Int where 0 <= it <= 40

test "every corner is found, once" (seed: u32, scale: Scale, count: WallCount) {
  var rng = random.new(seed)
  walls = sketches.any_walls(edit rng, scale, count)
  furniture = List.filled_by(rng.below(4), _ => sketches.any_outline(edit rng, scale, 5))
  barriers = walls + furniture.flat_map(piece => copy piece.edges)
  ends = Set.of(barriers.flat_map(wall => copy [wall.from, wall.to][..])).keys()
  bounds = each(sketches.extent(scale), sketches.any_outline(edit rng, scale, 2).bounds)
  expected = ends.filter(end => bounds.has(end)).filter_map(end => Corner.among(barriers, end))
  corners = Scene(bounds, walls, furniture, []).places
  expect corners.size == expected.size and expected.all(corner => corners.has(corner))
}

test "a place is enclosed if it's in furniture, or on it and facing in" {
  room = Bounds { low: Point(0, 0), high: Point(9, 9) }
  ell = [Point(1, 1), Point(7, 1), Point(7, 4), Point(4, 4), Point(4, 7), Point(1, 7)]
  piece = Outline.of(each(copy ell[..], ell.reversed())) else panic("it's an outline")
  scene =
    Scene(room, geometry.edges(room.corners()), [piece], [Point(2, 2), Point(7, 1), Point(6, 6)])
  var enclosed = List<Point>()
  for number, place in scene.places {
    if scene.is_enclosed[number] { enclosed.push(place.at) }
  }

  expect enclosed == [Point(2, 2), Point(7, 1), Point(4, 4)]
  expect scene.walls[scene.first_solid..].has(Segment { from: Point(7, 1), to: Point(1, 1) })
}

// A beam's work grows steeply with what's in a strip, so the strips mustn't be spread any wider.
test "nothing beyond the floor and its exits is searched" (seed: u32, scale: Scale) {
  var rng = random.new(seed)
  plan = sketches.any_plan(edit rng, scale, 20)
  Bounds { low, high } =
    Bounds.around(plan.floor.edges.map(edge => edge.to) + plan.exits.map(exit => exit.at))
  scene = Scene.of(plan)
  (columns, rows) = (scene.filing(:x).strips, scene.filing(:y).strips)
  expect Point(columns.edge(0), rows.edge(0)) == low
  expect Point(columns.edge(columns.count), rows.edge(rows.count)) == high
  for place in scene.places { expect Bounds { low, high }.has(place.at) }
  for Segment { from, to } in scene.walls {
    expect max(from.x, to.x) >= low.x and min(from.x, to.x) <= high.x
    expect max(from.y, to.y) >= low.y and min(from.y, to.y) <= high.y
  }
}

test "z order takes a bit from each coordinate in turn" (point: Point) {
  (x, y) = (point.x + max_coordinate, point.y + max_coordinate)
  var position = 0
  for bit in 0..31 {
    position |= (Int((x >> bit) & 1) | (Int((y >> bit) & 1) << 1)) << (2 * bit)
  }

  expect z_order(point) == position and from_z_order(position) == point
}
