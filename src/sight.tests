import ./plain { wall }

fn place(walls: [Segment], at: Point) -> Corner {
  Corner.among(walls, at) else Corner.in_the_open(at)
}

// Whether the line is clear, which mustn't depend on its direction.
fn sees(walls: [Segment], line: Segment) -> Bool {
  (from, to) = (place(walls, line.from), place(walls, line.to))
  expect plain.is_clear(walls, from, to) == plain.is_clear(walls, to, from)
  plain.is_clear(walls, from, to)
}

fn box(x1: Int, y1: Int, x2: Int, y2: Int) -> List<Segment> {
  geometry.edges([Point(x1, y1), Point(x2, y1), Point(x2, y2), Point(x1, y2)])
}

test "a line can't cross a wall, but may brush its end or run along it" {
  walls = [wall(2, 0, 2, 4)]
  expect not sees(walls, wall(0, 1, 4, 3))
  expect sees(walls, wall(0, 4, 4, 4))
  expect sees(walls, wall(2, -1, 2, 5))
  expect sees(walls, wall(2, 0, 2, 4))
}

test "no line slips through a joint" {
  expect not sees([wall(2, 0, 2, 2), wall(2, 2, 2, 4)], wall(0, 2, 4, 2))
  expect not sees([wall(2, 0, 2, 2), wall(2, 2, 0, 2)], wall(1, 1, 3, 3))
  expect not sees(box(0, 0, 2, 2) + box(2, 2, 4, 4), wall(0, 4, 4, 0))
}

test "a line that runs along a wall can't change sides" {
  zigzag = [wall(2, 3, 2, 0), wall(2, 0, 5, 0), wall(5, 0, 5, -3)]
  expect not sees(zigzag, wall(0, 0, 7, 0))
  expect not sees(zigzag, wall(2, 0, 5, 0))

  // A branch blocks only the side that it's on.
  expect sees([wall(0, 0, 6, 0), wall(2, 0, 2, 3)], wall(0, 0, 6, 0))
  expect not sees([wall(0, 0, 6, 0), wall(2, 0, 2, 3), wall(4, 0, 4, -3)], wall(0, 0, 6, 0))
}

test "there's no way between things that stand flush" {
  expect not sees(box(0, 0, 2, 2) + box(2, 0, 4, 2), wall(2, -1, 2, 3))
  expect sees(box(0, 0, 2, 2) + box(3, 0, 4, 2), wall(2, -1, 2, 3))
}

test "a line may follow a desk's edge, but not its diagonal" {
  expect sees(box(0, 0, 4, 2), wall(0, 0, 4, 0))
  expect not sees(box(0, 0, 4, 2), wall(0, 0, 4, 2))
}

test "a corner is where walls leave more than a half turn open" {
  origin = Point(0, 0)
  expect Corner.among([wall(0, 0, 0, 3), wall(2, 0, 0, 0), wall(0, 0, 1, 1)], origin)
    == Corner { at: origin, first: Point(2, 0), last: Point(0, 3) }
  expect Corner.among([wall(0, 0, 2, 0), wall(0, 0, 5, 0)], origin) is not none
  expect Corner.among([wall(0, 0, 2, 0), wall(-2, 0, 0, 0)], origin) is none
  expect Corner.among([wall(-2, 0, 2, 0), wall(0, 0, 0, 2)], origin) is none
  expect Corner.among([wall(0, 0, 2, 0), wall(0, 0, -1, 2), wall(0, 0, -1, -2)], origin) is none
}
