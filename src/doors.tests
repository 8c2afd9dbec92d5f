import ./plain { wall }

fn after_cut(take walls: List<Segment>, door: Segment) -> List<Segment> {
  cut(edit walls, door)
  walls
}

test "a door opens every wall that it lies along" {
  expect after_cut([wall(9, 0, 0, 0)], wall(2, 0, 4, 0)) == [wall(0, 0, 2, 0), wall(4, 0, 9, 0)]
  expect after_cut([wall(0, 6, 6, 0)], wall(2, 4, 0, 6)) == [wall(2, 4, 6, 0)]
  expect after_cut([wall(0, 0, 0, 3), wall(0, 3, 0, 4), wall(0, 4, 0, 9)], wall(0, 2, 0, 5))
    == [wall(0, 0, 0, 2), wall(0, 5, 0, 9)]
}

test "a door leaves other walls whole" {
  other = each(wall(3, -1, 3, 1), wall(0, 1, 9, 1), wall(4, 0, 9, 0), wall(0, 0, 2, 0))
  expect after_cut([other], wall(2, 0, 4, 0)) == [other]
}
