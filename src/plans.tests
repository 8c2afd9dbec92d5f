import ./plain { wall }

pub const bare_floor = "floor 0,0 10,8\nexit West 0,4\nlimit 20\ngrid 2\n"

test "a plan with every kind of line" {
  plan = read("""
    # A door may come before its wall.
    door 5,2 5,4
    unit ft
    floor 0,0 10,0 10,8 0,8
    wall 5,0 5,6 5,6 8,6  # the office
    furniture 1,1 2,3

    exit Main hall 0,4
    exit Stair 6,6
    limit 20
    limit-closed 30
    grid 2
    """)
  expect plan.unit == "ft"
  expect plan.walls == [wall(5, 6, 8, 6), wall(5, 0, 5, 2), wall(5, 4, 5, 6)]
  expect plain.barriers(plan).size == 4 + 3 + 4
  expect plan.exits
    == [Exit { name: "Main hall", at: Point(0, 4) }, Exit { name: "Stair", at: Point(6, 6) }]
  expect (plan.limit, plan.limit_closed, plan.spacing) == (20, 30, 2)
}

test "one limit serves for both, and a file from Windows is read too" {
  expect read(bare_floor).limit_closed == 20
  expect read("\u{feff}" + bare_floor.replace("\n", "\r\n")) == read(bare_floor)
}

pub fn complaint(text: Str) -> Text {
  _ = read(text) catch mistake { return "{mistake.line else 0}: {mistake.message}" }
  "no mistake"
}

pub fn complaint_about(lines: Str) -> Text { complaint(bare_floor + lines) }

test complaint_about {
  "wall 1,1 2.5,3"             => "5: expected a point as two whole numbers, such as 1200,-350, but found \"2.5,3\""
  "wall 1,1 2"                 => "5: expected a point as two whole numbers, such as 1200,-350, but found \"2\""
  "wall 1,1 1,-1000000001"     => "5: a coordinate must be within 1,000,000,000 of zero"
  "wall 1,1 1000000001,1"      => "5: a coordinate must be within 1,000,000,000 of zero"
  "wall 1,1 1,1"               => "5: a wall needs at least two different points"
  "furniture 1,1 3,3 3,1 1,3"  => "5: an outline must enclose an area, and not touch or cross itself"
  "door 1,1"                   => "5: a door needs two different points"
  "door 0,1 0,2"               => "5: a door can't be on the floor's outline: if it's a way out, make it an exit"
  "door 4,1 4,2\nwall 5,0 5,8" => "5: a door must lie exactly along a wall, or span a gap between walls"
  "exit"                       => "5: exit needs a name and a point"
  "exit 1,1"                   => "5: exit needs a name"
  "exit A\u{1b}[2J 1,1"        => "5: a name can't have control characters"
  "exit West 1,1"              => "5: another exit has the same name or the same place"
  "exit Twin 0,4"              => "5: another exit has the same name or the same place"
  "exit East 11,4"             => "5: an exit must be on the floor's outline, or inside it"
  "wall 0,4 5,4"               => "2: an exit can't be on a joint between walls: put it in the middle of its doorway"
  "limit 30"                   => "5: limit is given twice"
  "limit-closed 0"             => "5: limit-closed needs one whole number, from 1 to 1,000,000,000,000"
  "wal 1,1 2,2"                => "5: \"wal\" isn't one of unit, floor, wall, furniture, door, exit, room, limit, limit-closed and grid"
}

test "a plan needs a floor, an exit, a limit and a grid" {
  keyword = each("floor", "exit", "limit", "grid")
  expect complaint(bare_floor.replace(keyword, "#")) == "0: the plan has no {keyword} line"
}
