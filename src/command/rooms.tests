// What the command says of named rooms.
import server/scenarios { CommandResult, read_file, run_command }
import ../main { open_floor, refusal, with_tool }

const long_corridor = "floor 0,0 20,2\nexit West 0,1\nexit East 20,1\nlimit 5\ngrid 2\n"

test "a room with no colon, or with another's name, is refused" with scenarios {
  with_tool(() => {
    expect run_command(
      "",
      input: open_floor + "room Store room: 0,0 4,4\nroom Store  room: 4,0 8,4\n",
    ) == refusal("line 7: another room has the same name")
    expect run_command("", input: open_floor + "room Store 0,0 4,4 limit 3\n")
      == refusal("line 6: room needs a name, and then a colon")
  })
}

test "the first room with no sampled point is refused, unless the floor has none" with scenarios {
  text = """
    unit mm
    floor 0,0 12000,8000
    wall 600,0 600,3000 1400,3000 1400,0
    exit Front 0,6000
    exit Yard 12000,4000
    room Hall: 0,0 12000,8000
    room Cupboard: 600,0 1400,3000
    limit 30000
    grid 1000

    """
  with_tool(() => {
    expect run_command(each("", "--svg new.svg"), input: text + each("", "room Away: -9,-9 -5,-5"))
      == refusal("line 7: no point of the grid is on open floor in this room: space it closer")
    expect read_file("new.svg") is none
    expect run_command("", input: text + "furniture 0,0 12000,8000")
      == refusal("no point of the grid is on open floor: space it closer")
    expect run_command("", input: text.replace("grid 1000", "grid 500")).exit_code == 1
  })
}

test "a room's limit may be above the floor's, and may be for just one kind of check"
    with scenarios {
  text = long_corridor + """
    limit-closed 14
    room Hall: 6,0 14,2 limit-closed 13 limit 9
    room Porch: 0,0 6,2 limit-closed 19
    room East: 14,0 20,2 limit 19
    """
  expected = """
    Room   Check           Limit  Longest  Over limit  Unreachable  Result
    Hall   All exits open      9        9           0            0  pass
    Hall   West closed        13       13           0            0  pass
    Porch  All exits open      5        5           0            0  pass
    Porch  West closed        19       19           0            0  pass
    East   All exits open     19        5           0            0  pass
    East   East closed        19       19           0            0  pass

    Check           Limit  Longest  Over limit  Unreachable  Result
    All exits open   5-19        9           0            0  pass
    West closed     13-19       19           0            0  pass
    East closed     13-19       19           0            0  pass

    PASS: 10 points sampled, 2 units apart.

    """
  with_tool(() => {
    expect run_command("--summary", input: text) == CommandResult { stdout: expected }
  })
}

test "rooms may overlap, and each has the points on its outline" with scenarios {
  text = """
    room Tenant 1,2: -5,-5 25,5
    room Store: 6,0 14,2 limit 30
    room  Gas   cage : 7,1 9,1 8,5 limit-closed 12 limit 7 # two points on its outline
    limit-closed 19

    """
    + long_corridor
  expected = """
    Room        Check           Limit  Longest  Over limit  Unreachable  Result
    Tenant 1,2  All exits open   5-30        9           1            0  FAIL
    Tenant 1,2  West closed     12-30       19           1            0  FAIL
    Store       All exits open   7-30        9           1            0  FAIL
    Store       West closed     12-30       13           1            0  FAIL
    Gas cage    All exits open      7        9           1            0  FAIL
    Gas cage    West closed        12       13           1            0  FAIL

    Check           Limit  Longest  Over limit  Unreachable  Result
    All exits open   5-30        9           1            0  FAIL
    West closed     12-30       19           1            0  FAIL
    East closed     12-30       19           0            0  pass

    FAIL in 2 of 3 checks: 10 points sampled, 2 units apart.

    """
  with_tool(() => {
    expect run_command("--summary", input: text) == CommandResult { exit_code: 1, stdout: expected }
  })
}

test "a room that fails by its own limit has its longest walk shown" with scenarios {
  text = """
    floor 0,0 12,4
    wall 4,0 4,4
    door 4,3 4,4
    exit East 12,3
    exit South 9,0
    limit 20
    grid 2
    room Boiler room: 0,0 4,4 limit 9 limit-closed 12
    room Office: 4,0 12,4
    """
  expected = """
    All exits open
      longest walk  10 units to South: 1,1 > 4,3 > 9,0
      over limit    1,1, up to 10 units

    East closed
      longest walk  10 units to South: 1,1 > 4,3 > 9,0

    South closed
      longest walk  12 units to East: 1,1 > 4,3 > 12,3

    Boiler room: All exits open
      longest walk  10 units to South: 1,1 > 4,3 > 9,0

    Room         Check           Limit  Longest  Over limit  Unreachable  Result
    Boiler room  All exits open      9       10           1            0  FAIL
    Boiler room  South closed       12       12           0            0  pass
    Office       All exits open     20        5           0            0  pass
    Office       South closed       20        8           0            0  pass

    Check           Limit  Longest  Over limit  Unreachable  Result
    All exits open   9-20       10           1            0  FAIL
    East closed     12-20       10           0            0  pass
    South closed    12-20       12           0            0  pass

    FAIL in 1 of 3 checks: 12 points sampled, 2 units apart.

    """
  with_tool(() => {
    expect run_command("", input: text) == CommandResult { exit_code: 1, stdout: expected }
  })
}

test "a room's worst check has the most unreachable, and a sealed room has no walk" with scenarios {
  text = """
    floor 0,0 20,2
    wall 4,0 4,2
    wall 6,0 6,2
    exit Front 20,1
    exit Side 16,2
    exit Yard 0,1
    limit 15
    limit-closed 10
    grid 2
    room Void: 4,0 6,2 limit 100
    room Wing: 2,0 10,2
    """
  expected = """
    All exits open
      longest walk  10 units to Side: 7,1 > 16,2
      unreachable   5,1

    Front closed
      longest walk  10 units to Side: 7,1 > 16,2
      unreachable   5,1

    Side closed
      longest walk  13 units to Front: 7,1 > 20,1
      unreachable   5,1
      over limit    7,1 to 9,1 (2 points), up to 13 units

    Yard closed
      longest walk  10 units to Side: 7,1 > 16,2
      unreachable   1,1 to 5,1 (3 points)

    Wing: All exits open
      longest walk  10 units to Side: 7,1 > 16,2

    Wing: Yard closed
      longest walk  10 units to Side: 7,1 > 16,2

    Room  Check            Limit  Longest  Over limit  Unreachable  Result
    Void  All exits open     100        -           0            1  FAIL
    Void  Front closed       100        -           0            1  FAIL
    Wing  All exits open  15-100       10           0            1  FAIL
    Wing  Yard closed     10-100       10           0            2  FAIL

    Check            Limit  Longest  Over limit  Unreachable  Result
    All exits open  15-100       10           0            1  FAIL
    Front closed    10-100       10           0            1  FAIL
    Side closed     10-100       13           2            1  FAIL
    Yard closed     10-100       10           0            3  FAIL

    FAIL in 4 of 4 checks: 10 points sampled, 2 units apart.

    """
  with_tool(() => {
    expect run_command("", input: text) == CommandResult { exit_code: 1, stdout: expected }
  })
}

test "a line of failing points runs on across rooms" with scenarios {
  text = """
    unit m
    floor 0,0 20,2
    exit West 0,1
    exit East 20,2
    limit 6
    limit-closed 20
    grid 2
    room Lab: 2,0 6,2 limit 4 limit-closed 16
    room Desk: 8,0 10,2
    """
  expected = """
    All exits open
      longest walk  10 m to East: 11,1 > 20,2
      over limit    5,1 to 13,1 (5 points), up to 10 m

    West closed
      longest walk  20 m to East: 1,1 > 20,2
      over limit    3,1, up to 18 m

    East closed
      longest walk  19 m to West: 19,1 > 0,1

    Lab: All exits open
      longest walk  5 m to West: 5,1 > 0,1

    Lab: West closed
      longest walk  18 m to East: 3,1 > 20,2

    Desk: All exits open
      longest walk  9 m to West: 9,1 > 0,1

    Room  Check           Limit  Longest  Over limit  Unreachable  Result
    Lab   All exits open      4        5           1            0  FAIL
    Lab   West closed        16       18           1            0  FAIL
    Desk  All exits open      6        9           1            0  FAIL
    Desk  West closed        20       12           0            0  pass

    Check           Limit  Longest  Over limit  Unreachable  Result
    All exits open    4-6       10           5            0  FAIL
    West closed     16-20       20           1            0  FAIL
    East closed     16-20       19           0            0  pass

    FAIL in 2 of 3 checks: 10 points sampled, 2 m apart.

    """
  with_tool(() => {
    expect run_command("", input: text) == CommandResult { exit_code: 1, stdout: expected }
  })
}

test "a room's limits hold on an L-shaped floor with slanted furniture" with scenarios {
  text = """
    unit mm
    floor 0,0 12000,0 12000,4000 6000,4000 6000,8000 0,8000
    furniture 2500,2200 4700,2600 3300,4400
    wall 8000,0 8000,4000
    door 8000,2700 8000,3600
    exit Yard 12000,700
    exit Stair 1300,8000
    limit 8000
    limit-closed 7500
    grid 2000
    room Plant: 8000,0 12000,4000 limit 3000 limit-closed 12000
    """
  expected = """
    All exits open
      longest walk  7921 mm to Yard: 5000,1000 > 8000,2700 > 12000,700
      over limit    9000,1000, up to 3015 mm
      over limit    9000,3000, up to 3781 mm

    Yard closed
      longest walk  12003 mm to Stair: 11000,1000 > 6000,4000 > 1300,8000
      over limit    5000,1000 to 7000,1000 (2 points), up to 9028 mm
      over limit    11000,1000, up to 12003 mm
      over limit    7000,3000, up to 7583 mm

    Stair closed
      longest walk  12679 mm to Yard: 1000,7000 > 6000,4000 > 12000,700
      over limit    1000,1000 to 5000,1000 (3 points), up to 11676 mm
      over limit    1000,3000, up to 11695 mm
      over limit    1000,5000 to 5000,5000 (3 points), up to 11848 mm
      over limit    1000,7000 to 5000,7000 (3 points), up to 12679 mm

    Plant: All exits open
      longest walk  3781 mm to Yard: 9000,3000 > 12000,700

    Plant: Yard closed
      longest walk  12003 mm to Stair: 11000,1000 > 6000,4000 > 1300,8000

    Room   Check           Limit  Longest  Over limit  Unreachable  Result
    Plant  All exits open   3000     3781           2            0  FAIL
    Plant  Yard closed     12000    12003           1            0  FAIL

    Check                Limit  Longest  Over limit  Unreachable  Result
    All exits open   3000-8000     7921           2            0  FAIL
    Yard closed     7500-12000    12003           4            0  FAIL
    Stair closed    7500-12000    12679          10            0  FAIL

    FAIL in 3 of 3 checks: 17 points sampled, 2000 mm apart.

    """
  with_tool(() => {
    expect run_command("", input: text) == CommandResult { exit_code: 1, stdout: expected }
  })
}
