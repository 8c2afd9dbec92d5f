// What --metres changes.
import server/scenarios { CommandResult, read_file, run_command, write_file }
import ../main { open_floor, refusal, with_tool }

test "--metres converts each walk, limit and spacing, and no coordinate" with scenarios {
  text = """
    unit mm
    floor 0,0 12000,4000
    wall 4000,0 4000,4000
    door 4000,3100 4000,3900
    exit East 12000,3100
    exit South 8700,0
    limit 20000
    grid 2000
    room Boiler room: 0,0 4000,4000 limit 9000 limit-closed 12000
    """
  expected = """
    All exits open
      longest walk  9.3 m to South: 1000,1000 > 4000,3100 > 8700,0
      over limit    1000,1000, up to 9.3 m

    East closed
      longest walk  9.3 m to South: 1000,1000 > 4000,3100 > 8700,0

    South closed
      longest walk  11.7 m to East: 1000,1000 > 4000,3100 > 12000,3100

    Boiler room: All exits open
      longest walk  9.3 m to South: 1000,1000 > 4000,3100 > 8700,0

    Room         Check           Limit  Longest  Over limit  Unreachable  Result
    Boiler room  All exits open    9.0      9.3           1            0  FAIL
    Boiler room  South closed     12.0     11.7           0            0  pass

    Check               Limit  Longest  Over limit  Unreachable  Result
    All exits open   9.0-20.0      9.3           1            0  FAIL
    East closed     12.0-20.0      9.3           0            0  pass
    South closed    12.0-20.0     11.7           0            0  pass

    FAIL in 1 of 3 checks: 12 points sampled, 2.0 m apart.

    """
  with_tool(() => {
    expect run_command("--metres", input: text) == CommandResult { exit_code: 1, stdout: expected }
  })
}

test "limits and the spacing are exact in metres" with scenarios {
  text = """
    unit mm
    floor 0,0 30000,2500
    exit West 0,1250
    exit East 25300,2500
    limit 22860
    limit-closed 45000
    grid 250
    room Lab: 0,0 6000,2500 limit 7005 limit-closed 30500
    """
  expected = """
    Room  Check           Limit  Longest  Over limit  Unreachable  Result
    Lab   All exits open  7.005      6.0           0            0  pass
    Lab   West closed      30.5     25.3           0            0  pass

    Check                 Limit  Longest  Over limit  Unreachable  Result
    All exits open  7.005-22.86     12.7           0            0  pass
    West closed       30.5-45.0     25.3           0            0  pass
    East closed       30.5-45.0     29.9           0            0  pass

    PASS: 1,200 points sampled, 0.25 m apart.

    """
  with_tool(() => {
    expect run_command("--metres --summary", input: text) == CommandResult { stdout: expected }
  })
}

test "a plan in centimetres can be given in metres" with scenarios {
  text = """
    unit cm
    floor 0,0 2000,200
    exit West 23,0
    exit East 1703,200
    limit 705
    limit-closed 2000
    grid 200
    """
  expected = """
    All exits open
      longest walk  8.1 m to East: 900,100 > 1703,200
      over limit    900,100, up to 8.1 m

    West closed
      longest walk  16.1 m to East: 100,100 > 1703,200

    East closed
      longest walk  18.8 m to West: 1900,100 > 23,0

    Check           Limit  Longest  Over limit  Unreachable  Result
    All exits open   7.05      8.1           1            0  FAIL
    West closed      20.0     16.1           0            0  pass
    East closed      20.0     18.8           0            0  pass

    FAIL in 1 of 3 checks: 10 points sampled, 2.0 m apart.

    """
  with_tool(() => {
    write_file("floor.plan", text)
    expect run_command("floor.plan --metres") == CommandResult { exit_code: 1, stdout: expected }
  })
}

test "in metres, a room that nobody can get out of still has no longest walk" with scenarios {
  text = """
    unit mm
    floor 0,0 12000,1000
    wall 1000,0 1000,1000
    exit Front 12000,500
    exit Side 1540,0
    limit 10000
    grid 1000
    room Void: 0,0 1000,1000
    room Porch: 11000,0 12000,1000
    """
  expected = """
    Room   Check           Limit  Longest  Over limit  Unreachable  Result
    Void   All exits open   10.0        -           0            1  FAIL
    Void   Front closed     10.0        -           0            1  FAIL
    Porch  All exits open   10.0      0.5           0            0  pass
    Porch  Front closed     10.0     10.0           0            0  pass

    Check           Limit  Longest  Over limit  Unreachable  Result
    All exits open   10.0      5.0           0            1  FAIL
    Front closed     10.0     10.0           0            1  FAIL
    Side closed      10.0     10.5           1            1  FAIL

    FAIL in 3 of 3 checks: 12 points sampled, 1.0 m apart.

    """
  with_tool(() => {
    expect run_command("--metres --summary", input: text)
      == CommandResult { exit_code: 1, stdout: expected }
  })
}

test "a room keeps its worst check, though its walks are alike in metres" with scenarios {
  text = """
    unit mm
    floor 0,0 10000,2000
    exit West 0,1000
    exit East 9980,1000
    limit 18000
    grid 2000
    room Hall: 0,0 10000,2000
    """
  expected = """
    Room  Check           Limit  Longest  Over limit  Unreachable  Result
    Hall  All exits open   18.0      5.0           0            0  pass
    Hall  East closed      18.0      9.0           0            0  pass

    Check           Limit  Longest  Over limit  Unreachable  Result
    All exits open   18.0      5.0           0            0  pass
    West closed      18.0      9.0           0            0  pass
    East closed      18.0      9.0           0            0  pass

    PASS: 5 points sampled, 2.0 m apart.

    """
  with_tool(() => {
    expect run_command("--metres --summary", input: text) == CommandResult { stdout: expected }
  })
}

test "--metres is refused for any other unit, or none, and nothing is written" with scenarios {
  text = each("unit ft\n", "", "unit m\n", "unit MM\n") + open_floor
  options = each("", "--summary", "--svg new.svg", "--svg old.svg")
  with_tool(() => {
    write_file("old.svg", "<svg/>")
    expect run_command("{options} --metres", input: text)
      == refusal("--metres needs a plan whose unit is mm or cm")
    expect read_file("new.svg") is none and read_file("old.svg") == "<svg/>"
  })
}

test "a walk that's just over its limit doesn't look within it in metres" with scenarios {
  text = "unit mm\nfloor 0,0 20000,2000\nexit East 19001,1000\nlimit 18000\ngrid 2000\n"
  with_tool(() => {
    outcome = run_command("--metres --svg floor.svg", input: text)
    expect outcome.stdout.contains("  over limit    1000,1000, up to 18.1 m\n")
    expect outcome.stdout.contains("All exits open   18.0     18.1           1            0  FAIL")

    svg = read_file("floor.svg") else ""
    for label in [">limit 18.0 m<", ">18.1 m<", ">East (up to 18.1 m)<"] {
      expect svg.contains(label)
    }
  })
}
