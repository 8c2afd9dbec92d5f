// What the command makes of exits.
import server/scenarios { CommandResult, run_command }
import ../main { exit_code_with, open_floor, refusal, with_tool }

test "a floor with one exit fails when that's closed" with scenarios {
  with_tool(() => {
    outcome = run_command("", input: "floor 0,0 4,2\nexit Front 0,1\nlimit 5\ngrid 2\n")
    expect outcome.exit_code == 1
    expect outcome.stdout.contains("Front closed\n  unreachable   1,1 to 3,1 (2 points)\n")
    expect outcome.stdout.ends_with("FAIL in 1 of 2 checks: 2 points sampled, 2 units apart.\n")
  })
}

test "close exits, a blocked exit and a sealed room with no point all pass" with scenarios {
  lines = each("", "furniture 6,0 8,2\nexit Blocked 7,1", "wall 4,0 4,1 5,1 5,0")
  with_tool(() => { expect exit_code_with(lines) == 0 })
}

test "an exit may have a cabinet beside it, or be in an inner wall" with scenarios {
  lines = "furniture 0,4000 600,5800\nwall 6000,0 6000,8000\nexit Stair 6000,1000\n"
  expected = """
    Check           Limit  Longest  Over limit  Unreachable  Result
    All exits open  20000     6520           0            0  pass
    A closed        20000     8515           0            0  pass
    B closed        20000     8515           0            0  pass
    Stair closed    20000     6622           0            0  pass

    PASS: 94 points sampled, 1000 units apart.

    """
  with_tool(() => {
    expect run_command("--summary", input: open_floor + lines) == CommandResult { stdout: expected }
  })
}

test "an exit where a wall meets furniture, with floor on both sides, is refused" with scenarios {
  lines = "furniture 4000,0 6000,8000\nwall 6000,3000 12000,3000\nexit Stair 6000,3000\n"
  with_tool(() => {
    expect run_command("", input: open_floor + lines) == refusal(
      "line 8: an exit can't be on a joint between walls: put it in the middle of its doorway"
    )
  })
}

test "an exit that's written like a door is refused" with scenarios {
  hall_with_jambs = """
    unit mm
    floor 0,0 12000,8000
    exit Front 0,1000 0,2800
    exit Yard 12000,4000
    limit 12500
    grid 1000
    """
  point_first = "floor -5,0 8,4\nexit East 8,2\nlimit 20\ngrid 2\nexit -5,3 West door -5,1\n"
  advice = "an exit has one point: give the middle of its doorway"
  with_tool(() => {
    mended = run_command("--summary", input: hall_with_jambs.replace("0,1000 0,2800", "0,1900"))
    expect mended.exit_code == 1 and mended.stdout.contains("12792")
    expect run_command("--summary", input: hall_with_jambs) == refusal("line 3: {advice}")
    expect run_command("--summary", input: point_first) == refusal("line 5: {advice}")
  })
}

test "an exit's name may have numbers and commas, and its comment a point" with scenarios {
  text = "floor 0,0 8,4\nexit Stairs 1, 2 0,2 # was 0,3\nexit Gate 3,B 8,2\nlimit 10\ngrid 2\n"
  expected = """
    Check               Limit  Longest  Over limit  Unreachable  Result
    All exits open         10        4           0            0  pass
    Stairs 1, 2 closed     10        8           0            0  pass
    Gate 3,B closed        10        8           0            0  pass

    PASS: 8 points sampled, 2 units apart.

    """
  with_tool(() => {
    expect run_command("--summary", input: text) == CommandResult { stdout: expected }
  })
}

test "a space in an exit's x makes its first digits part of the name" with scenarios {
  text = open_floor.replace("A 0,4000", "A 0,1000").replace("B 12000", "B 12 000")
  with_tool(() => {
    expect run_command("", input: text).stdout.contains("to B 12: 11500,500 > 0,4000\n")
  })
}
