// What the command makes of doors.
import server/scenarios { CommandResult, run_command }
import ../main { exit_code_with, open_floor, refusal, with_tool }

test "a doorway in a thick wall is a gap, and a door there opens nothing" with scenarios {
  with_tool(() => {
    expect exit_code_with("furniture 4,0 6,1\nfurniture 4,2 6,4") == 0
    expect exit_code_with("furniture 4,0 6,4\ndoor 4,1 4,2\ndoor 6,1 6,2") == 1
  })
}

test "there's no way between furniture that meets at a corner, or through doors on it"
    with scenarios {
  text = """
    floor 0,0 12,8
    furniture 4,0 6,4
    furniture 6,4 8,8
    door 4,1 4,3
    door 6,1 6,3
    exit A 0,2
    exit B 0,7
    limit 20
    grid 2
    """
  expected = """
    Check           Limit  Longest  Over limit  Unreachable  Result
    All exits open     20        6           0           10  FAIL
    A closed           20        7           0           10  FAIL
    B closed           20        8           0           10  FAIL

    FAIL in 3 of 3 checks: 20 points sampled, 2 units apart.

    """
  with_tool(() => {
    expect run_command("-s", input: text) == CommandResult { exit_code: 1, stdout: expected }
  })
}

test "a door with an end that's on nothing is refused, though it lies along a wall" with scenarios {
  (lines, line) = each(
    ("wall 0,3000 6000,3000 6000,0\nwall 3000,0 3000,3000\ndoor 1000,3000 19000,3000\n", 8),
    ("door 3001,3000 2100,3000\nwall 0,3000 3000,3000 3000,0\n", 6),
  )

  with_tool(() => {
    expect run_command("--summary", input: open_floor + lines)
      == refusal("line {line}: a door must lie exactly along a wall, or span a gap between walls")
  })
}

test "a door may end in another's opening, on the floor's outline or on furniture" with scenarios {
  lines = """
    wall 0,3000 3000,3000 3000,0
    door 1000,3000 1900,3000
    door 1400,3000 2300,3000
    wall 9000,0 9000,3000 11500,3000
    door 11100,3000 12000,3000
    wall 0,6000 2000,6000
    furniture 2400,5800 2800,8000
    door 1500,6000 2400,6000
    """
  expected = """
    Check           Limit  Longest  Over limit  Unreachable  Result
    All exits open  20000     6698           0            0  pass
    A closed        20000    12832           0            0  pass
    B closed        20000    14114           0            0  pass

    PASS: 94 points sampled, 1000 units apart.

    """
  with_tool(() => {
    expect run_command("--summary", input: open_floor + lines) == CommandResult { stdout: expected }
  })
}

test "a door on the floor's outline is reported before an earlier exit that's outside it"
    with scenarios {
  with_tool(() => {
    expect run_command("", input: open_floor + "exit C 13000,4000\ndoor 11000,0 13000,0\n")
      == refusal(
        "line 7: a door can't be on the floor's outline: if it's a way out, make it an exit"
      )
  })
}

// Nothing in the plan can show that these are mistakes, so README.md warns of them.
test "a mistyped door whose ends are on walls is accepted" with scenarios {
  rooms = open_floor + "wall 0,3000 6000,3000 6000,0\nwall 3000,0 3000,3000\n"
  with_tool(() => {
    expect run_command("", input: rooms + "door 1000,3000 1900,3000").exit_code == 1
    expect run_command("", input: rooms + "door 1000,3000 4900,3000").exit_code == 0
  })
}

test "a door across a bend opens nothing, until the wall is straight there" with scenarios {
  curved = open_floor + "wall 0,3000 1000,3000 1500,2990 2000,2950 3000,2800 3000,0\n"
  door = "door 1000,3000 2000,2950"
  with_tool(() => {
    expect run_command("", input: curved + door).exit_code == 1
    expect run_command("", input: curved.replace("1500,2990", each("", "\nwall")) + door).exit_code
      == 0
  })
}
