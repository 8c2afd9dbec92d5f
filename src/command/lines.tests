// Where a plan's lines end, and what comes of two that are run together.
import server/scenarios { CommandResult, run_command }
import ../main { keywords, open_floor, refusal, with_tool }

test "a lone CR ends a line, so a wall after a comment is there" with scenarios {
  text =
    "floor 0,0 20,10\nexit A 0,5\r\nexit B 0,8\rlimit 40\ngrid 2\n# partition\rwall 10,0 10,10\r"
  expected = """
    Check           Limit  Longest  Over limit  Unreachable  Result
    All exits open     40       10           0           25  FAIL
    A closed           40       12           0           25  FAIL
    B closed           40       10           0           25  FAIL

    FAIL in 3 of 3 checks: 50 points sampled, 2 units apart.

    """
  with_tool(() => {
    expect run_command("--summary", input: each(text.replace("\rlimit", "\nlimit"), text))
      == CommandResult { exit_code: 1, stdout: expected }
  })
}

test "each line ending counts once in a line number" with scenarios {
  with_tool(() => {
    expect run_command("", input: "floor 0,0 8,4\r\n\rexit A 0,2\n\r# note\rwal 1,1 2,2\n")
      == refusal("line 6: \"wal\" isn't one of {keywords}")
  })
}

test "a wall on the same line as the unit is refused" with scenarios {
  with_tool(() => {
    expect run_command("--summary", input: open_floor + "unit mm wall 0,3000 3000,3000 3000,0\n")
      == refusal("line 6: a unit can't have a point in it")
  })
}

test "a keyword in a unit is part of the unit, and sets nothing" with scenarios {
  expected = """
    Check           Limit  Longest  Over limit  Unreachable  Result
    All exits open  20000     6520           0            0  pass
    A closed        20000    12021           0            0  pass
    B closed        20000    12021           0            0  pass

    PASS: 96 points sampled, 1000 mm limit-closed 9000 apart.

    """
  with_tool(() => {
    expect run_command("--summary", input: "unit mm limit-closed 9000\n" + open_floor)
      == CommandResult { stdout: expected }
  })
}
