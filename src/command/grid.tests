// Which points the command samples.
import server/scenarios { CommandResult, run_command }
import ../main { corridor, open_floor, refusal, with_tool }

test "a floor and its mirror image both fail" with scenarios {
  x = each(0, 12500)
  text = "floor 0,0 12500,8000\nexit A {x},3000\nexit B {x},5000\nlimit 12500\ngrid 1000\n"
  expected = """
    Check           Limit  Longest  Over limit  Unreachable  Result
    All exits open  12500    12503           2            0  FAIL
    A closed        12500    13051           4            0  FAIL
    B closed        12500    13051           4            0  FAIL

    FAIL in 3 of 3 checks: 104 points sampled, 1000 units apart.

    """
  with_tool(() => {
    expect run_command("--summary", input: text) == CommandResult { exit_code: 1, stdout: expected }
  })
}

test "the grid's odd unit is on the right, and at the top" with scenarios {
  text = """
    unit survey feet
    floor -7,0 14,15
    exit A -7,2
    exit B 14,11
    limit 10
    limit-closed 20
    grid 10
    """
  expected = """
    All exits open
      longest walk  12 survey feet to A: -2,12 > -7,2
      over limit    8,2, up to 11 survey feet
      over limit    -2,12, up to 12 survey feet

    A closed
      longest walk  19 survey feet to B: -2,2 > 14,11

    B closed
      longest walk  19 survey feet to A: 8,12 > -7,2

    Check           Limit  Longest  Over limit  Unreachable  Result
    All exits open     10       12           2            0  FAIL
    A closed           20       19           0            0  pass
    B closed           20       19           0            0  pass

    FAIL in 1 of 3 checks: 4 points sampled, 10 survey feet apart.

    """
  with_tool(() => {
    expect run_command("", input: text) == CommandResult { exit_code: 1, stdout: expected }
  })
}

test "a plan with nothing to sample doesn't pass" with scenarios {
  text = each(
    corridor + "furniture 0,0 10,2",
    corridor.replace("grid 2", "grid 100"),
    "floor 0,0 2,100\nexit West 0,1\nlimit 5\ngrid 10",  // It has rows, but no columns.
  )

  with_tool(() => {
    expect run_command("", input: text)
      == refusal("no point of the grid is on open floor: space it closer")
  })
}

test "a spacing of twice the floor's height has no point, and one just under that has"
    with scenarios {
  with_tool(() => {
    expect run_command("--summary", input: open_floor.replace("grid 1000", "grid 16000"))
      == refusal("no point of the grid is on open floor: space it closer")
    expect run_command("--summary", input: open_floor.replace("grid 1000", "grid 15999")).exit_code
      == 0
  })
}

// Its middle column is equally far from both exits, and is where two patches meet.
const two_patches_wide = "floor 0,0 64,10\nexit A 0,5\nexit B 64,5\nlimit 100\ngrid 1\n"

test "on a grid of 1, --max-points counts only the points strictly inside the floor's bounds"
    with scenarios {
  expected = """
    All exits open
      longest walk  33 units to B: 32,1 > 64,5

    A closed
      longest walk  64 units to B: 1,1 > 64,5

    B closed
      longest walk  64 units to A: 63,1 > 0,5

    Check           Limit  Longest  Over limit  Unreachable  Result
    All exits open    100       33           0            0  pass
    A closed          100       64           0            0  pass
    B closed          100       64           0            0  pass

    PASS: 567 points sampled, 1 units apart.

    """
  with_tool(() => {
    expect run_command("--max-points 567", input: two_patches_wide)
      == CommandResult { stdout: expected }
    expect run_command("--max-points 566", input: two_patches_wide)
      == refusal("the grid has 567 points: space it wider, or raise --max-points")
  })
}

// Which of the two is shown goes by where the grid's patches start, so by `Grid.for_survey`'s rim.
test "of two equal walks on a grid of 1, the report keeps to the same one" with scenarios {
  (text, walk) = each(
    (two_patches_wide, "33 units to B: 32,1 > 64,5"),
    ("floor 0,0 10,64\nexit A 5,0\nexit B 5,64\nlimit 100\ngrid 1\n", "33 units to B: 1,32 > 5,64"),
  )

  with_tool(() => {
    expect run_command("", input: text).stdout
      .starts_with("All exits open\n  longest walk  {walk}\n")
  })
}
