// These tests run the real main on a simulated machine. Those in command/ do too, with a file for
// each subject, and share the floors and helpers here.
import system { FakeDisk }
import server/scenarios { CommandResult, run_command }

// A hall with a screen across most of it, and a closet that has no door.
pub const hall = """
  unit m
  floor 0,0 12,4
  wall 4,0 4,3
  wall 10,0 10,2 12,2
  exit West 0,1
  exit East 12,3
  limit 6
  limit-closed 10
  grid 2
  """

pub const corridor =
  "floor 0,0 10,2\nexit West 0,1\nexit East 10,1\nlimit 5\nlimit-closed 9\ngrid 2\n"

pub const corridor_summary = """
  Check           Limit  Longest  Over limit  Unreachable  Result
  All exits open      5        5           0            0  pass
  West closed         9        9           0            0  pass
  East closed         9        9           0            0  pass

  PASS: 5 points sampled, 2 units apart.

  """

// 12 m by 8 m, with nothing in it. It passes, and a line that's added to it is line 6.
pub const open_floor =
  "floor 0,0 12000,8000\nexit A 0,4000\nexit B 12000,4000\nlimit 20000\ngrid 1000\n"

pub const keywords = "unit, floor, wall, furniture, door, exit, room, limit, limit-closed and grid"

pub fn with_tool(scene: fn()) {
  files = [("hall", hall), ("corridor", corridor)]
  scenarios.run(main, autostart: false, files: files.map(x => (x.0, x.1.bytes)), scene)
}

pub fn refusal(message: Str) -> CommandResult {
  CommandResult { exit_code: 2, stderr: "escape: {message}\n" }
}

// For a small floor with these lines added. Its two exits are side by side at its west end.
pub fn exit_code_with(lines: Str) -> Int {
  run_command(
    "",
    input: "floor 0,0 12,4\nexit A 0,1\nexit B 0,2\nlimit 20\ngrid 2\n{lines}",
  ).exit_code
}

test "a plan that fails has every failing point listed" with scenarios {
  expected = """
    All exits open
      longest walk  7 m to West: 5,1 > 4,3 > 0,1
      over limit    5,1, up to 7 m
      unreachable   11,1

    West closed
      longest walk  12 m to East: 1,1 > 4,3 > 12,3
      over limit    1,1 to 3,1 (2 points), up to 12 m
      unreachable   11,1
      over limit    1,3, up to 11 m

    East closed
      longest walk  12 m to West: 11,3 > 4,3 > 0,1
      unreachable   11,1
      over limit    11,3, up to 12 m

    Check           Limit  Longest  Over limit  Unreachable  Result
    All exits open      6        7           1            1  FAIL
    West closed        10       12           3            1  FAIL
    East closed        10       12           1            1  FAIL

    FAIL in 3 of 3 checks: 12 points sampled, 2 m apart.

    """
  with_tool(() => {
    expect run_command("hall") == CommandResult { exit_code: 1, stdout: expected }
  })
}

test "a plan that passes, from a file or from standard input" with scenarios {
  with_tool(() => {
    expect run_command("corridor --summary") == CommandResult { stdout: corridor_summary }
    expect run_command("-s", input: corridor) == CommandResult { stdout: corridor_summary }
  })
}

test "a plan that can't be checked is refused" with scenarios {
  with_tool(() => {
    expect run_command("x") == refusal("\"x\": no such file or folder")
    expect run_command("", input: "") == refusal("the plan has no limit line")
    expect run_command("", input: corridor + "grid 3") == refusal("line 7: grid is given twice")
    expect run_command("corridor --max-points 4")
      == refusal("the grid has 5 points: space it wider, or raise --max-points")
    expect run_command("corridor --max-points 5").exit_code == 0

    widest = corridor.replace("0,0 10,2", "-1000000000,-1000000000 1000000000,1000000000")
    expect run_command("", input: widest.replace("grid 2", "grid 1")) == refusal(
      "the grid has 3,999,999,996,000,000,001 points: space it wider, or raise --max-points"
    )
  })
}

test "a file that appears while the plan is being checked is kept"
    with Fs, Disk, FileInfo, FileControl = FakeDisk.new() {
  expect may_overwrite("draft")
  inspection = Inspection(plans.read(corridor), 12, is_drawn: true)
  io.save("draft", "floor 0,0")
  expect save_picture(inspection, Notation("units"), "draft") fails io.Error {
    reason: :changed,
    ..,
  }

  expect io.read_text("draft") == "floor 0,0"
  expect io.list_names(".") == ["draft"]
}
