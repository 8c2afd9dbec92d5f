// These tests run the real main on a simulated machine. Those in command/ do too, with a file for
// each subject, and share the floors and helpers here.
import system { FakeDisk }
import server/scenarios { CommandResult, read_file, read_file_bytes, run_command, write_file }

// A hall with a screen across most of it, and a closet that has no door.
pub const hall = """
  unit m
  floor 0,0 12,4
  wall 4,0 4,3
  wall 10,0 10,2 12,2
  exit West 0,1
  exit East 12,3
  limit 6
  limit-closed 10
  grid 2
  """

pub const corridor =
  "floor 0,0 10,2\nexit West 0,1\nexit East 10,1\nlimit 5\nlimit-closed 9\ngrid 2\n"

// 12 m by 8 m, with nothing in it. It passes, and a line that's added to it is line 6.
pub const open_floor =
  "floor 0,0 12000,8000\nexit A 0,4000\nexit B 12000,4000\nlimit 20000\ngrid 1000\n"

pub const keywords = "unit, floor, wall, furniture, door, exit, room, limit, limit-closed and grid"

pub fn with_tool(scene: fn()) {
  files = [("hall", hall), ("corridor", corridor)]
  scenarios.run(main, autostart: false, files: files.map(x => (x.0, x.1.bytes)), scene)
}

pub fn refusal(message: Str) -> CommandResult {
  CommandResult { exit_code: 2, stderr: "escape: {message}\n" }
}

// For a small floor with these lines added. Its two exits are side by side at its west end.
pub fn exit_code_with(lines: Str) -> Int {
  run_command(
    "",
    input: "floor 0,0 12,4\nexit A 0,1\nexit B 0,2\nlimit 20\ngrid 2\n{lines}",
  ).exit_code
}

test "a plan that fails has every failing point listed" with scenarios {
  expected = """
    All exits open
      longest walk  7 m to West: 5,1 > 4,3 > 0,1
      over limit    5,1, up to 7 m
      unreachable   11,1

    West closed
      longest walk  12 m to East: 1,1 > 4,3 > 12,3
      over limit    1,1 to 3,1 (2 points), up to 12 m
      unreachable   11,1
      over limit    1,3, up to 11 m

    East closed
      longest walk  12 m to West: 11,3 > 4,3 > 0,1
      unreachable   11,1
      over limit    11,3, up to 12 m

    Check           Limit  Longest  Over limit  Unreachable  Result
    All exits open      6        7           1            1  FAIL
    West closed        10       12           3            1  FAIL
    East closed        10       12           1            1  FAIL

    FAIL in 3 of 3 checks: 12 points sampled, 2 m apart.

    """
  with_tool(() => {
    expect run_command("hall") == CommandResult { exit_code: 1, stdout: expected }
  })
}

test "a plan that passes, from a file or from standard input" with scenarios {
  expected = """
    Check           Limit  Longest  Over limit  Unreachable  Result
    All exits open      5        5           0            0  pass
    West closed         9        9           0            0  pass
    East closed         9        9           0            0  pass

    PASS: 5 points sampled, 2 units apart.

    """
  with_tool(() => {
    expect run_command("corridor --summary") == CommandResult { stdout: expected }
    expect run_command("-s", input: corridor) == CommandResult { stdout: expected }
  })
}

test "a plan that can't be checked is refused" with scenarios {
  with_tool(() => {
    expect run_command("x") == refusal("\"x\": no such file or folder")
    expect run_command("", input: "") == refusal("the plan has no limit line")
    expect run_command("", input: corridor + "grid 3") == refusal("line 7: grid is given twice")
    expect run_command("corridor --max-points 4")
      == refusal("the grid has 5 points: space it wider, or raise --max-points")
    expect run_command("corridor --max-points 5").exit_code == 0

    widest = corridor.replace("0,0 10,2", "-1000000000,-1000000000 1000000000,1000000000")
    expect run_command("", input: widest.replace("grid 2", "grid 1")) == refusal(
      "the grid has 3,999,999,996,000,000,001 points: space it wider, or raise --max-points"
    )
  })
}

test "--metres converts each walk, limit and spacing, and no coordinate" with scenarios {
  text = """
    unit mm
    floor 0,0 12000,4000
    wall 4000,0 4000,4000
    door 4000,3100 4000,3900
    exit East 12000,3100
    exit South 8700,0
    limit 20000
    grid 2000
    room Boiler room: 0,0 4000,4000 limit 9000 limit-closed 12000
    """
  expected = """
    All exits open
      longest walk  9.3 m to South: 1000,1000 > 4000,3100 > 8700,0
      over limit    1000,1000, up to 9.3 m

    East closed
      longest walk  9.3 m to South: 1000,1000 > 4000,3100 > 8700,0

    South closed
      longest walk  11.7 m to East: 1000,1000 > 4000,3100 > 12000,3100

    Boiler room: All exits open
      longest walk  9.3 m to South: 1000,1000 > 4000,3100 > 8700,0

    Room         Check           Limit  Longest  Over limit  Unreachable  Result
    Boiler room  All exits open    9.0      9.3           1            0  FAIL
    Boiler room  South closed     12.0     11.7           0            0  pass

    Check               Limit  Longest  Over limit  Unreachable  Result
    All exits open   9.0-20.0      9.3           1            0  FAIL
    East closed     12.0-20.0      9.3           0            0  pass
    South closed    12.0-20.0     11.7           0            0  pass

    FAIL in 1 of 3 checks: 12 points sampled, 2.0 m apart.

    """
  with_tool(() => {
    expect run_command("--metres", input: text) == CommandResult { exit_code: 1, stdout: expected }
  })
}

test "limits and the spacing are exact in metres" with scenarios {
  text = """
    unit mm
    floor 0,0 30000,2500
    exit West 0,1250
    exit East 25300,2500
    limit 22860
    limit-closed 45000
    grid 250
    room Lab: 0,0 6000,2500 limit 7005 limit-closed 30500
    """
  expected = """
    Room  Check           Limit  Longest  Over limit  Unreachable  Result
    Lab   All exits open  7.005      6.0           0            0  pass
    Lab   West closed      30.5     25.3           0            0  pass

    Check                 Limit  Longest  Over limit  Unreachable  Result
    All exits open  7.005-22.86     12.7           0            0  pass
    West closed       30.5-45.0     25.3           0            0  pass
    East closed       30.5-45.0     29.9           0            0  pass

    PASS: 1,200 points sampled, 0.25 m apart.

    """
  with_tool(() => {
    expect run_command("--metres --summary", input: text) == CommandResult { stdout: expected }
  })
}

test "a plan in centimetres can be given in metres" with scenarios {
  text = """
    unit cm
    floor 0,0 2000,200
    exit West 23,0
    exit East 1703,200
    limit 705
    limit-closed 2000
    grid 200
    """
  expected = """
    All exits open
      longest walk  8.1 m to East: 900,100 > 1703,200
      over limit    900,100, up to 8.1 m

    West closed
      longest walk  16.1 m to East: 100,100 > 1703,200

    East closed
      longest walk  18.8 m to West: 1900,100 > 23,0

    Check           Limit  Longest  Over limit  Unreachable  Result
    All exits open   7.05      8.1           1            0  FAIL
    West closed      20.0     16.1           0            0  pass
    East closed      20.0     18.8           0            0  pass

    FAIL in 1 of 3 checks: 10 points sampled, 2.0 m apart.

    """
  with_tool(() => {
    write_file("floor.plan", text)
    expect run_command("floor.plan --metres") == CommandResult { exit_code: 1, stdout: expected }
  })
}

test "in metres, a room that nobody can get out of still has no longest walk" with scenarios {
  text = """
    unit mm
    floor 0,0 12000,1000
    wall 1000,0 1000,1000
    exit Front 12000,500
    exit Side 1540,0
    limit 10000
    grid 1000
    room Void: 0,0 1000,1000
    room Porch: 11000,0 12000,1000
    """
  expected = """
    Room   Check           Limit  Longest  Over limit  Unreachable  Result
    Void   All exits open   10.0        -           0            1  FAIL
    Void   Front closed     10.0        -           0            1  FAIL
    Porch  All exits open   10.0      0.5           0            0  pass
    Porch  Front closed     10.0     10.0           0            0  pass

    Check           Limit  Longest  Over limit  Unreachable  Result
    All exits open   10.0      5.0           0            1  FAIL
    Front closed     10.0     10.0           0            1  FAIL
    Side closed      10.0     10.5           1            1  FAIL

    FAIL in 3 of 3 checks: 12 points sampled, 1.0 m apart.

    """
  with_tool(() => {
    expect run_command("--metres --summary", input: text)
      == CommandResult { exit_code: 1, stdout: expected }
  })
}

test "a room keeps its worst check, though its walks are alike in metres" with scenarios {
  text = """
    unit mm
    floor 0,0 10000,2000
    exit West 0,1000
    exit East 9980,1000
    limit 18000
    grid 2000
    room Hall: 0,0 10000,2000
    """
  expected = """
    Room  Check           Limit  Longest  Over limit  Unreachable  Result
    Hall  All exits open   18.0      5.0           0            0  pass
    Hall  East closed      18.0      9.0           0            0  pass

    Check           Limit  Longest  Over limit  Unreachable  Result
    All exits open   18.0      5.0           0            0  pass
    West closed      18.0      9.0           0            0  pass
    East closed      18.0      9.0           0            0  pass

    PASS: 5 points sampled, 2.0 m apart.

    """
  with_tool(() => {
    expect run_command("--metres --summary", input: text) == CommandResult { stdout: expected }
  })
}

test "--metres is refused for any other unit, or none, and nothing is written" with scenarios {
  text = each("unit ft\n", "", "unit m\n", "unit MM\n")
    + "floor 0,0 80,40\nexit A 0,20\nexit B 80,20\nlimit 200\ngrid 20\n"
  options = each("", "--summary", "--svg new.svg", "--svg old.svg")
  with_tool(() => {
    write_file("old.svg", "<svg/>")
    expect run_command("{options} --metres", input: text)
      == refusal("--metres needs a plan whose unit is mm or cm")
    expect read_file("new.svg") is none and read_file("old.svg") == "<svg/>"
  })
}

test "a walk that's just over its limit doesn't look within it in metres" with scenarios {
  text = "unit mm\nfloor 0,0 20000,2000\nexit East 19001,1000\nlimit 18000\ngrid 2000\n"
  with_tool(() => {
    outcome = run_command("--metres --svg floor.svg", input: text)
    expect outcome.stdout.contains("  over limit    1000,1000, up to 18.1 m\n")
    expect outcome.stdout.contains("All exits open   18.0     18.1           1            0  FAIL")

    svg = read_file("floor.svg") else ""
    for label in [">limit 18.0 m<", ">18.1 m<", ">East (up to 18.1 m)<"] {
      expect svg.contains(label)
    }
  })
}

const not_a_picture = "the picture would overwrite a file that isn't a picture"

fn picture_of(text: Str) -> List<u8> {
  plan = plans.read(text)
  picture.draw(Inspection(plan, 12, is_drawn: true), Notation(plan.unit))
}

test "the building next door hides nothing in the picture" with scenarios {
  text = """
    unit mm
    floor 0,0 12000,8000
    exit A 0,4000
    exit B 12000,4000
    limit 5000
    limit-closed 20000
    grid 500

    """
  expected = """
    Check           Limit  Longest  Over limit  Unreachable  Result
    All exits open   5000     6865         100            0  FAIL
    A closed        20000    12334           0            0  pass
    B closed        20000    12334           0            0  pass

    FAIL in 1 of 3 checks: 384 points sampled, 500 mm apart.

    """

  // The floor's top is 110 pixels down a panel, and the legend is above 75.
  (line, path) = each(
    (
      "furniture 0,8000 12000,20000",
      "<path d='M50.00,110.00L1150.00,110.00L1150.00,98.00L50.00,98.00Z'/>",
    ),
    ("wall 6000,8000 6000,14000", "M600.00,110.00L600.00,98.00"),
  )

  with_tool(() => {
    expect run_command("--summary --svg out.svg", input: text + line)
      == CommandResult { exit_code: 1, stdout: expected }
    _ = run_command("--svg alone.svg", input: text)

    // But for a stub of it, the three panels are those of the floor alone.
    svg = read_file("out.svg") else ""
    expect svg.contains(path) and svg.count("<use ") == 3
    expect svg.replace(path, "") == read_file("alone.svg")
  })
}

test "the picture is saved, but never over a plan" with scenarios {
  with_tool(() => {
    expect run_command("hall --svg hall.svg") == run_command("hall")
    expect (read_file("hall.svg") else "").contains("West closed")
    expect read_file_bytes("hall.svg") == picture_of(hall)
    expect run_command("hall --svg ./hall") == refusal(not_a_picture)
    expect run_command("--svg hall corridor") == refusal(not_a_picture)
    expect read_file("hall") == hall
    expect run_command("corridor --svg missing/corridor.svg").exit_code == 3
  })
}

test "the picture replaces an empty file or a picture, but not other text" with scenarios {
  with_tool(() => {
    write_file("old.svg", each("", "<svg/>"))
    expect run_command("corridor --svg old.svg") == run_command("corridor")
    expect (read_file("old.svg") else "").contains("West closed")
    expect run_command("hall --svg old.svg") == run_command("hall")
    expect read_file_bytes("old.svg") == picture_of(hall)

    write_file("notes", "# floor 0,0 4,2")
    expect run_command("corridor --svg notes") == refusal(not_a_picture)
    expect read_file("notes") == "# floor 0,0 4,2"
  })
}

test "a draft with a mistake in it is kept, and an old picture is replaced" with scenarios {
  good = "floor 0,0 4,4\nexit A 0,2\nexit B 4,2\nlimit 40\ngrid 2\n"
  draft = good.replace("limit", "limt")
  expected = """
    Check           Limit  Longest  Over limit  Unreachable  Result
    All exits open     40        2           0            0  pass
    A closed           40        4           0            0  pass
    B closed           40        4           0            0  pass

    PASS: 4 points sampled, 2 units apart.

    """
  with_tool(() => {
    write_file("good.plan", good)
    write_file("draft.plan", draft)
    outcome = run_command("--svg draft.plan good.plan")
    expect read_file("draft.plan") == draft
    expect outcome == refusal(not_a_picture)
    expect run_command("draft.plan") == refusal("line 4: \"limt\" isn't one of {keywords}")

    write_file("old.svg", "<svg/>\n")
    expect run_command("--summary --svg old.svg good.plan") == CommandResult { stdout: expected }
    expect read_file_bytes("old.svg") == picture_of(good)
  })
}

test "a file is replaced exactly if it's empty or begins with <svg" (rest: List<u8>)
    with scenarios {
  start = each("", "<svg", "<sv", "<SVG", " <svg", "\u{feff}<svg", "<?xml?><svg", corridor)
  contents = concat([start, rest])
  with_tool(() => {
    write_file("existing", contents)
    outcome = run_command("corridor --svg existing")
    if contents.is_empty() or contents.starts_with("<svg") {
      expect read_file_bytes("existing") == picture_of(corridor)
      expect outcome == run_command("corridor")
    } else {
      expect read_file_bytes("existing") == contents
      expect outcome == refusal(not_a_picture)
    }
  })
}

test "a file that appears while the plan is being checked is kept"
    with Fs, Disk, FileInfo, FileControl = FakeDisk.new() {
  expect may_overwrite("draft")
  inspection = Inspection(plans.read(corridor), 12, is_drawn: true)
  io.save("draft", "floor 0,0")
  expect save_picture(inspection, Notation("units"), "draft") fails io.Error {
    reason: :changed,
    ..,
  }

  expect io.read_text("draft") == "floor 0,0"
  expect io.list_names(".") == ["draft"]
}
