// What --svg saves, and which files it may replace.
import server/scenarios { CommandResult, read_file, read_file_bytes, run_command, write_file }
import ../inspections { Inspection }
import ../main { corridor, corridor_summary, hall, keywords, open_floor, refusal, with_tool }
import ../notations { Notation }
import ../picture
import ../plans

const not_a_picture = "the picture would overwrite a file that isn't a picture"

fn picture_of(text: Str) -> List<u8> {
  plan = plans.read(text)
  picture.draw(Inspection(plan, 12, is_drawn: true), Notation(plan.unit))
}

test "the building next door hides nothing in the picture" with scenarios {
  text = "unit mm\n"
    + open_floor.replace("limit 20000\ngrid 1000", "limit 5000\nlimit-closed 20000\ngrid 500")
  expected = """
    Check           Limit  Longest  Over limit  Unreachable  Result
    All exits open   5000     6865         100            0  FAIL
    A closed        20000    12334           0            0  pass
    B closed        20000    12334           0            0  pass

    FAIL in 1 of 3 checks: 384 points sampled, 500 mm apart.

    """

  // The floor's top is 110 pixels down a panel, and the legend is above 75.
  (line, path) = each(
    (
      "furniture 0,8000 12000,20000",
      "<path d='M50.00,110.00L1150.00,110.00L1150.00,98.00L50.00,98.00Z'/>",
    ),
    ("wall 6000,8000 6000,14000", "M600.00,110.00L600.00,98.00"),
  )

  with_tool(() => {
    expect run_command("--summary --svg out.svg", input: text + line)
      == CommandResult { exit_code: 1, stdout: expected }
    _ = run_command("--svg alone.svg", input: text)

    // But for a stub of it, the three panels are those of the floor alone.
    svg = read_file("out.svg") else ""
    expect svg.contains(path) and svg.count("<use ") == 3
    expect svg.replace(path, "") == read_file("alone.svg")
  })
}

test "the picture is saved, but never over a plan" with scenarios {
  with_tool(() => {
    expect run_command("hall --svg hall.svg") == run_command("hall")
    expect (read_file("hall.svg") else "").contains("West closed")
    expect read_file_bytes("hall.svg") == picture_of(hall)
    expect run_command("hall --svg ./hall") == refusal(not_a_picture)
    expect run_command("--svg hall corridor") == refusal(not_a_picture)
    expect read_file("hall") == hall
    expect run_command("corridor --svg missing/corridor.svg").exit_code == 3
  })
}

test "the picture replaces an empty file or a picture, but not other text" with scenarios {
  with_tool(() => {
    write_file("old.svg", each("", "<svg/>"))
    expect run_command("corridor --svg old.svg") == run_command("corridor")
    expect (read_file("old.svg") else "").contains("West closed")
    expect run_command("hall --svg old.svg") == run_command("hall")
    expect read_file_bytes("old.svg") == picture_of(hall)

    write_file("notes", "# floor 0,0 4,2")
    expect run_command("corridor --svg notes") == refusal(not_a_picture)
    expect read_file("notes") == "# floor 0,0 4,2"
  })
}

test "a draft with a mistake in it is kept, and an old picture is replaced" with scenarios {
  draft = corridor.replace("limit", "limt")
  with_tool(() => {
    write_file("draft.plan", draft)
    outcome = run_command("--svg draft.plan corridor")
    expect read_file("draft.plan") == draft
    expect outcome == refusal(not_a_picture)
    expect run_command("draft.plan") == refusal("line 4: \"limt\" isn't one of {keywords}")

    write_file("old.svg", "<svg/>\n")
    expect run_command("--summary --svg old.svg corridor")
      == CommandResult { stdout: corridor_summary }
    expect read_file_bytes("old.svg") == picture_of(corridor)
  })
}

test "a file is replaced exactly if it's empty or begins with <svg" (rest: List<u8>)
    with scenarios {
  start = each("", "<svg", "<sv", "<SVG", " <svg", "\u{feff}<svg", "<?xml?><svg", corridor)
  contents = concat([start, rest])
  with_tool(() => {
    write_file("existing", contents)
    outcome = run_command("corridor --svg existing")
    if contents.is_empty() or contents.starts_with("<svg") {
      expect read_file_bytes("existing") == picture_of(corridor)
      expect outcome == run_command("corridor")
    } else {
      expect read_file_bytes("existing") == contents
      expect outcome == refusal(not_a_picture)
    }
  })
}
