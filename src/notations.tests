import random
import ./inspections { Inspection }
import ./picture
import ./plain
import ./report
import ./sketches { Scale }

test "a walk is rounded up to a tenth of a metre" {
  (unit, length, written) = each(
    ("mm", 0, "0.0"),
    ("mm", 1, "0.1"),
    ("mm", 500 * 1024, "0.5"),
    ("mm", 15_861 * 1024, "15.9"),
    ("mm", 18_000 * 1024, "18.0"),
    ("mm", 18_000 * 1024 + 1, "18.1"),
    ("mm", 999_901 * 1024, "1000.0"),
    ("cm", 500 * 1024, "5.0"),
    ("cm", 500 * 1024 + 1, "5.1"),
    ("cm", Int.max_value(), "90071992547410.0"),
  )

  expect Notation(unit, in_metres: true).walk(length) == written
}

test "a limit has as many decimals as it needs, and at least one" {
  (unit, distance, written) = each(
    ("mm", 1, "0.001"),
    ("mm", 250, "0.25"),
    ("mm", 7005, "7.005"),
    ("mm", 18_000, "18.0"),
    ("mm", 30_500, "30.5"),
    ("mm", 100_000, "100.0"),
    ("mm", 999_999_999_999, "999999999.999"),
    ("cm", 1, "0.01"),
    ("cm", 705, "7.05"),
    ("cm", 1_000_000_000_000, "10000000000.0"),
  )

  expect Notation(unit, in_metres: true).exact(distance) == written
}

expect Notation("mm", in_metres: true).limits(LimitRange { lowest: 9000, highest: 22_860 })
  == "9.0-22.86"

test "only mm and cm can be written as metres" {
  unit = each("m", "MM", "Cm", "dm", "mm.", "mm cm", "millimetres", "units")
  expect Notation(unit, in_metres: true) fails Mistake { line: none, .. }
  expect Notation(unit).unit == unit
}

// The words on each line of the full report, and then of the picture.
fn words_written(inspection: Inspection, notation: Notation) -> List<List<Text>> {
  var output = List<u8>()
  report.write(inspection, notation, is_summary: false, piece => output.extend(piece))
  output.extend(picture.draw(inspection, notation))
  spaced = output.utf8_lossy().replace("<", " <").replace(">", "> ").replace(")", " )")
  spaced.lines().map(line => line.words().map(word => "{word}"))
}

fn plain_millimetres(number: Str, unit: Str) -> Int {
  (number.to_int() else panic("it's a length")) * if unit == "cm" { 10 } else { 1 }
}

fn plain_walk(number: Str, unit: Str) -> Text {
  if number == "-" { return "-" }

  tenths = (plain_millimetres(number, unit) + 99) / 100
  "{tenths / 10}.{tenths % 10}"
}

fn plain_limits(numbers: Str, unit: Str) -> Text {
  numbers.split('-')
    .map(number => {
      millimetres = plain_millimetres(number, unit)
      digits = "{millimetres / 1000}.{(millimetres % 1000).zero_pad(3)}"
      "{digits.trim_suffix("0").trim_suffix("0")}"
    })
    .join("-")
}

// Converts a line as an inspector would by hand, and leaves its other words alone.
fn plain_metres(line: [Text], unit: Str) -> List<Text> {
  var words = copy line
  if line is [.., limit, longest, _, _, "pass" | "FAIL"] {
    words[line.size - 5] = plain_limits(limit, unit)
    words[line.size - 4] = plain_walk(longest, unit)
  }

  if line.find_where(word => word == unit) is some(at) {
    is_exact = line[at - 2] is "limit" | "sampled,"
    number = line[at - 1]
    words[at - 1] = if is_exact { plain_limits(number, unit) } else { plain_walk(number, unit) }
    words[at] = "m"
  }

  words
}

test "metres change each length in the report and the picture, and nothing else" (
  seed: u32,
  scale: Scale,
  unit: MetricUnit,
) {
  set_time_limit(120s)
  var rng = random.new(seed)
  var plan = sketches.any_plan_with_rooms(edit rng, scale, 4)
  points = plain.sampled_points(plan)

  // A floor or a room that has no sampled point is refused, and has no report.
  if points.is_empty() { return }
  plan.rooms.retain(room => points.any(point => room.outline.covers(point)))

  inspection = Inspection(plan, 1000, is_drawn: true)
  expect words_written(inspection, Notation(unit.name, in_metres: true))
    == words_written(inspection, Notation(unit.name)).map(line => plain_metres(line, unit.name))
}
