import random
import ./plans { bare_floor, complaint, complaint_about }

test "a room's name runs to the first colon" {
  (line, name) = each(
    ("room Boiler room: 0,0 4,4", "Boiler room"),
    ("room  Boiler \t room :0,0 4,0 4,4 0,4 # was: 5,5", "Boiler room"),
    ("room Tenant 1,2 limit 3:0,0 4,4", "Tenant 1,2 limit 3"),
    ("room West: 0,0 4,4", "West"),
  )

  outline = Outline.of([Point(0, 0), Point(4, 4)]) else panic("it's a square")
  expect plans.read(bare_floor + line).rooms
    == [Room { name, line: 5, outline, limit: none, limit_closed: none }]
}

fn room_limits(words: Str) -> (Distance?, Distance?) {
  plan = plans.read(bare_floor + "room Store: 0,0 4,4 {words}")
  (plan.rooms[0].limit, plan.rooms[0].limit_closed)
}

test room_limits {
  "limit 9"                  => (9, 9)
  "limit-closed 12"          => (none, 12)
  "limit 9 limit-closed 12"  => (9, 12)
  "limit-closed 1 limit 900" => (900, 1)
}

fn complaint_about_room(words: Str) -> Text { complaint_about("room {words}") }

test complaint_about_room {
  ""                                  => "5: room needs a name, and then a colon"
  "A 0,0 4,4 # note: B"               => "5: room needs a name, and then a colon"
  ": 0,0 4,4"                         => "5: room needs a name"
  "A\u{1b}[2J: 0,0 4,4"               => "5: a name can't have control characters"
  "A:"                                => "5: an outline must enclose an area, and not touch or cross itself"
  "A: limit 5 0,0 4,4"                => "5: an outline must enclose an area, and not touch or cross itself"
  "A: 1,1 3,3 3,1 1,3"                => "5: an outline must enclose an area, and not touch or cross itself"
  "A: B: 0,0 4,4"                     => "5: expected a point as two whole numbers, such as 1200,-350, but found \"B:\""
  "A: 0,0 4,4 limt 5"                 => "5: expected a point as two whole numbers, such as 1200,-350, but found \"limt\""
  "A: 0,0 4,4 limit"                  => "5: limit needs one whole number, from 1 to 1,000,000,000,000"
  "A: 0,0 4,4 limit limit-closed 5"   => "5: limit needs one whole number, from 1 to 1,000,000,000,000"
  "A: 0,0 4,4 limit 1000000000001"    => "5: limit needs one whole number, from 1 to 1,000,000,000,000"
  "A: 0,0 4,4 limit-closed 0"         => "5: limit-closed needs one whole number, from 1 to 1,000,000,000,000"
  "A: 0,0 4,4 limit 5 limit 5"        => "5: limit is given twice"
  "A: 0,0 4,4 limit-closed 5 limit 5 limit-closed 6" => "5: limit-closed is given twice"
  "A: 0,0 4,4 limit 5 0,4"            => "5: expected limit or limit-closed, but found \"0,4\""
  "A: 0,0 4,4\nroom A : 4,4 8,8\nwal" => "6: another room has the same name"
  "A: 0,0 4,4\nroom a: -9,-9 99,99"   => "no mistake"
}

fn any_of(edit rng: random.Rng, choices: [Text]) -> Text { choices[rng.below(choices.size)] }

// It may be too large for a coordinate, or even for an Int.
fn any_whole_number(edit rng: random.Rng) -> Text {
  sign = any_of(edit rng, ["", "-", "+"])
  sign + any_of(edit rng, ["0", "7", "007", "1000", "1000000001", "9".repeat(30)])
}

// A few words, and whether any of them is written like a point.
fn any_words(edit rng: random.Rng) -> (List<Text>, Bool) {
  var words = List<Text>(), has_point = false
  for _ in 0..rng.between(1, 4) {
    (x, y) = (any_whole_number(edit rng), any_whole_number(edit rng))
    if rng.chance(0.25) {
      words.push("{x},{y}")
      has_point = true
    } else {
      near_misses = [x, "{x},", ",{y}", "{x},B", "B{x},{y}", "{x},{y},1", "{x}.5,{y}", "-,{y}"]
      words.push(any_of(edit rng, near_misses + ["Front", ",", "{x},-+1"]))
    }
  }

  (words, has_point)
}

test "an exit is accepted, with its whole name, exactly if its line has one point" (seed: u32) {
  var rng = random.new(seed)
  (words, has_second_point) = any_words(edit rng)

  // A no-break space looks like any other, but is kept in a name.
  space = any_of(edit rng, [" ", "\t", "\u{a0}"])
  line = "exit {words.join(space)} 10,4" + any_of(edit rng, ["", " # was 10,5", "#1,2 3,4"])
  if has_second_point {
    expect complaint_about(line) == "5: an exit has one point: give the middle of its doorway"
  } else {
    name = words.join(space.replace("\t", " "))
    expect plans.read(bare_floor + line).exits[1..] == [Exit { name, at: Point(10, 4) }]
  }
}

test "a unit is accepted, whole, exactly if it has no point" (seed: u32) {
  var rng = random.new(seed)
  (words, has_point) = any_words(edit rng)
  space = any_of(edit rng, [" ", "\t", "\u{a0}"])
  line = "unit {words.join(space)}" + any_of(edit rng, ["", " # was 10,5", "#1,2 3,4"])
  if has_point {
    expect complaint_about(line) == "5: a unit can't have a point in it"
  } else {
    expect plans.read(bare_floor + line).unit == words.join(space.replace("\t", " "))
  }
}

test "no kind of line can swallow one that has a point" {
  lines: List<Text> = [
    "unit mm",
    "limit 20",
    "limit-closed 30",
    "grid 2",
    "floor 0,0 10,8",
    "wall 5,0 5,6",
    "door 5,2 5,4",
    "furniture 1,1 2,3",
    "exit West 0,4",
    "room Store: 0,0 4,4",
    "room Lab: 6,0 9,4 limit 9",
  ]
  expect complaint(lines.join("\n")) == "no mistake"

  (first, second) = (each(0..lines.size), each(4..lines.size))
  joined = lines[first] + each(" ", "\t", "\u{a0}", "\u{c}", "\u{2028}") + lines[second]
  expect complaint(joined).starts_with("1: ")
}

test "the first mistake is the one that's reported, however far apart they are" {
  gap = "furniture 1,1 2,2\n".repeat(2 * lines_per_batch)
  (first, second) = each(("grid 3", "wal"), ("wal", "grid 3"), ("exit A 99,0", "exit B 0,99"))
  line = 5 + 2 * lines_per_batch
  expect complaint_about("{gap}{first}\n{gap}{second}").starts_with("{line}: ")
}

// Ends each line in any of the three ways, and the last one perhaps not at all.
fn with_any_endings(edit rng: random.Rng, lines: [Text]) -> Text {
  var text = any_of(edit rng, ["", "\u{feff}"])
  for index, line in lines {
    if index > 0 { add_any_ending(edit rng, edit text) }
    text.add(line)
  }

  if rng.chance(0.5) { add_any_ending(edit rng, edit text) }
  text
}

fn add_any_ending(edit rng: random.Rng, edit text: Text) {
  // After a CR, an LF would be the rest of that ending, and not a new one.
  endings: List<Text> = if text.ends_with("\r") { ["\r", "\r\n"] } else { ["\n", "\r", "\r\n"] }
  text.add(any_of(edit rng, endings))
}

test "a plan and its line numbers are the same, however its lines end" (seed: u32) {
  var rng = random.new(seed), lines = bare_floor.lines().map(line => "{line}")
  for x in 1..rng.between(1, 10) { lines.push("wall {x},1 {x},7") }
  for edit line in lines { line.add(any_of(edit rng, ["", " ", " # café", "#"])) }
  for _ in 0..if rng.chance(0.1) { 2 * lines_per_batch } else { rng.below(12) } {
    lines.push(any_of(edit rng, ["", "", " ", "# wall 1,1 2,2"]))
  }

  rng.shuffle(edit lines)
  expect plans.read(with_any_endings(edit rng, lines)) == plans.read(lines.join("\n"))

  // One of these is found as its line is read, and the others once the whole plan has been.
  at = rng.below(lines.size + 1)
  lines.insert(at, any_of(edit rng, ["wal 1,1 2,2", "exit East 11,4", "door 0,1 0,2"]))
  message = complaint(with_any_endings(edit rng, lines))
  expect message.starts_with("{at + 1}: ") and message == complaint(lines.join("\n"))
}
