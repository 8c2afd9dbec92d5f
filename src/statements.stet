// Parses the lines of a plan, each without regard to the others.
import parallel
import unicode
import ./geometry { Point, Segment, max_coordinate }
import ./mistakes { Mistake }
import ./outlines { Outline }
import ./plans { Distance, Exit, Room }

// What a line says. A wall makes a statement for each of its straight parts.
pub type Statement =
  | unit(Text)
  | floor(Outline)
  | wall(Segment)
  | furniture(Outline)
  | door(Segment)
  | exit(Exit)
  | room(Room)
  | limit(Distance)
  | limit_closed(Distance)
  | grid(Distance)
  | mistake(Mistake)

const lines_per_batch = 512

// Visits the statements in order, with their line numbers. Batches of lines are parsed side by side
// first, so one that can't be parsed is passed on as a statement too, to be reported in its turn.
pub fn each_in<E>(text: Str, visit: fn(Int, take Statement) fails E) {
  lines = lines_of(text.trim_prefix("\u{feff}"))
  batches = parallel.filled_by(lines.size.ceil_div(lines_per_batch), batch => {
    statements_in(lines, batch * lines_per_batch)
  })

  for statements in take batches {
    for (number, statement) in take statements { visit(number, statement) }
  }
}

// A line ends at LF, CR LF or a lone CR. `Str.lines` only knows the first two.
fn lines_of(text: Str) -> List<Str> {
  var lines = List<Str>()
  for part in text.lines() {
    for line in part.split('\r') { lines.push(line) }
  }

  lines
}

// What one batch of lines says, with their numbers, as far as its first mistake.
fn statements_in(lines: [Str], first: Size) -> List<(Int, Statement)> {
  var statements = List<(Int, Statement)>(), words = List<Str>()
  for index in first..min(first + lines_per_batch, lines.size) {
    words.clear()
    for word in lines[index].cut('#').0.words() { words.push(word) }
    if words.is_empty() { continue }

    line = Line { number: index + 1, keyword: words[0], words: words[1..] }
    line.each_statement(statement => statements.push((line.number, statement))) catch mistake {
      statements.push((line.number, :mistake(mistake)))
      break
    }
  }

  statements
}

type Line { number: Int, keyword: Str, words: [Str] }

fn Line.mistake(self, message: Str) -> Mistake { Mistake { line: @number, message } }

fn Line.point(self, word: Str) -> Point {
  (before, after) = word.cut(',')
  (some(x), some(y)) = (before.to_int(), after?.to_int()) else fail @mistake(
    "expected a point as two whole numbers, such as 1200,-350, but found \"{word}\""
  )

  if min(x, y) < -max_coordinate or max(x, y) > max_coordinate {
    fail @mistake("a coordinate must be within {max_coordinate.with_commas()} of zero")
  }

  Point(x, y)
}

fn Line.points(self) -> List<Point> { @words.map(word => @point(word)) }

fn Line.outline(self) -> Outline {
  Outline.of(@points())
    else fail @mistake("an outline must enclose an area, and not touch or cross itself")
}

fn Line.distance(self) -> Distance {
  if @words is [word] and word.to_int() is some(number) and Distance.of(number) is some(distance) {
    return distance
  }

  fail @mistake("{@keyword} needs one whole number, from 1 to 1,000,000,000,000")
}

fn Line.name(self, words: [Str]) -> Text {
  name = words.join(" ")
  if name.is_empty() { fail @mistake("{@keyword} needs a name") }
  if name.char_list().any(character => character.is_unsafe_to_print()) {
    fail @mistake("a name can't have control characters")
  }

  name
}

fn Line.each_statement(self, add: fn(take Statement)) {
  match @keyword {
    "unit" => add(:unit(@unit()))
    "floor" => add(:floor(@outline()))
    "wall" => {
      points = @wall_points()
      for index in 1..points.size {
        add(:wall(Segment { from: points[index - 1], to: points[index] }))
      }
    }
    "furniture" => add(:furniture(@outline()))
    "door" => add(:door(@door()))
    "exit" => add(:exit(@exit()))
    "room" => add(:room(@room()))
    "limit" => add(:limit(@distance()))
    "limit-closed" => add(:limit_closed(@distance()))
    "grid" => add(:grid(@distance()))
    else => fail @mistake("\"{@keyword}\" isn't one of {keywords}")
  }
}

const keywords = "unit, floor, wall, furniture, door, exit, room, limit, limit-closed and grid"

// A point here is a sign of another line that has been run into this one.
fn Line.unit(self) -> Text {
  unit = @name(@words)
  if has_a_point(unit) { fail @mistake("a unit can't have a point in it") }
  unit
}

fn Line.wall_points(self) -> List<Point> {
  var points = @points()
  points.dedup()
  if points.size < 2 { fail @mistake("a wall needs at least two different points") }
  points
}

fn Line.door(self) -> Segment {
  points = @points()
  if points.size != 2 or points[0] == points[1] {
    fail @mistake("a door needs two different points")
  }

  Segment { from: points[0], to: points[1] }
}

fn Line.exit(self) -> Exit {
  last = @words.last() else fail @mistake("exit needs a name and a point")
  exit = Exit { at: @point(last), name: @name(@words[..@words.size - 1]) }
  if has_a_point(exit.name) {
    fail @mistake("an exit has one point: give the middle of its doorway")
  }

  exit
}

fn has_a_point(name: Str) -> Bool { unicode.words(name).any(is_written_like_a_point) }

fn is_written_like_a_point(word: Str) -> Bool {
  (x, some(y)) = word.cut(',') else return false
  is_whole_number(x) and is_whole_number(y)
}

// Unlike `to_int`, this accepts a number of any size.
fn is_whole_number(text: Str) -> Bool {
  digits = text.strip_prefix("-") else text.trim_prefix("+")
  not digits.is_empty() and digits.bytes.all(byte => byte.is_digit())
}

// Each part after the name is read as if it were a line of its own.
fn Line.room(self) -> Room {
  text = @words.join(" ")
  (before, some(after)) = text.cut(':') else fail @mistake("room needs a name, and then a colon")
  name = @name(before.words().list())
  words = after.words().list()
  first_limit = words.find_where(word => word is "limit" | "limit-closed") else words.size
  outline = Line { number: @number, keyword: @keyword, words: words[..first_limit] }.outline()

  var limit: Distance? = none, limit_closed: Distance? = none
  for pair in words[first_limit..].chunks(2) {
    part = Line { number: @number, keyword: pair[0], words: pair[1..] }
    match part.keyword {
      "limit" => set_once(edit limit, part.distance(), @number, part.keyword)
      "limit-closed" => set_once(edit limit_closed, part.distance(), @number, part.keyword)
      else => fail @mistake("expected limit or limit-closed, but found \"{part.keyword}\"")
    }
  }

  Room { name, line: @number, outline, limit, limit_closed: limit_closed else limit }
}

pub fn set_once<T>(edit setting: T?, take value: T, line: Int, keyword: Str) {
  if setting is not none { fail Mistake { line, message: "{keyword} is given twice" } }
  setting = value
}
