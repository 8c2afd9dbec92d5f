// Reads a floor plan. README.md describes the format.
import parallel
import unicode
import ./doors
import ./geometry { Point, Segment, is_same_way, max_coordinate }
import ./mistakes { Mistake }
import ./outlines { Outline }

// A limit or the grid's spacing, in the plan's unit.
pub type Distance = Int where 1 <= it <= 1_000_000_000_000

pub data Exit { name: Text, at: Point }

// A named part of the floor, which is no obstacle. A limit is none if the room doesn't give one.
pub data Room { name: Text, line: Int, outline: Outline, limit: Distance?, limit_closed: Distance? }

pub data Plan {
  unit: Text,
  floor: Outline,
  walls: List<Segment>,  // The doors have been cut from these.
  furniture: List<Outline>,
  doors: List<Segment>,
  exits: List<Exit>,
  rooms: List<Room>,
  limit: Distance,
  limit_closed: Distance,
  spacing: Distance,
}

// Everything that a route can't cross. An exit doesn't open the wall that it's on, so no route
// leaves by one exit and comes back by another.
pub fn Plan.barriers(self) -> List<Segment> {
  claim every barrier in result { @has_barrier(barrier) }

  var barriers = @floor.edges + @walls
  for piece in @furniture { barriers.extend(piece.edges) }
  barriers
}

spec fn Plan.has_barrier(self, barrier: Segment) -> Bool {
  @floor.edges.has(barrier)
    or @walls.has(barrier)
    or any piece in @furniture { piece.edges.has(barrier) }
}

const lines_per_batch = 512

// Each line is understood by itself, side by side with the others, and then they're put together in
// order.
pub fn read(text: Str) -> Plan {
  lines = lines_of(text.trim_prefix("\u{feff}"))
  batches = parallel.filled_by(lines.size.ceil_div(lines_per_batch), batch => {
    statements_in(lines, batch * lines_per_batch)
  })

  var draft = Draft {}
  for statements in take batches {
    for (number, statement) in take statements { draft.add(number, statement) }
  }

  draft.finish()
}

// A line ends at LF, CR LF or a lone CR. `Str.lines` only knows the first two.
fn lines_of(text: Str) -> List<Str> {
  var lines = List<Str>()
  for part in text.lines() {
    for line in part.split('\r') { lines.push(line) }
  }

  lines
}

type Statement =
  | unit(Text)
  | floor(Outline)
  | wall(Segment)
  | furniture(Outline)
  | door(Segment)
  | exit(Exit)
  | room(Room)
  | limit(Distance)
  | limit_closed(Distance)
  | grid(Distance)
  | mistake(Mistake)

// What one batch of lines says, with their numbers, as far as its first mistake.
fn statements_in(lines: [Str], first: Size) -> List<(Int, Statement)> {
  var statements = List<(Int, Statement)>(), words = List<Str>()
  for index in first..min(first + lines_per_batch, lines.size) {
    words.clear()
    for word in lines[index].cut('#').0.words() { words.push(word) }
    if words.is_empty() { continue }

    line = Line { number: index + 1, keyword: words[0], words: words[1..] }
    line.each_statement(statement => statements.push((line.number, statement))) catch mistake {
      statements.push((line.number, :mistake(mistake)))
      break
    }
  }

  statements
}

type Line { number: Int, keyword: Str, words: [Str] }

fn Line.mistake(self, message: Str) -> Mistake { Mistake { line: @number, message } }

fn Line.point(self, word: Str) -> Point {
  (before, after) = word.cut(',')
  (some(x), some(y)) = (before.to_int(), after?.to_int()) else fail @mistake(
    "expected a point as two whole numbers, such as 1200,-350, but found \"{word}\""
  )

  if min(x, y) < -max_coordinate or max(x, y) > max_coordinate {
    fail @mistake("a coordinate must be within {max_coordinate.with_commas()} of zero")
  }

  Point(x, y)
}

fn Line.points(self) -> List<Point> { @words.map(word => @point(word)) }

fn Line.outline(self) -> Outline {
  Outline.of(@points())
    else fail @mistake("an outline must enclose an area, and not touch or cross itself")
}

fn Line.distance(self) -> Distance {
  if @words is [word] and word.to_int() is some(number) and Distance.of(number) is some(distance) {
    return distance
  }

  fail @mistake("{@keyword} needs one whole number, from 1 to 1,000,000,000,000")
}

fn Line.name(self, words: [Str]) -> Text {
  name = words.join(" ")
  if name.is_empty() { fail @mistake("{@keyword} needs a name") }
  if name.char_list().any(character => character.is_unsafe_to_print()) {
    fail @mistake("a name can't have control characters")
  }

  name
}

fn Line.each_statement(self, add: fn(take Statement)) {
  match @keyword {
    "unit" => add(:unit(@unit()))
    "floor" => add(:floor(@outline()))
    "wall" => {
      points = @wall_points()
      for index in 1..points.size {
        add(:wall(Segment { from: points[index - 1], to: points[index] }))
      }
    }
    "furniture" => add(:furniture(@outline()))
    "door" => add(:door(@door()))
    "exit" => add(:exit(@exit()))
    "room" => add(:room(@room()))
    "limit" => add(:limit(@distance()))
    "limit-closed" => add(:limit_closed(@distance()))
    "grid" => add(:grid(@distance()))
    else => fail @mistake("\"{@keyword}\" isn't one of {keywords}")
  }
}

const keywords = "unit, floor, wall, furniture, door, exit, room, limit, limit-closed and grid"

// A point here is a sign of another line that has been run into this one.
fn Line.unit(self) -> Text {
  unit = @name(@words)
  if has_a_point(unit) { fail @mistake("a unit can't have a point in it") }
  unit
}

fn Line.wall_points(self) -> List<Point> {
  var points = @points()
  points.dedup()
  if points.size < 2 { fail @mistake("a wall needs at least two different points") }
  points
}

fn Line.door(self) -> Segment {
  points = @points()
  if points.size != 2 or points[0] == points[1] {
    fail @mistake("a door needs two different points")
  }

  Segment { from: points[0], to: points[1] }
}

fn Line.exit(self) -> Exit {
  last = @words.last() else fail @mistake("exit needs a name and a point")
  exit = Exit { at: @point(last), name: @name(@words[..@words.size - 1]) }
  if has_a_point(exit.name) {
    fail @mistake("an exit has one point: give the middle of its doorway")
  }

  exit
}

fn has_a_point(name: Str) -> Bool { unicode.words(name).any(is_written_like_a_point) }

fn is_written_like_a_point(word: Str) -> Bool {
  (x, some(y)) = word.cut(',') else return false
  is_whole_number(x) and is_whole_number(y)
}

// Unlike `to_int`, this accepts a number of any size.
fn is_whole_number(text: Str) -> Bool {
  digits = text.strip_prefix("-") else text.trim_prefix("+")
  not digits.is_empty() and digits.bytes.all(byte => byte.is_digit())
}

// Each part after the name is read as if it were a line of its own.
fn Line.room(self) -> Room {
  text = @words.join(" ")
  (before, some(after)) = text.cut(':') else fail @mistake("room needs a name, and then a colon")
  name = @name(before.words().list())
  words = after.words().list()
  first_limit = words.find_where(word => word is "limit" | "limit-closed") else words.size
  outline = Line { number: @number, keyword: @keyword, words: words[..first_limit] }.outline()

  var limit: Distance? = none, limit_closed: Distance? = none
  for pair in words[first_limit..].chunks(2) {
    part = Line { number: @number, keyword: pair[0], words: pair[1..] }
    match part.keyword {
      "limit" => set_once(edit limit, part.distance(), @number, part.keyword)
      "limit-closed" => set_once(edit limit_closed, part.distance(), @number, part.keyword)
      else => fail @mistake("expected limit or limit-closed, but found \"{part.keyword}\"")
    }
  }

  Room { name, line: @number, outline, limit, limit_closed: limit_closed else limit }
}

// Lines may come in any order, so doors and exits keep their line numbers until all have been read.
type Draft {
  unit: Text? = none,
  floor: Outline? = none,
  walls: List<Segment> = [],
  furniture: List<Outline> = [],
  doors: List<(Int, Segment)> = [],
  exits: List<(Int, Exit)> = [],
  rooms: List<Room> = [],
  room_names: Set<Text> = Set(),
  limit: Distance? = none,
  limit_closed: Distance? = none,
  spacing: Distance? = none,
}

fn Draft.add(edit self, line: Int, take statement: Statement) {
  match take statement {
    :unit(name) => set_once(edit @unit, name, line, "unit")
    :floor(outline) => set_once(edit @floor, outline, line, "floor")
    :wall(wall) => @walls.push(wall)
    :furniture(piece) => @furniture.push(piece)
    :door(door) => @doors.push((line, door))
    :exit(exit) => @add_exit(line, exit)
    :room(room) => @add_room(room)
    :limit(limit) => set_once(edit @limit, limit, line, "limit")
    :limit_closed(limit) => set_once(edit @limit_closed, limit, line, "limit-closed")
    :grid(spacing) => set_once(edit @spacing, spacing, line, "grid")
    :mistake(mistake) => fail mistake
  }
}

fn set_once<T>(edit setting: T?, take value: T, line: Int, keyword: Str) {
  if setting is not none { fail Mistake { line, message: "{keyword} is given twice" } }
  setting = value
}

fn Draft.add_exit(edit self, line: Int, take exit: Exit) {
  // A twin would stay open when this exit is closed.
  if @exits.any(((_, other)) => other.name == exit.name or other.at == exit.at) {
    fail Mistake { line, message: "another exit has the same name or the same place" }
  }

  @exits.push((line, exit))
}

fn Draft.add_room(edit self, take room: Room) {
  if @room_names.has(room.name) {
    fail Mistake { line: room.line, message: "another room has the same name" }
  }

  @room_names.add(room.name)
  @rooms.push(room)
}

fn missing(keyword: Str) -> Mistake {
  Mistake { line: none, message: "the plan has no {keyword} line" }
}

// Whether the point is on a wall as it was drawn, or on the outline of the floor or of furniture.
spec fn Draft.has_line_at(self, point: Point) -> Bool {
  (any wall in @walls { wall.has(point) })
    or (@floor is some(floor) and any edge in floor.edges { edge.has(point) })
    or any piece in @furniture {
      any edge in piece.edges { edge.has(point) }
    }
}

fn Draft.finish(take self) -> Plan {
  // Each limit is the one that was given, and the first stands in for a missing second.
  claim if succeeds {
    @limit == result.limit and result.limit_closed == (@limit_closed else result.limit)
  }

  // Every door is kept, and none has an end that's on nothing.
  claim if succeeds {
    result.doors == @doors.map(((_, door)) => door)
      and every door in result.doors { @has_line_at(door.from) and @has_line_at(door.to) }
  }

  limit = @limit else fail missing("limit")
  var plan = Plan {
    unit: @unit else "units",
    floor: @floor else fail missing("floor"),
    walls: @walls,
    furniture: @furniture.take(),
    doors: @doors.map(((_, door)) => door),
    exits: @exits.map(((_, exit)) => exit),
    rooms: @rooms.take(),
    limit,
    limit_closed: @limit_closed else limit,
    spacing: @spacing else fail missing("grid"),
  }

  if plan.exits.is_empty() { fail missing("exit") }

  plan.walls = @cut_doors(plan)
  for index, problem in parallel.map(plan.exits, exit => exit_problem(exit.at, plan)) {
    if problem is some(message) { fail Mistake { line: @exits[index].0, message } }
  }

  plan
}

// The walls that are left.
fn Draft.cut_doors(self, uncut: Plan) -> List<Segment> {
  var (cutter, loose_ends) = parallel.both_complete(
    () => doors.Cutter(@walls),
    () => doors.loose_ends(uncut.doors, uncut.barriers()),
  )

  for (line, door) in @doors {
    if uncut.floor.edges.any(edge => doors.lies_along(door, edge)) {
      fail Mistake {
        line,
        message: "a door can't be on the floor's outline: if it's a way out, make it an exit",
      }
    }

    if loose_ends.has(door.from) or loose_ends.has(door.to) {
      fail Mistake {
        line,
        message: "a door must lie exactly along a wall, or span a gap between walls",
      }
    }

    cutter.cut(door)
  }

  cutter.standing_walls()
}

fn exit_problem(at: Point, plan: Plan) -> Text? {
  if not plan.floor.covers(at) {
    return "an exit must be on the floor's outline, or inside it"
  }

  // An exit on a joint could be reached from every room that meets there.
  if is_on_wall_joint(at, plan) or is_on_joint_between_rooms(at, plan) {
    return "an exit can't be on a joint between walls: put it in the middle of its doorway"
  }

  none
}

fn is_on_wall_joint(at: Point, plan: Plan) -> Bool {
  wall = plan.walls.first_where(wall => wall.has(at)) else return false
  (plan.floor.edges + plan.walls).any(other => other.has(at) and not other.is_in_line_with(wall))
}

// Furniture may be a thick wall, or just a cabinet by the door. So a joint that it makes only
// counts if it keeps two pieces of open floor apart.
fn is_on_joint_between_rooms(at: Point, plan: Plan) -> Bool {
  nearby = plan.furniture.filter(piece => piece.bounds.has(at))
  var meeting = plan.floor.edges + nearby.flat_map(piece => copy piece.edges)
  meeting.retain(edge => edge.has(at))
  meeting.extend(plan.walls.filter(wall => wall.has(at)))
  if meeting.all(barrier => barrier.is_in_line_with(meeting[0])) { return false }

  // Each room is to the left of one of the ways along these barriers.
  var ends = meeting.map(barrier => barrier.from) + meeting.map(barrier => barrier.to)
  ends.retain(end => {
    end != at
      and plan.floor.covers_left_of(at, end)
      and not nearby.any(piece => piece.covers_left_of(at, end))
  })

  ends.any(end => not is_same_way(at, ends[0], end))
}
