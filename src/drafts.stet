// Gathers a plan's statements, and makes a plan of them once they've all been read.
import parallel
import ./doors { Door }
import ./exits
import ./geometry { Point, Segment }
import ./mistakes { Mistake }
import ./outlines { Outline }
import ./plans { Distance, Exit, Plan, Room }
import ./statements { Statement, set_once }

// Lines may come in any order, so doors and exits keep their line numbers until all have been read.
pub type Draft {
  unit: Text? = none,
  floor: Outline? = none,
  walls: List<Segment> = [],
  furniture: List<Outline> = [],
  doors: List<Door> = [],
  exits: List<(Int, Exit)> = [],
  rooms: List<Room> = [],
  room_names: Set<Text> = Set(),
  limit: Distance? = none,
  limit_closed: Distance? = none,
  spacing: Distance? = none,
}

pub fn Draft.new() -> Draft { Draft {} }

pub fn Draft.add(edit self, line: Int, take statement: Statement) {
  match take statement {
    :unit(name) => set_once(edit @unit, name, line, "unit")
    :floor(outline) => set_once(edit @floor, outline, line, "floor")
    :wall(wall) => @walls.push(wall)
    :furniture(piece) => @furniture.push(piece)
    :door(opening) => @doors.push(Door { line, opening })
    :exit(exit) => @add_exit(line, exit)
    :room(room) => @add_room(room)
    :limit(limit) => set_once(edit @limit, limit, line, "limit")
    :limit_closed(limit) => set_once(edit @limit_closed, limit, line, "limit-closed")
    :grid(spacing) => set_once(edit @spacing, spacing, line, "grid")
    :mistake(mistake) => fail mistake
  }
}

fn Draft.add_exit(edit self, line: Int, take exit: Exit) {
  // A twin would stay open when this exit is closed.
  if @exits.any(((_, other)) => other.name == exit.name or other.at == exit.at) {
    fail Mistake { line, message: "another exit has the same name or the same place" }
  }

  @exits.push((line, exit))
}

fn Draft.add_room(edit self, take room: Room) {
  if @room_names.has(room.name) {
    fail Mistake { line: room.line, message: "another room has the same name" }
  }

  @room_names.add(room.name)
  @rooms.push(room)
}

fn missing(keyword: Str) -> Mistake {
  Mistake { line: none, message: "the plan has no {keyword} line" }
}

// Whether the point is on a wall as it was drawn, or on the outline of the floor or of furniture.
spec fn Draft.has_line_at(self, point: Point) -> Bool {
  (any wall in @walls { wall.has(point) })
    or (@floor is some(floor) and any edge in floor.edges { edge.has(point) })
    or any piece in @furniture {
      any edge in piece.edges { edge.has(point) }
    }
}

// Checks what needs the whole plan: that nothing is missing, then the doors, and then the exits.
pub fn Draft.finish(take self) -> Plan {
  // Each limit is the one that was given, and the first stands in for a missing second.
  claim if succeeds {
    @limit == result.limit and result.limit_closed == (@limit_closed else result.limit)
  }

  // Every door is kept, and none has an end that's on nothing.
  claim if succeeds {
    result.doors == @doors.map(door => door.opening)
      and every door in result.doors { @has_line_at(door.from) and @has_line_at(door.to) }
  }

  limit = @limit else fail missing("limit")
  floor = @floor else fail missing("floor")
  spacing = @spacing else fail missing("grid")
  if @exits.is_empty() { fail missing("exit") }

  walls = doors.cut_from(@walls, @doors, floor, @furniture)
  plan = Plan {
    unit: @unit else "units",
    floor,
    walls,
    furniture: @furniture.take(),
    doors: @doors.map(door => door.opening),
    exits: @exits.map(((_, exit)) => exit),
    rooms: @rooms.take(),
    limit,
    limit_closed: @limit_closed else limit,
    spacing,
  }

  for index, problem in parallel.map(plan.exits, exit => exits.problem_at(exit.at, plan)) {
    if problem is some(message) { fail Mistake { line: @exits[index].0, message } }
  }

  plan
}
