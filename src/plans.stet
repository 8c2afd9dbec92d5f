// A floor plan, and how one is read.
import ./drafts { Draft }
import ./geometry { Point, Segment }
import ./outlines { Outline }
import ./statements

// A limit or the grid's spacing, in the plan's unit.
pub type Distance = Int where 1 <= it <= 1_000_000_000_000

pub data Exit { name: Text, at: Point }

// A named part of the floor, which is no obstacle. A limit is none if the room doesn't give one.
pub data Room { name: Text, line: Int, outline: Outline, limit: Distance?, limit_closed: Distance? }

pub data Plan {
  unit: Text,
  floor: Outline,
  walls: List<Segment>,  // The doors have been cut from these.
  furniture: List<Outline>,
  doors: List<Segment>,
  exits: List<Exit>,
  rooms: List<Room>,
  limit: Distance,
  limit_closed: Distance,
  spacing: Distance,
}

// README.md describes the format. It fails with the first mistake that it finds.
pub fn read(text: Str) -> Plan {
  var draft = Draft()
  statements.each_in(text, (line, statement) => draft.add(line, statement))
  draft.finish()
}
