// Decides the line between every two places. Each place that a beam reaches is tested against the
// walls in that beam, eight at a time, and all the others are behind the walls that stopped it.
import masks
import parallel
import ./beams { Arc, Crossing, Face, Tracer, first_lanes }
import ./geometry { Coordinate, Point, Segment, side, turn }
import ./scenes { Scene }
import ./sight { Sides }
import ./strips { lanes }

// Places are taken in groups that are next to each other in the list, and so usually on the plan.
pub const group_size = 16

// For each place of one group, a bit for each place that it sees in the group `other`.
type Block { other: u32, rows: [u16; group_size] = [0; group_size] }

// What one group sees. `rows` has all of its first place's masks, one for each of `others`, then
// all of its second place's, and so on. They're followed by a spare vector's worth.
type View { others: List<u32>, rows: List<u16> }

pub type SightLines { views: List<View>, counts: List<u32> }

// The groups that have a place in sight of any in this one, in order.
pub inline fn SightLines.groups_seen_by(self, group: Size) -> [u32] { @views[group].others }

// Visits each group from `first` up to `end` that has places in sight of this one, in order, with a
// bit for each of those.
pub inline fn SightLines.each_group(
  self,
  place: Size,
  first: Size,
  end: Size,
  visit: fn(Size, u16),
) {
  View { others, rows } = @views[place / group_size]
  offset = place % group_size * others.size
  (from, to) =
    (others.partition_point(other => other < first), others.partition_point(other => other < end))
  for start in from..to by 64 {
    row = rows[offset + start..offset + start + 64]
    in_sight = masks.bitmask_x64(lane => row[lane] != 0)
    each_bit(in_sight & (u64.max_value() >> max(start + 64 - to, 0)), lane => {
      visit(others[start + lane], row[lane & 63])
    })
  }
}

// Starts to fetch what `each_group` reads.
pub inline fn SightLines.prefetch(self, place: Size) {
  View { others, rows } = @views[place / group_size]
  for start in 0..others.size by 16 { others.prefetch(start) }
  offset = place % group_size * others.size
  for start in offset..offset + others.size + 64 by 32 { rows.prefetch(start) }
}

// How many others each place can see.
pub fn SightLines.into_counts(take self) -> List<u32> { @counts.take() }

pub inline fn each_bit(mask: u64, visit: fn(Int)) {
  var rest = mask
  while rest != 0 {
    visit(masks.first_set_bit(rest))
    rest = masks.clear_first_set_bit(rest)
  }
}

const groups_per_batch = 8

pub fn SightLines.new(scene: Scene) -> SightLines {
  group_count = scene.places.size.ceil_div(group_size)
  var forward = List.filled(group_count, List<Block>())
  forward.parallel_chunks(groups_per_batch, (first, edit batch) => {
    var looker = Looker { slots: List.filled(group_count, u32(0)) }, tracer = Tracer()
    for offset in 0..batch.size {
      batch[offset] = looker.look_from_group(scene, first + offset, edit tracer)
    }
  })

  // Sight goes both ways, so each line is only tested from one of its ends.
  var starts = List.filled(group_count + 1, u32(0))
  for blocks in forward {
    for block in blocks { starts[block.other] += 1 }
  }

  for group in 1..starts.size { starts[group] += starts[group - 1] }
  var seen_by = List.filled(starts[group_count], (u32(0), u32(0)))
  for group, blocks in forward {
    for index, block in blocks {
      starts[block.other] -= 1
      seen_by[starts[block.other]] = (u32(group), u32(index))
    }
  }

  var views = List.filled(group_count, View { others: [], rows: [] })
  var counts = List.filled(scene.places.size, u32(0))
  parallel.each_index(group_count, group => {
    views[group] = View(forward, group, seen_by[starts[group]..starts[group + 1]])
    views[group].count(edit counts.chunk_up_to(group, group_size))
  })

  SightLines { views, counts }
}

simd fn View.count(self, edit counts: [u32]) {
  for place, edit count in counts {
    row = @rows[place * @others.size..(place + 1) * @others.size]
    count = u32(row.sum(seen => seen.count_ones()))
  }
}

// `seen_by` says where to find the blocks of other groups that see this one.
simd fn View.new(forward: [List<Block>], group: Size, seen_by: [(u32, u32)]) -> View {
  var others = forward[group].map(block => block.other) + seen_by.map(((other, _)) => other)
  others.sort()
  others.dedup()
  var rows = List.filled(others.size * group_size + 64, u16(0))
  for block in forward[group] {
    column = others.partition_point(other => other < block.other)
    for place in 0..group_size { rows[place * others.size + column] = block.rows[place] }
  }

  for (seer, index) in seen_by {
    column = others.partition_point(other => other < seer)
    theirs = forward[seer][index].rows
    for place in 0..group_size {
      rows[place * others.size + column] |= masks.bitmask_x16(
        lane => (theirs[lane] & (u16(1) << place)) != 0
      )
    }
  }

  View { others, rows }
}

// `slots` has each group's position in `blocks`, if the block at that position is that group's.
type Looker { slots: List<u32>, blocks: List<Block> = [] }

simd fn Looker.look_from_group(
  edit self,
  scene: Scene,
  group: Size,
  edit tracer: Tracer,
) -> List<Block> {
  @blocks.clear()
  for place in group * group_size..min((group + 1) * group_size, scene.places.size) {
    eye = scene.places[place]
    if place < scene.exit_count {
      scene.each_place_at(eye.at.x, eye.at.y, other => if other != place { @note(place, other) })
    }

    Arc.open_at(eye).each_part((heading, arc) => {
      if heading.sign < 0 { return }
      tracer.trace(
        scene,
        place,
        heading,
        arc,
        wants_ends: false,
        crosses: (so_far, crossing) => @look_across(scene, place, so_far, crossing),
        is_spent: (_, _) => false,
        ends: (_, _, _) => {},
      )
    })
  }

  copy @blocks
}

inline fn Looker.look_across(
  edit self,
  scene: Scene,
  place: Size,
  tracer: Tracer,
  crossing: Crossing,
) {
  proved require tracer.all_face(crossing.eye)

  (eye, arc) = (crossing.eye, crossing.beam.arc)
  places = scene.filing(crossing.heading.axis).places
  (first, end) = places.rows(crossing.first_cell, crossing.last_cell)
  for row in first..end by lanes {
    (x, y) = (places.x[row..row + lanes], places.y[row..row + lanes])

    // A line along the edge of the beam has only one of its sides in the beam.
    var from_right = [0; lanes], to_left = [0; lanes], left: u8 = 0, right: u8 = 0
    for lane in 0..lanes {
      line = eye.offset_to(Point { x: x[lane], y: y[lane] })
      (from_right[lane], to_left[lane]) = (turn(arc.right, line), turn(line, arc.left))
    }

    for lane in 0..lanes {
      left |= if (from_right[lane] >= 0) & (to_left[lane] > 0) { u8(1) << lane } else { 0 }
      right |= if (from_right[lane] > 0) & (to_left[lane] >= 0) { u8(1) << lane } else { 0 }
    }

    in_range = first_lanes(end - row)
    if (u64(left | right) & in_range) == 0 { continue }

    for face in tracer.faces_met() {
      (on_left, on_right) = blocked_lanes(face, eye, x, y)
      (left, right) = (left & ~on_left, right & ~on_right)
    }

    tracer.each_stop(crossing.beam, face => {
      (on_left, on_right) = blocked_lanes(face, eye, x, y)
      (left, right) = (left & ~on_left, right & ~on_right)
    })

    each_bit(u64(left | right) & in_range, lane => {
      other = places.number[row + lane]
      blocked = sight.blocked_at_far_end(eye, scene.places[other])
      is_left_clear = (((left >> (lane & 7)) & 1) == 1) & (not blocked.left)
      is_right_clear = (((right >> (lane & 7)) & 1) == 1) & (not blocked.right)
      if is_left_clear | is_right_clear { @note(place, other) }
    })
  }
}

// A bit for each point whose line from the eye has its left side blocked by the face, and likewise
// its right.
inline fn blocked_lanes(face: Face, eye: Point, x: [Coordinate], y: [Coordinate]) -> (u8, u8) {
  require x.size == lanes, y.size == lanes
  proved require face.faces(eye)

  // Each lane has the plain rule's answer.
  claim every lane in 0..lanes {
    sight.blocked_sides(face.wall, Segment { from: eye, to: Point { x: x[lane], y: y[lane] } })
      == Sides { left: ((result.0 >> lane) & 1) == 1, right: ((result.1 >> lane) & 1) == 1 }
  }

  var depths = [0; lanes], starts = [0; lanes], ends = [0; lanes]
  for lane in 0..lanes {
    point = Point { x: x[lane], y: y[lane] }
    depths[lane] = side(face.wall.from, face.wall.to, point)
    (starts[lane], ends[lane]) = (side(eye, face.wall.from, point), side(eye, face.wall.to, point))
  }

  var left: u8 = 0, right: u8 = 0
  for lane in 0..lanes {
    (is_behind, start, end) = (depths[lane] < 0, starts[lane], ends[lane])
    left |= if is_behind & (start >= 0) & (end < 0) { u8(1) << lane } else { 0 }
    right |= if is_behind & (start > 0) & (end <= 0) { u8(1) << lane } else { 0 }
  }

  (left, right)
}

inline fn Looker.note(edit self, place: Size, seen: u32) {
  other = seen / group_size
  if @slots[other] >= @blocks.size or @blocks[@slots[other]].other != other {
    @slots[other] = u32(@blocks.size)
    @blocks.push(Block { other })
  }

  @blocks[@slots[other]].rows[place % group_size] |= u16(1) << Int(seen % group_size)
}
