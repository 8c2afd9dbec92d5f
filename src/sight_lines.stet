// Tests the line between every two places.
import parallel
import ./groups { Group, Shadow, group_size }
import ./obstacles { Obstacles }
import ./sight { Corner }

// For each place, the positions of the others that it can see, in order.
pub fn among(places: [Corner], obstacles: Obstacles) -> List<List<u32>> {
  grouped = places.chunks(group_size).map(members => Group(copy members))
  later =
    parallel.filled_by(places.size, index => seen_after(index, places[index], grouped, obstacles))

  // Sight goes both ways, so each line is tested from only one of its ends.
  var neighbors = List.filled(places.size, List<u32>())
  for index, others in take later {
    for other in others { neighbors[other].push(u32(index)) }
    neighbors[index].append(others)
  }

  neighbors
}

fn seen_after(index: Size, from: Corner, grouped: [Group], obstacles: Obstacles) -> List<u32> {
  var seen = List<u32>(), shadow = Shadow.empty(from.at)
  for number in (index + 1) / group_size..grouped.size {
    group = grouped[number]
    first = number * group_size
    wanted = group.everyone() & (u64.max_value() <<% max(index + 1 - first, 0))
    visible = group.visible(wanted, from, obstacles, edit shadow)
    groups.each_lane(visible, lane => seen.push(u32(first + lane)))
  }

  seen
}
