// Where an exit may be.
import ./geometry { Point, is_same_way }
import ./plans { Plan }

// Why an exit can't be at this point, or none if it can.
pub fn problem_at(at: Point, plan: Plan) -> Text? {
  if not plan.floor.covers(at) {
    return "an exit must be on the floor's outline, or inside it"
  }

  // An exit on a joint could be reached from every room that meets there.
  if is_on_wall_joint(at, plan) or is_on_joint_between_rooms(at, plan) {
    return "an exit can't be on a joint between walls: put it in the middle of its doorway"
  }

  none
}

fn is_on_wall_joint(at: Point, plan: Plan) -> Bool {
  wall = plan.walls.first_where(wall => wall.has(at)) else return false
  (plan.floor.edges + plan.walls).any(other => other.has(at) and not other.is_in_line_with(wall))
}

// Furniture may be a thick wall, or just a cabinet by the door. So a joint that it makes only
// counts if it keeps two pieces of open floor apart.
fn is_on_joint_between_rooms(at: Point, plan: Plan) -> Bool {
  nearby = plan.furniture.filter(piece => piece.bounds.has(at))
  var meeting = plan.floor.edges + nearby.flat_map(piece => copy piece.edges)
  meeting.retain(edge => edge.has(at))
  meeting.extend(plan.walls.filter(wall => wall.has(at)))
  if meeting.all(barrier => barrier.is_in_line_with(meeting[0])) { return false }

  // Each room is to the left of one of the ways along these barriers.
  var ends = meeting.map(barrier => barrier.from) + meeting.map(barrier => barrier.to)
  ends.retain(end => {
    end != at
      and plan.floor.covers_left_of(at, end)
      and not nearby.any(piece => piece.covers_left_of(at, end))
  })

  ends.any(end => not is_same_way(at, ends[0], end))
}
