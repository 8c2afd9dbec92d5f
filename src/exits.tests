import random
import ./geometry { Segment }
import ./plain
import ./plans { complaint_about }
import ./sketches

test "an exit can't be where a wall joins a thick one that's drawn as furniture" {
  expect complaint_about("exit Stair 6,4\nfurniture 4,0 6,8\nwall 6,4 10,4")
    == "5: an exit can't be on a joint between walls: put it in the middle of its doorway"
}

// Goes once around a point of a roomy sketch, in steps too small to miss a room, and counts the
// times that it comes through a barrier onto open floor.
fn rooms_around(at: Point, plan: Plan, meeting: [Segment]) -> Int {
  reach = 128
  var ring = List<Point>()
  for (across, up) in [(1, 0), (0, 1), (-1, 0), (0, -1)] {
    for along in -reach..reach {
      ring.push(Point(at.x + across * reach - up * along, at.y + up * reach + across * along))
    }
  }

  geometry.edges(ring).count(step => {
    meeting.any(barrier => barrier.touches(step))
      and not meeting.any(barrier => barrier.has(step.to))
      and plan.floor.covers(step.to)
      and not plan.furniture.any(piece => piece.covers(step.to))
  })
}

test "an exit serves one room, or the two sides of a straight wall" (seed: u32) {
  set_time_limit(120s)
  var rng = random.new(seed)
  var plan = sketches.any_plan(edit rng, :roomy, 4)
  for _ in 0..3 {
    plan.furniture.push(sketches.any_outline(edit rng, :roomy, 5))
  }

  barriers = plain.barriers(plan)
  for at in Set.of(barriers.map(barrier => barrier.to)) {
    meeting = barriers.filter(barrier => barrier.has(at))
    is_straight = meeting.all(barrier => barrier.is_in_line_with(meeting[0]))
    is_allowed = plan.floor.covers(at) and (is_straight or rooms_around(at, plan, meeting) <= 1)

    // A joint of a thin wall may be refused even if it's only in one room.
    if problem_at(at, plan) is none {
      expect is_allowed
    } else {
      expect not is_allowed or (not is_straight and plan.walls.any(wall => wall.has(at)))
    }
  }
}
