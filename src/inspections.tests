import ./plans

// There's the same walk around either side of the desk, to the tip of the wall. The posts are only
// there to make enough corners for several regions.
fn forked_floor() -> Text {
  var text = "floor 0,0 3000,3000\nexit South 2500,0\nlimit 9\ngrid 500\n"
  text.add("furniture 2400,100 2600,200\nwall 0,300 2500,300\nwall 0,2000 3000,2000\n")
  for post in 0..300 {
    text.add("furniture {5 + 9 * post},2100 {10 + 9 * post},2105\n")
  }

  text
}

test "a route that's shown never passes a fork, so it's the one that a single search finds" {
  plan = plans.read(forked_floor())
  inspection = Inspection(plan, 100, is_drawn: each(false, true))
  walk = inspection.checks[0].longest[0].walk
  expect Routes(Scene.of(plan)).pass_a_fork(walk)
  expect not inspection.routes.pass_a_fork(walk)
}

test "a room's route that's shown passes no fork, when the floor's longest walk is elsewhere" {
  var maze = ""
  for x in 300..700 by 100 {
    maze.add("wall {x},10 {x},300\nwall {x + 50},0 {x + 50},290\n")
  }

  plan = plans.read(forked_floor() + maze + "room Corner: 0,1500 500,2000")
  routes = Routes(Scene.of(plan))
  inspection = Inspection(plan, 100, is_drawn: false)
  expect not routes.pass_a_fork(inspection.checks[0].longest[0].walk)

  walk = inspection.rooms[0][0].walk_to_show()?.walk else panic("the room fails")
  expect routes.pass_a_fork(walk) and not inspection.routes.pass_a_fork(walk)
}
