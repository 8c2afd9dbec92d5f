import ./plans

test "a route that's shown never passes a fork, so it's the one that a single search finds" {
  // There's the same walk around either side of the desk, to the tip of the wall. The posts are
  // only there to make enough corners for several regions.
  var text = "floor 0,0 3000,3000\nexit South 2500,0\nlimit 9\ngrid 500\n"
  text.add("furniture 2400,100 2600,200\nwall 0,300 2500,300\nwall 0,2000 3000,2000\n")
  for post in 0..300 {
    text.add("furniture {5 + 9 * post},2100 {10 + 9 * post},2105\n")
  }

  plan = plans.read(text)
  inspection = Inspection(plan, 100, is_drawn: each(false, true))
  walk = inspection.checks[0].longest[0].walk
  expect Routes(Scene.of(plan)).pass_a_fork(walk)
  expect not inspection.routes.pass_a_fork(walk)
}
