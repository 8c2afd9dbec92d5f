type FewExits = u32 where it < 4
type Short = Int where 0 <= it < 6

test "two walks answer as well as all of them would" (offers: List<(Short, FewExits)>) {
  walks = offers.map(((length, exit)) => Walk { length, exit, via: 0 })
  var choices = Choices()
  for walk in walks {
    before = copy choices
    is_kept = choices.offer(walk)
    expect is_kept == (choices != before)
    if is_kept { expect choices.to(walk.exit) == walk }
  }

  expect choices.shortest(none)?.length == walks.map(walk => walk.length).min()
  for closed in 0..4 {
    open = walks.filter(walk => walk.exit != closed)
    expect choices.shortest(u32(closed))?.length == open.map(walk => walk.length).min()
  }
}
