// What's kept about the ways out from one place.
import ./lengths { Ticks }

// An exit's position in the plan's list.
pub type ExitId = u32

// `via` is the first place that the walk makes for, which is a corner or the exit itself.
pub data Walk { length: Ticks, exit: ExitId, via: u32 }

// The shortest walk, and the shortest to any other exit. Only one exit is closed at a time, so
// these two answer every check, and closing an exit needs no new search.
pub type Choices { best: Walk? = none, backup: Walk? = none }
  claim if @backup is some(backup) {
    @best is some(best) and best.length <= backup.length and best.exit != backup.exit
  }

pub fn Choices.new() -> Choices {
  claim every closed: ExitId? { result.shortest(closed) is none }

  Choices {}
}

// The shortest walk while the given exit is closed, or none if there's no way out.
pub fn Choices.shortest(self, closed: ExitId?) -> Walk? {
  if @best is some(best) and best.exit == closed { @backup } else { @best }
}

pub proof fn closing_an_exit_never_shortens_a_walk(choices: Choices, closed: ExitId) {
  claim if choices.shortest(closed) is some(detour) {
    choices.shortest(none) is some(usual) and usual.length <= detour.length
  }
}

pub proof fn nobody_is_sent_to_a_closed_exit(choices: Choices, closed: ExitId) {
  claim if choices.shortest(closed) is some(walk) { walk.exit != closed }
}

// The best walk if `rank` is 0, and otherwise the backup.
pub fn Choices.ranked(self, rank: Int) -> Walk? {
  if rank == 0 { @best } else { @backup }
}

// The walk that's kept for this exit, if it's one of the nearest two.
pub fn Choices.to(self, exit: ExitId) -> Walk? {
  if @best?.exit == exit { @best } else if @backup?.exit == exit { @backup } else { none }
}

// A walk to this exit is only of use if it's shorter than this. If it's none, any walk is of use.
pub fn Choices.length_to_beat(self, exit: ExitId) -> Ticks? {
  if @best?.exit == exit { @best?.length } else { @backup?.length }
}

// Keeps the walk if it's of use, and returns whether it was.
pub fn Choices.offer(edit self, walk: Walk) -> Bool {
  // Whichever exit is closed, the answer is the shortest of all the walks that were offered.
  claim every closed: ExitId? {
    @shortest(closed)?.length
      == if walk.exit == closed {
        (old self).shortest(closed)?.length
      } else {
        min((old self).shortest(closed)?.length else walk.length, walk.length)
      }
  }

  if @length_to_beat(walk.exit) is some(length) and walk.length >= length { return false }

  if @best is some(best) and best.length <= walk.length {
    @backup = walk
  } else {
    @backup = @shortest(walk.exit)
    @best = walk
  }

  true
}
