// However many exits there are, a point fares in only three ways. So what's kept about those three
// answers every check.
import ./plans { Distance }
import ./walks { ExitId }
import ./zonings { Limits }

// What a check is to one point. With another exit closed, the point keeps its best walk, but is
// held to the other limit. With its nearest closed, it also has to take its backup.
pub type Situation = all_open | other_closed | nearest_closed

// `nearest` is the point's nearest exit, or is negative if it has none.
pub inline fn Situation.of(nearest: Int, closed: ExitId?) -> Situation {
  exit = closed else return :all_open
  if Int(exit) == nearest { :nearest_closed } else { :other_closed }
}

const bits_per_grade = 3

// A small number for how a walk compares with its limit.
pub type Grade = Int where 0 <= it < 1 << bits_per_grade

// A point's grade in each situation. They're packed into one number, so that vectors can work them
// out, and neighbors that fare alike are quick to find.
pub type Grades = u16

// This many of those bits are used.
pub const grades_width = 3 * bits_per_grade

inline fn Situation.shift(self) -> Int { bits_per_grade * Int(self) }

// Packs a point's grades. `grade` is given the length of its walk in each situation, and its limit
// there. The result is left as an Int, since vectors that go on to use it are slower with a u16.
pub inline fn pack_grades(
  best: Int,
  backup: Int,
  limits: Limits,
  grade: fn(Int, Distance) -> Grade,
) -> Int {
  (grade(best, limits.all_open) << Situation.all_open.shift())
    | (grade(best, limits.one_closed) << Situation.other_closed.shift())
    | (grade(backup, limits.one_closed) << Situation.nearest_closed.shift())
}

pub inline fn Situation.grade_in(self, grades: Grades) -> Grade {
  (Int(grades) >> @shift()) & ((1 << bits_per_grade) - 1)
}
