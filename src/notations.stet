// How lengths are written, in the report and the picture. Nothing that checks a plan knows of this.
import ./lengths { Ticks, whole_units }
import ./plans { Distance }
import ./zonings { LimitRange }

pub type Notation { pub readonly unit: Text }

pub fn Notation.new(plan_unit: Str) -> Notation { Notation { unit: plan_unit } }

// The length of a walk, rounded up.
pub fn Notation.walk(self, length: Ticks) -> Text { "{whole_units(length)}" }

// A limit or the grid's spacing.
pub fn Notation.exact(self, distance: Distance) -> Text { "{distance}" }

pub fn Notation.limits(self, range: LimitRange) -> Text {
  LimitRange { lowest, highest } = range
  if lowest == highest { @exact(lowest) } else { "{@exact(lowest)}-{@exact(highest)}" }
}

expect Notation("ft").walk(5 * 1024 + 1) == "6"
expect Notation("ft").limits(LimitRange { lowest: 4, highest: 4 }) == "4"
expect Notation("ft").limits(LimitRange { lowest: 4, highest: 8 }) == "4-8"
