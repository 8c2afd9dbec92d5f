// How lengths are written, in the report and the picture. Nothing that checks a plan knows of this.
import ./lengths { Ticks, ticks_per_unit, whole_units }
import ./mistakes { Mistake }
import ./plans { Distance }
import ./zonings { LimitRange }

// The units that a plan may be in, if its lengths are to be written in metres.
pub table MetricUnit | millimetres: Int {
  mm                 | 1
  cm                 | 10
}

spec fn MetricUnit.per_metre(self) -> Int {
  match self {
    :mm => 1000
    :cm => 100
  }
}

type Metres = Decimal(3)
type RoundedMetres = Decimal(1)

// `converts_from` is none if lengths are written in the plan's own unit.
pub type Notation { pub readonly unit: Text, converts_from: MetricUnit? }

pub fn Notation.new(plan_unit: Str, in_metres: Bool = false) -> Notation {
  claim fails == (in_metres and plan_unit != "mm" and plan_unit != "cm")
  claim if succeeds and in_metres {
    result.unit == "m" and result.converts_from == if plan_unit == "mm" { :mm } else { :cm }
  }

  claim if succeeds and not in_metres { result.unit == plan_unit and result.converts_from is none }

  if not in_metres { return Notation { unit: plan_unit, converts_from: none } }

  unit = MetricUnit.from_name(plan_unit)
    else fail Mistake { line: none, message: "--metres needs a plan whose unit is mm or cm" }
  Notation { unit: "m", converts_from: unit }
}

// The length of a walk, rounded up.
pub fn Notation.walk(self, length: Ticks) -> Text {
  unit = @converts_from else return "{whole_units(length)}"
  rounded_metres(length, unit).text()
}

fn rounded_metres(length: Ticks, unit: MetricUnit) -> RoundedMetres {
  // It's never shorter than the walk, and a tenth of a metre less would be.
  claim result.units * unit.per_metre() * ticks_per_unit >= 10 * length
  claim (result.units - 1) * unit.per_metre() * ticks_per_unit < 10 * length

  RoundedMetres.units(length.ceil_div(100 / unit.millimetres * ticks_per_unit))
}

// A limit or the grid's spacing. In metres, it has as many decimals as it needs, and at least one.
pub fn Notation.exact(self, distance: Distance) -> Text {
  unit = @converts_from else return "{distance}"
  digits = exact_metres(distance, unit).text().without_trailing_zeros()
  if digits.has('.') { digits } else { "{digits}.0" }
}

fn exact_metres(distance: Distance, unit: MetricUnit) -> Metres {
  claim result.units * unit.per_metre() == 1000 * distance

  Metres.units(distance * unit.millimetres)
}

// A walk that's over its limit never looks within it. Nor does one that's within it look over, if
// the limit has just one decimal.
pub proof fn metres_never_hide_a_failure(length: Ticks, limit: Distance, unit: MetricUnit) {
  spec looks_over = 100 * rounded_metres(length, unit).units > exact_metres(limit, unit).units
  claim if length > limit * ticks_per_unit { looks_over }
  claim if looks_over and exact_metres(limit, unit).units % 100 == 0 {
    length > limit * ticks_per_unit
  }
}

pub fn Notation.limits(self, range: LimitRange) -> Text {
  LimitRange { lowest, highest } = range
  if lowest == highest { @exact(lowest) } else { "{@exact(lowest)}-{@exact(highest)}" }
}

expect Notation("ft").walk(5 * 1024 + 1) == "6"
expect Notation("ft").limits(LimitRange { lowest: 4, highest: 4 }) == "4"
expect Notation("ft").limits(LimitRange { lowest: 4, highest: 8 }) == "4-8"
