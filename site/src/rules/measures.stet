// The lengths that a person enters, in the unit that their tape measure has.
import ./setup { CanHeight, CanWidth, EyeDistance, EyeHeight, Setup }
import ./typed

pub table Unit | label: Str    | symbol: Str | millimeters: F64 {
  centimeters  | "Centimeters" | "cm"        | 10.0
  inches       | "Inches"      | "in"        | 25.4
}

pub fn Unit.number(self, millimeters: F64) -> Text {
  (millimeters / @millimeters).to_fixed(2).without_trailing_zeros()
}

pub fn Unit.show(self, millimeters: F64) -> Text { "{@number(millimeters)} {@symbol}" }

// An empty field counts as out of range, since the range is what its owner needs to know.
pub type Refusal = not_a_number | out_of_range

// Takes a number with or without this unit, and returns millimeters.
pub fn Unit.parse(self, text: Str) -> F64 {
  if text.is_blank() { fail Refusal.out_of_range }
  number = typed.number(text, @symbol) catch e {
    fail if e == :too_large { Refusal.out_of_range } else { Refusal.not_a_number }
  }

  number * @millimeters
}

pub table Measure | label: Str     | low: F64 | high: F64 | step: F64 {
  can_width       | "Can width"    | 30.0     | 120.0     | 1.0
  eye_height      | "Eye height"   | 150.0    | 800.0     | 10.0
  eye_distance    | "Eye distance" | 200.0    | 800.0     | 10.0
  can_height      | "Can height"   | 50.0     | 250.0     | 5.0
}

pub fn Measure.length_in(self, setup: Setup) -> F64 {
  match self {
    :can_width => setup.can_width
    :eye_height => setup.eye_height
    :eye_distance => setup.eye_distance
    :can_height => setup.can_height
  }
}

pub fn Measure.changed(self, setup: Setup, length: F64) -> Setup? {
  claim (result is not none) == (@low <= length <= @high)
  claim if result is some(next) {
    next.paper == setup.paper and next.prints_at == setup.prints_at and every other: Measure {
      other.length_in(next) == if other == self { length } else { other.length_in(setup) }
    }
  }

  match self {
    :can_width => Setup { ..setup, can_width: try CanWidth.of(length) }
    :eye_height => Setup { ..setup, eye_height: try EyeHeight.of(length) }
    :eye_distance => Setup { ..setup, eye_distance: try EyeDistance.of(length) }
    :can_height => Setup { ..setup, can_height: try CanHeight.of(length) }
  }
}

// Takes each measurement that differs between `before` and `after`, and keeps its own for the rest.
pub fn merged(own: Setup, before: Setup, after: Setup) -> Setup {
  claim if own == before { result == after }
  claim if after == before { result == own }
  claim every it: Measure {
    it.length_in(result)
      == it.length_in(if it.length_in(after) == it.length_in(before) { own } else { after })
  }

  claim result.paper == (if after.paper == before.paper { own } else { after }).paper
  claim result.prints_at
    == (if after.prints_at == before.prints_at { own } else { after }).prints_at

  Setup {
    can_width: newer(own.can_width, before.can_width, after.can_width),
    can_height: newer(own.can_height, before.can_height, after.can_height),
    eye_height: newer(own.eye_height, before.eye_height, after.eye_height),
    eye_distance: newer(own.eye_distance, before.eye_distance, after.eye_distance),
    paper: newer(own.paper, before.paper, after.paper),
    prints_at: newer(own.prints_at, before.prints_at, after.prints_at),
  }
}

fn newer<T: Equal + Copy>(own: T, before: T, after: T) -> T {
  if after == before { own } else { after }
}

// The limits are rounded inward, so that both of the numbers shown are accepted.
pub fn Measure.range(self, unit: Unit) -> Text {
  tenth = unit.millimeters / 10.0
  "{unit.number((@low / tenth).ceil() * tenth)} to {unit.show((@high / tenth).floor() * tenth)}"
}

expect Unit.centimeters.parse(" 7,5 ") == 75.0 and Unit.inches.parse("2") == 50.8
expect Unit.centimeters.show(300.0) == "30 cm" and Unit.inches.show(66.0) == "2.6 in"
expect Measure.can_width.range(:inches) == "1.2 to 4.7 in"
