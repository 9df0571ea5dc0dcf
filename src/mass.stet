// Exact amounts of value and weight. They're integers of any size, so no sum is ever rounded, and a
// running total can't overflow however long a peer runs.

import big { Integer }

// How many steps one unit of value or weight is divided into.
pub const steps_per_unit: i128 = 1 << 64

// A share with less weight than this, in steps, is a sliver. In any other, a step of rounding only
// shows in about the 15th digit of its average.
const sliver_weight = 1 << 48

// How many steps of rounding a sliver is allowed. A peer that splits what it holds may keep a step
// too many for each neighbor, so this is enough for tens of thousands of them.
const rounding_steps = 65_536.0

// An amount of value and an amount of weight that travel together. Both are counted in steps. A
// weight can be negative for a while after a neighbor is written off, and is then shared like any
// other.
pub data Mass { value: Integer, weight: Integer }

// Lets a claim speak of value and weight at once.
pub type Part = value | weight

pub spec fn Mass.steps(self, part: Part) -> Int {
  match part {
    :value => @value.value()
    :weight => @weight.value()
  }
}

pub fn Mass.zero() -> Mass {
  Mass { value: Integer.from_int(0), weight: Integer.from_int(0) }
}

// What a peer with this reading puts in: the reading, and one unit of weight.
pub fn Mass.contributed(reading: Int) -> Mass {
  unit = Integer.from_i128(steps_per_unit)
  Mass { value: unit.mul_int(reading), weight: unit }
}

pub fn Mass.plus(self, other: Mass) -> Mass {
  Mass { value: @value.add(other.value), weight: @weight.add(other.weight) }
}

pub fn Mass.minus(self, other: Mass) -> Mass {
  Mass { value: @value.sub(other.value), weight: @weight.sub(other.weight) }
}

// One of `parts` equal parts, rounded toward zero.
pub fn Mass.divided(self, parts: Int) -> Mass {
  require parts >= 1

  claim every part: Part { result.steps(part) == @steps(part) / parts }

  Mass { value: quotient(@value, parts), weight: quotient(@weight, parts) }
}

pub fn Mass.is_zero(self) -> Bool { @value.is_zero() and @weight.is_zero() }

// Whether the weight is at least this percentage of one unit.
pub fn Mass.weighs_at_least(self, percent: Int) -> Bool {
  @weight.mul_int(100).compare(Integer.from_i128(steps_per_unit).mul_int(percent)) >= 0
}

// The value for each unit of weight, or none if there's no weight or no F64 is that large.
pub fn Mass.average(self) -> F64? {
  if @weight.sign() <= 0 { none } else { @value.divide_to_float(@weight) }
}

// Whether this is a sliver that has this average, or would have but for rounding.
pub fn Mass.is_sliver_of(self, average: F64) -> Bool {
  weight = @weight.to_int() else return false
  if not (-sliver_weight < weight < sliver_weight) { return false }
  value = @value.to_float() else return false

  // A step of weight is worth as much as `average` steps of value.
  (value - average * F64(weight)).abs() <= rounding_steps * (1.0 + average.abs())
}

fn quotient(amount: Integer, parts: Int) -> Integer {
  require parts >= 1

  claim result.value() == amount.value() / parts

  division = amount.div_rem_truncated(Integer.from_int(parts)) else panic("parts is at least 1")
  division.quotient
}
