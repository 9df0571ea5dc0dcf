test "a contribution's average is its reading" (reading: i32) {
  expect Mass.contributed(reading).average() == F64(reading)
}

test "the largest readings add up without overflow or rounding" {
  highest = Mass.contributed(Int.max_value())
  lowest = Mass.contributed(Int.min_value())
  expect highest.plus(highest).plus(highest).plus(lowest).plus(lowest).plus(lowest).average()
    == -0.5
}

test "subtracting undoes adding" (a: Mass, b: Mass) { expect a.plus(b).minus(b) == a }

test "a part has the average of the whole" {
  whole = Mass.contributed(-7).plus(Mass.contributed(2))
  expect whole.divided(each(1, 2, 3, 1000)).average() == -2.5
}

test "parts are rounded toward zero" {
  mass = Mass { value: Integer.from_int(-7), weight: Integer.from_int(5) }
  expect mass.divided(2) == Mass { value: Integer.from_int(-3), weight: Integer.from_int(2) }
}

test "there's no average without weight" {
  expect Mass.zero().average() is none
  expect Mass.zero().minus(Mass.contributed(5)).average() is none
}
