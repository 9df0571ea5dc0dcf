// Checks that tests of peers and of members share.

import ../gossip { Estimate, Mass }

// A margin for runs that go on until only rounding is left.
pub const millionth = 0.000001

pub fn is_settled_on(estimate: Estimate, average: F64, margin: F64) -> Bool {
  estimate is :settled(figure) and (figure - average).abs() < margin
}

// Expects some peers or members to hold between them exactly what they contributed.
pub fn expect_nothing_missing(readings: [Int], holdings: [Mass]) {
  var missing = Mass.zero()
  for reading in readings { missing = missing.plus(Mass.contributed(reading)) }
  for held in holdings { missing = missing.minus(held) }
  expect missing.is_zero()
}
