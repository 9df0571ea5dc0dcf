import big { Integer }

// An amount in quarters of a unit.
fn quarters(value: Int, weight: Int) -> Mass {
  quarter = Integer.from_int(1 << 62)
  Mass { value: quarter.mul_int(value), weight: quarter.mul_int(weight) }
}

test "a share moves half of what a peer holds to its neighbor" {
  var ann = Peer("ann", 10), bob = Peer("bob", 40)
  message = ann.share_with("bob")
  expect ann.held == quarters(20, 2)
  expect bob.receive(message) == :accepted
  expect bob.held == quarters(180, 6)
}

test "a new reading replaces the old one, even after some of that was handed over" {
  var ann = Peer("ann", 10)
  _ = ann.share_with("bob")
  ann.set_reading(-3)
  expect ann.reading == -3
  expect ann.held == quarters(20 - 40 - 12, 2)
}

test "a later message makes up for a lost one" {
  var ann = Peer("ann", 10), bob = Peer("bob", 40)
  _ = ann.share_with("bob")
  expect bob.receive(ann.share_with("bob")) == :accepted
  expect bob.held == quarters(190, 7)
}

test "a repeated or overtaken message changes nothing" {
  var ann = Peer("ann", 10), bob = Peer("bob", 40)
  first = ann.share_with("bob")
  second = ann.share_with("bob")
  expect bob.receive(second) == :accepted

  before = copy bob
  expect bob.receive(each(first, second)) == :outdated
  expect bob == before
}

test "one sender's messages don't make another's outdated" {
  var ann = Peer("ann", 10), bob = Peer("bob", 40), cal = Peer("cal", 0)
  _ = ann.share_with("cal")
  expect cal.receive(ann.share_with("cal")) == :accepted
  expect cal.receive(bob.share_with("cal")) == :accepted
  expect cal.held == quarters(110, 9)
}

test "a message for another peer is refused" {
  var ann = Peer("ann", 10), cal = Peer("cal", 0)
  expect cal.receive(ann.share_with("bob")) fails Misaddressed { to: "bob" }
  expect cal == Peer("cal", 0)
}

test "a peer that's among its own neighbors gets its share back" {
  var ann = Peer("ann", 10)
  message = ann.share_with("ann")
  expect ann.receive(message) == :accepted
  expect ann.held == quarters(40, 4)
}
