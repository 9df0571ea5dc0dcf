// Hands a peer shares of exact sizes, to see just when it has an estimate and calls that settled.

import big { Integer }
import gossip { Mass, Message, Options, Peer, Range, Stamp }

// An amount in thousandths of a unit, rounded away from zero.
fn thousandths(value: Int, weight: Int) -> Mass {
  Mass { value: steps_in(value), weight: steps_in(weight) }
}

fn steps_in(thousandths: Int) -> Integer {
  Integer.from_int(thousandths).shl(64).div_rounded(Integer.from_int(1000), :up)
    else panic("1000 isn't 0")
}

// A peer, and the last message from a neighbor that hands it whatever a test chooses.
type Listener { peer: Peer, last: Message }

fn Listener.new(take peer: Peer) -> Listener {
  stamp = Stamp { run: 1, sequence: 0 }
  last = Message {
    from: "bob",
    stamp,
    to: peer.name,
    to_run: none,
    total: thousandths(0, 0),
    is_write_off: false,
    range: Range { lowest: -1000, highest: 1000 },
  }

  Listener { peer, last }
}

fn Listener.hear(edit self, share: Mass, times: Int = 1) {
  for _ in 0..times {
    @last.stamp.sequence += 1
    @last.total = @last.total.plus(share)
    expect @peer.receive(@last) == :accepted
  }
}

fn Listener.is_settled(self) -> Bool { @peer.estimate() is :settled(_) }

// Its level is 0, its tolerance is 1, and two more shares that agree will settle it.
fn listening_at_zero() -> Listener {
  var ann = Listener(Peer("ann", 1, 0, Options { tolerance: 1.0, settle_after: 2 }))
  ann.hear(thousandths(0, 1000))
  ann
}

test "a share that's exactly the tolerance away agrees, and one that's further doesn't" {
  var ann = listening_at_zero()
  side = each(1, -1)
  ann.hear(thousandths(side * 1000, 1000), 2)
  expect ann.is_settled()
  ann.hear(thousandths(side * 1001, 1000))
  expect not ann.is_settled()
}

test "an estimate that's exactly the tolerance away is settled, and one that's further isn't" {
  var ann = listening_at_zero()
  side = each(1, -1)
  ann.hear(thousandths(0, 1000), 2)
  ann.peer.set_reading(side * 4)
  expect ann.peer.estimate() == :settled(F64(side))
  ann.peer.set_reading(side * 5)
  expect ann.peer.estimate() == :unsettled(F64(side) * 1.25)
}

test "a share doesn't count if the peer's own average was elsewhere when it came" {
  var ann = listening_at_zero()
  ann.hear(thousandths(0, 1000))
  ann.peer.set_reading(100)
  ann.hear(thousandths(0, 1000))
  ann.peer.set_reading(0)
  expect ann.peer.estimate() == :unsettled(0.0)
}

test "a figure is settled at the tolerance outside the range, and further out is just unsettled" {
  var ann = Listener(Peer("ann", 1, 0, Options { tolerance: 1.0, settle_after: 1 }))
  ann.last.range = Range { lowest: -4, highest: 4 }
  side = each(1, -1)
  ann.hear(thousandths(side * 10_000, 1000))
  ann.hear(thousandths(side * 5000, 1000))
  expect ann.peer.estimate() == :settled(F64(side) * 5.0)
  ann.hear(thousandths(side * 6000, 1000))
  expect ann.peer.estimate() == :unsettled(F64(side) * 5.25)

  // A reading widens the range for good, even if it's replaced at once.
  ann.peer.set_reading(side * 5)
  ann.peer.set_reading(0)
  expect ann.peer.estimate() == :settled(F64(side) * 5.25)
}

test "an empty share counts neither for settling nor against it" {
  var ann = listening_at_zero()
  ann.hear(thousandths(0, 1000))
  ann.hear(thousandths(0, 0), 5)
  expect not ann.is_settled()
  ann.hear(thousandths(0, 1000))
  expect ann.is_settled()
  ann.hear(thousandths(0, 0))
  expect ann.is_settled()
}

fn in_steps(value: Int, weight: Int) -> Mass {
  Mass { value: Integer.from_int(value), weight: Integer.from_int(weight) }
}

test "a sliver that's on the level but for rounding counts neither for settling nor against it" {
  var ann = listening_at_zero()
  sliver = each(in_steps(0, 1), in_steps(7, 0), in_steps(-65_536, 3), in_steps(0, (1 << 48) - 1))
  ann.hear(thousandths(0, 1000))
  ann.hear(sliver, 5)
  expect not ann.is_settled()
  ann.hear(thousandths(0, 1000))
  ann.hear(sliver)
  expect ann.is_settled()
}

test "a sliver that's further off than rounding explains still disagrees" {
  var ann = listening_at_zero()
  ann.hear(thousandths(0, 1000), 2)
  ann.hear(in_steps(each(65_537, -65_537), each(-3, 0, 3)))
  expect not ann.is_settled()
}

test "a share with 2^-16 of a unit of weight is no sliver" {
  var ann = listening_at_zero()
  ann.hear(in_steps(0, 1 << 48), 2)
  expect ann.is_settled()
  ann.hear(in_steps(0, -(1 << 48)))
  expect not ann.is_settled()
}

test "a share with no positive weight disagrees, however little it moves the estimate" {
  var ann = listening_at_zero()
  ann.hear(thousandths(0, 1000), 2)
  expect ann.is_settled()
  ann.hear(each(thousandths(1, 0), thousandths(-1, 0), thousandths(0, -1), thousandths(-1, -2)))
  expect ann.peer.estimate() is :unsettled(figure) and figure.abs() < 0.001
}

test "by default, ten shares have to agree with the first" {
  var ann = Listener(Peer("ann", 1, 0))
  ann.hear(thousandths(0, 1000), 10)
  expect not ann.is_settled()
  ann.hear(thousandths(0, 1000))
  expect ann.is_settled()
}

test "by default, figures agree if they're within 0.01" {
  var ann = Listener(Peer("ann", 1, 0))
  ann.hear(thousandths(0, 1000), 11)
  ann.hear(thousandths(10_000, 1_000_000))
  expect ann.is_settled()
  ann.hear(thousandths(10_001, 1_000_000))
  expect not ann.is_settled()
}

test "by default, a peer needs a hundredth of its weight, to the step" {
  var ann = Listener(Peer("ann", 1, 0))
  ann.hear(thousandths(0, -1000).plus(thousandths(0, 10)))
  expect ann.peer.estimate() == :unsettled(0.0)
  ann.hear(Mass { value: Integer.from_int(0), weight: Integer.from_int(-1) })
  expect ann.peer.estimate() == :unreliable
}

test "the defaults are those that the README gives" {
  expect Options {} == Options { tolerance: 0.01, settle_after: 10, min_weight_percent: 1 }
}

test "an average that's too large for an F64 is no estimate" {
  var ann = Listener(Peer("ann", 1, 0))
  ann.hear(Mass { value: Integer.from_int(1).shl(2000), weight: Integer.from_int(1) })
  expect ann.peer.estimate() == :unreliable
}
