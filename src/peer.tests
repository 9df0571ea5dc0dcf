import big { Integer }
import ../tests/checks { is_settled_on, millionth }

// An amount in quarters of a unit.
fn quarters(value: Int, weight: Int) -> Mass {
  quarter = Integer.from_int(1 << 62)
  Mass { value: quarter.mul_int(value), weight: quarter.mul_int(weight) }
}

test "a share moves half of what a peer holds to its neighbor" {
  var ann = Peer("ann", 1, 10), bob = Peer("bob", 1, 40)
  message = ann.share_with("bob")
  expect ann.held == quarters(20, 2)
  expect bob.receive(message) == :accepted
  expect bob.held == quarters(180, 6)
}

test "sharing among several neighbors gives each as much as the peer keeps" {
  var ann = Peer("ann", 1, 10)
  messages = ann.share_among(["bob", "cal", "dee"])
  expect messages.map(message => message.to) == ["bob", "cal", "dee"]
  expect messages.all(message => message.total == quarters(10, 1))
  expect ann.held == quarters(10, 1)
}

test "what doesn't divide evenly stays with the peer" {
  var ann = Peer("ann", 1, each(10, -10))
  messages = ann.share_among(["bob", "cal"])
  expect ann.held != messages[0].total
  expect ann.held.plus(messages[0].total).plus(messages[1].total) == quarters(4 * ann.reading, 4)
}

test "a neighbor that's listed twice gets two shares, and an empty list changes nothing" {
  var ann = Peer("ann", 1, 10)
  expect ann.share_among([]).is_empty() and ann == Peer("ann", 1, 10)
  expect ann.share_among(["bob", "cal", "bob"])[2].total == quarters(20, 2)
}

test "a new reading replaces the old one, even after some of that was handed over" {
  var ann = Peer("ann", 1, 10)
  _ = ann.share_with("bob")
  ann.set_reading(-3)
  expect ann.reading == -3
  expect ann.held == quarters(20 - 40 - 12, 2)
}

test "a later message makes up for a lost one" {
  var ann = Peer("ann", 1, 10), bob = Peer("bob", 1, 40)
  _ = ann.share_with("bob")
  expect bob.receive(ann.share_with("bob")) == :accepted
  expect bob.held == quarters(190, 7)
}

test "a later message from share_among makes up for lost ones, whichever call made them" {
  var ann = Peer("ann", 1, 16), bob = Peer("bob", 1, 40)
  _ = ann.share_with("bob")
  _ = ann.share_among(["bob"])
  expect bob.receive(ann.share_among(["cal", "bob", "dee"])[1]) == :accepted
  expect bob.held.minus(quarters(160, 4)) == quarters(16 * 13, 13).divided(4)
}

test "a neighbor that's written off gets a message from share_among, but its part stays behind" {
  var ann = Peer("ann", 1, 10)
  ann.write_off("cal")
  messages = ann.share_among(["bob", "cal", "dee"])
  expect messages.map(message => message.total)
    == [quarters(10, 1), quarters(0, 0), quarters(10, 1)]
  expect ann.held == quarters(20, 2)
}

test "a repeated or overtaken message changes nothing" {
  var ann = Peer("ann", 1, 10), bob = Peer("bob", 1, 40)
  first = ann.share_with("bob")
  second = ann.share_with("bob")
  expect bob.receive(second) == :accepted

  before = copy bob
  expect bob.receive(each(first, second)) == :outdated
  expect bob == before
}

test "one sender's messages don't make another's outdated" {
  var ann = Peer("ann", 1, 10), bob = Peer("bob", 1, 40), cal = Peer("cal", 1, 0)
  _ = ann.share_with("cal")
  expect cal.receive(ann.share_with("cal")) == :accepted
  expect cal.receive(bob.share_with("cal")) == :accepted
  expect cal.held == quarters(110, 9)
}

test "a message for another peer is refused" {
  var ann = Peer("ann", 1, 10), cal = Peer("cal", 1, 0)
  expect cal.receive(ann.share_with("bob")) fails :other_peer("bob")
  expect cal == Peer("cal", 1, 0)
}

test "a peer that's among its own neighbors gets its share back" {
  var ann = Peer("ann", 1, 10)
  message = ann.share_with("ann")
  expect ann.receive(message) == :accepted
  expect ann.held == quarters(40, 4)
}

fn exchange(edit a: Peer, edit b: Peer, times: Int) {
  for _ in 0..times {
    expect b.receive(a.share_with(b.name)) == :accepted
    expect a.receive(b.share_with(a.name)) == :accepted
  }
}

fn is_settled_at(peer: Peer, average: F64) -> Bool {
  is_settled_on(peer.estimate(), average, millionth)
}

test "a peer that has heard nothing estimates its own reading, and isn't settled" {
  var ann = Peer("ann", 1, 10)
  expect ann.estimate() == :unsettled(10.0)
  _ = ann.share_with("bob")
  expect ann.estimate() == :unsettled(10.0)
}

test "two peers settle on their average, and follow a reading that changes" {
  var ann = Peer("ann", 1, 10), bob = Peer("bob", 1, -45)
  exchange(edit ann, edit bob, 30)
  expect is_settled_at(ann, -17.5) and is_settled_at(bob, -17.5)

  ann.set_reading(11)
  expect ann.estimate() is :unsettled(_)
  exchange(edit ann, edit bob, 1)
  expect bob.estimate() is :unsettled(_)
  exchange(edit ann, edit bob, 30)
  expect is_settled_at(ann, -17.0) and is_settled_at(bob, -17.0)
}

test "the first share sets the level, and settle_after more have to agree with it" {
  var ann = Peer("ann", 1, 5), bob = Peer("bob", 1, 5, Options { settle_after: 3 })
  exchange(edit ann, edit bob, 3)
  expect bob.estimate() == :unsettled(5.0)
  exchange(edit ann, edit bob, 1)
  expect bob.estimate() == :settled(5.0)
}

test "repeats of one message don't settle a peer" {
  var ann = Peer("ann", 1, 5), bob = Peer("bob", 1, 5)
  message = ann.share_with("bob")
  for _ in 0..50 { _ = bob.receive(message) }
  expect bob.estimate() == :unsettled(5.0)
}

test "a peer's own shares don't settle it" {
  var ann = Peer("ann", 1, 10)
  for _ in 0..50 {
    expect ann.receive(ann.share_with("ann")) == :accepted
    expect ann.estimate() == :unsettled(10.0)
  }
}

test "a peer's own share doesn't unsettle it, though it dates from an earlier estimate" {
  var ann = Peer("ann", 1, 10), bob = Peer("bob", 1, 40)
  for _ in 0..20 { _ = ann.share_with("bob") }
  sliver = ann.share_with("ann")
  exchange(edit ann, edit bob, 30)
  expect ann.receive(sliver) == :accepted
  expect ann.estimate() is :settled(_)
}

test "a share that disagrees unsettles a peer, even if it's too small to move the estimate" {
  var ann = Peer("ann", 1, 5), bob = Peer("bob", 1, 5), cal = Peer("cal", 1, 6)
  exchange(edit ann, edit bob, 30)
  for _ in 0..20 { _ = cal.share_with("elsewhere") }
  expect bob.receive(cal.share_with("bob")) == :accepted
  expect bob.estimate() is :unsettled(figure) and (figure - 5.0).abs() < 0.000001
}

test "a slow drift isn't settled, though each step is within the tolerance" {
  options = Options { tolerance: 4.0 }
  var ann = Peer("ann", 1, 0, options), bob = Peer("bob", 1, 0, options)
  for reading in 1..100 {
    ann.set_reading(reading)
    exchange(edit ann, edit bob, 1)
    expect bob.estimate() is :unsettled(_)
  }
}

test "a peer with too little weight has no estimate, until weight comes back" {
  var ann = Peer("ann", 1, 10, Options { min_weight_percent: 25 }), bob = Peer("bob", 1, 10)
  for _ in 0..2 { _ = ann.share_with("bob") }
  expect ann.estimate() == :unsettled(10.0)
  _ = ann.share_with("bob")
  expect ann.estimate() == :unreliable
  expect ann.receive(bob.share_with("ann")) == :accepted
  expect ann.estimate() == :unsettled(10.0)
}

test "peers recover from an outage that drained them to the last step" {
  var ann = Peer("ann", 1, 10), bob = Peer("bob", 1, 41)
  exchange(edit ann, edit bob, 30)
  for _ in 0..500 {
    _ = ann.share_with("bob")
    _ = bob.share_with("ann")
  }

  expect ann.estimate() == :unreliable and bob.estimate() == :unreliable
  exchange(edit ann, edit bob, 40)
  expect is_settled_at(ann, 25.5) and is_settled_at(bob, 25.5)
}

test "a peer settles, though its neighbor shares so often that it drains to the last step" {
  var ann = Peer("ann", 1, 10), bob = Peer("bob", 1, 41)
  shares_per_round = each(70, 100, 1000)
  for _ in 0..30 {
    expect bob.receive(ann.share_with("bob")) == :accepted
    for _ in 0..shares_per_round { expect ann.receive(bob.share_with("ann")) == :accepted }
  }

  expect is_settled_at(ann, 25.5)
}

test "the slivers of a neighbor that disagrees don't settle a peer" {
  options = Options { settle_after: 1 }
  var ann = Peer("ann", 1, 0, options), bob = Peer("bob", 1, each(1, -1, 1000))
  for _ in 0..200 {
    expect ann.receive(bob.share_with("ann")) == :accepted
    expect ann.estimate() is :unsettled(_)
  }
}

test "a hub settles, though most of its many neighbors have drained while they wait their turn" {
  var hub = Peer("hub", 1, 700)
  var leaves = List.filled_by(100, who => Peer("{who}", 1, if who % 2 == 0 { 600 } else { 800 }))
  for round in 0..600 {
    for edit leaf in leaves { expect hub.receive(leaf.share_with("hub")) == :accepted }
    expect leaves[round % 100].receive(hub.share_with("{round % 100}")) == :accepted
    if round >= 500 { expect is_settled_at(hub, 700.0) }
  }
}

test "the largest and smallest readings have an exact average" {
  var ann = Peer("ann", 1, Int.max_value()), bob = Peer("bob", 1, Int.min_value())
  exchange(edit ann, edit bob, 100)
  expect is_settled_at(ann, -0.5) and is_settled_at(bob, -0.5)
}

test "peers settle on a reading that they share, even if no F64 is within the tolerance of it" {
  reading = each(Int.max_value(), Int.min_value() + 1, (1 << 53) + 1, (1 << 53) + 3, (1 << 60) - 1)
  var ann = Peer("ann", 1, reading), bob = Peer("bob", 1, reading)
  exchange(edit ann, edit bob, 15)
  expect ann.estimate() == :settled(F64(reading))
}

test "writing off a dead neighbor takes its reading out, and brings back what was sent to it" {
  var ann = Peer("ann", 1, 10), bob = Peer("bob", 1, 20), cal = Peer("cal", 1, 90)
  for _ in 0..60 {
    exchange(edit ann, edit bob, 1)
    exchange(edit bob, edit cal, 1)
  }

  expect is_settled_at(ann, 40.0)
  for _ in 0..40 {
    exchange(edit ann, edit bob, 1)
    _ = bob.share_with("cal")
  }

  expect ann.estimate() == :unreliable
  bob.write_off("cal")
  expect ann.held.plus(bob.held) == quarters(120, 8)
  exchange(edit ann, edit bob, 40)
  expect is_settled_at(ann, 15.0) and is_settled_at(bob, 15.0)
}

test "a neighbor that's written off gets no more, even if it was never heard from" {
  var ann = Peer("ann", 1, 10)
  ann.write_off("bob")
  expect ann.share_with("bob").total.is_zero()
  expect ann.held == quarters(40, 4)
}

test "neither writing off again nor a repeated message disturbs a write-off" {
  var ann = Peer("ann", 1, 10), bob = Peer("bob", 1, 40)
  message = bob.share_with("ann")
  expect ann.receive(message) == :accepted
  ann.write_off("bob")

  before = copy ann
  ann.write_off("bob")
  expect ann.receive(message) == :outdated
  expect ann == before and ann.held == quarters(40, 4)
}

test "a write-off unsettles a peer" {
  var ann = Peer("ann", 1, 5), bob = Peer("bob", 1, 5)
  exchange(edit ann, edit bob, 30)
  ann.write_off("bob")
  expect ann.estimate() == :unsettled(5.0)
}

test "a write-off by one end cancels the account at both, until messages go both ways again" {
  var ann = Peer("ann", 1, 10), bob = Peer("bob", 1, 40)
  exchange(edit ann, edit bob, 30)
  expect is_settled_at(ann, 25.0) and is_settled_at(bob, 25.0)

  bob.write_off("ann")
  notice = bob.share_with("ann")
  expect ann.receive(notice) == :accepted
  expect ann.held == quarters(40, 4) and ann.estimate() == :unsettled(10.0)
  _ = ann.share_with("bob")
  expect ann.held == quarters(40, 4)

  exchange(edit ann, edit bob, 3)
  expect ann.held.plus(bob.held) == quarters(200, 8)
  before = copy ann
  expect ann.receive(notice) == :outdated
  expect ann == before
}

test "learning of a write-off unsettles a peer once, and it then settles through other neighbors" {
  var ann = Peer("ann", 1, 5), bob = Peer("bob", 1, 5), cal = Peer("cal", 1, 5)
  exchange(edit ann, edit bob, 30)
  bob.write_off("ann")
  expect ann.receive(bob.share_with("ann")) == :accepted
  expect ann.estimate() == :unsettled(5.0)

  for _ in 0..11 {
    expect ann.estimate() is :unsettled(_)
    exchange(edit ann, edit cal, 1)
    expect ann.receive(bob.share_with("ann")) == :accepted
  }

  expect is_settled_at(ann, 5.0)
}

test "lost shares that come with word of a write-off don't count against settling" {
  var ann = Peer("ann", 1, 5), bob = Peer("bob", 1, 90), cal = Peer("cal", 1, 5)
  bob.write_off("ann")
  expect ann.receive(bob.share_with("ann")) == :accepted
  exchange(edit ann, edit cal, 30)

  // Bob hears from Ann, and hands her a share, but has written her off again before she knows.
  expect bob.receive(ann.share_with("bob")) == :accepted
  _ = bob.share_with("ann")
  bob.write_off("ann")
  expect ann.receive(bob.share_with("ann")) == :accepted
  expect is_settled_at(ann, 5.0)
}

test "a message that was overtaken by word of a write-off doesn't open the account again" {
  var ann = Peer("ann", 1, 10), bob = Peer("bob", 1, 40)
  straggler = bob.share_with("ann")
  bob.write_off("ann")
  expect ann.receive(bob.share_with("ann")) == :accepted

  before = copy ann
  expect ann.receive(straggler) == :outdated
  expect ann == before and ann.held == quarters(40, 4)
}

test "word of a write-off counts, though it's from a new run or meant for an old one" {
  var ann = Peer("ann", 1, 10), bob = Peer("bob", 1, 40)
  exchange(edit ann, edit bob, 30)
  if each(true, false) { ann = Peer("ann", 2, 10) } else { bob = Peer("bob", 2, 40) }
  _ = ann.share_with("bob")
  bob.write_off("ann")
  expect ann.receive(bob.share_with("ann")) == :accepted
  expect ann.share_among(["bob"]).size == 1
  expect ann.held == quarters(40, 4) and bob.held == quarters(160, 4)
}

test "a link heals in two rounds, whoever wrote it off and whether or not their messages cross" {
  var ann = Peer("ann", 1, 10), bob = Peer("bob", 1, 40)
  exchange(edit ann, edit bob, 30)
  (does_ann, does_bob) = each((true, false), (false, true), (true, true))
  if does_ann { ann.write_off("bob") }
  if does_bob { bob.write_off("ann") }

  do_messages_cross = each(true, false)
  for _ in 0..2 {
    if do_messages_cross {
      from_ann = ann.share_with("bob")
      expect ann.receive(bob.share_with("ann")) == :accepted and bob.receive(from_ann) == :accepted
    } else {
      exchange(edit ann, edit bob, 1)
    }
  }

  expect ann.held.plus(bob.held) == quarters(200, 8)
  before = (ann.held, bob.held)
  _ = ann.share_with("bob")
  _ = bob.share_with("ann")
  expect ann.held != before.0 and bob.held != before.1
}

test "peers that wrote each other off come together again" {
  var ann = Peer("ann", 1, 10), bob = Peer("bob", 1, 40)
  exchange(edit ann, edit bob, 30)
  ann.write_off("bob")
  bob.write_off("ann")
  expect ann.estimate() == :unsettled(10.0) and bob.estimate() == :unsettled(40.0)
  exchange(edit ann, edit bob, 40)
  expect is_settled_at(ann, 25.0) and is_settled_at(bob, 25.0)
}

test "a peer that restarts is counted once, with its new reading" {
  var ann = Peer("ann", 1, 10), bob = Peer("bob", 1, 40)
  exchange(edit ann, edit bob, 30)
  bob = Peer("bob", 2, 20)

  // Ann doesn't know yet, and her total for the old run is no gift to the new one.
  expect bob.receive(ann.share_with("bob")) == :accepted
  expect bob.held == quarters(80, 4)
  expect ann.receive(bob.share_with("ann")) == :accepted
  expect ann.held == quarters(80, 6)
  exchange(edit ann, edit bob, 40)
  expect is_settled_at(ann, 15.0) and is_settled_at(bob, 15.0)
}

test "what a peer takes back from a neighbor that keeps restarting doesn't count as agreement" {
  var ann = Peer("ann", 1, 10)
  for run in 1..50 {
    var bob = Peer("bob", run, 100)
    expect ann.receive(bob.share_with("ann")) == :accepted
    expect ann.estimate() == :unsettled(40.0)
    _ = ann.share_with("bob")
  }
}

test "a share that disagrees unsettles a peer, even beside all that a restart gives back" {
  var ann = Peer("ann", 1, 5), bob = Peer("bob", 1, 5), cal = Peer("cal", 1, 5)
  exchange(edit ann, edit bob, 1)
  _ = ann.share_with("bob")
  exchange(edit ann, edit cal, 30)
  expect is_settled_at(ann, 5.0)

  bob = Peer("bob", 2, 6)
  for _ in 0..20 { _ = bob.share_with("elsewhere") }
  expect ann.receive(bob.share_with("ann")) == :accepted
  expect ann.estimate() is :unsettled(_)
}

test "a share that disagrees unsettles a peer, even beside the account that it reopens" {
  var ann = Peer("ann", 1, 5), bob = Peer("bob", 1, 5), cal = Peer("cal", 1, 5)
  for _ in 0..20 { expect ann.receive(bob.share_with("ann")) == :accepted }
  ann.write_off("bob")
  exchange(edit ann, edit cal, 30)
  expect is_settled_at(ann, 5.0)

  bob.set_reading(6)
  for _ in 0..20 { _ = bob.share_with("elsewhere") }
  expect ann.receive(bob.share_with("ann")) == :accepted
  expect ann.estimate() is :unsettled(_)
}

test "a message from an earlier run is outdated, however high its sequence" {
  var ann = Peer("ann", 1, 10), bob = Peer("bob", 1, 40)
  exchange(edit ann, edit bob, 5)
  straggler = bob.share_with("ann")
  bob = Peer("bob", 2, 20)
  exchange(edit ann, edit bob, 1)

  before = copy ann
  expect ann.receive(straggler) == :outdated
  expect ann == before
}

test "a peer that restarts with a lower run is told so" {
  var ann = Peer("ann", 1, 10), bob = Peer("bob", 7, 40)
  exchange(edit ann, edit bob, 1)
  bob = Peer("bob", 6, 40)
  expect bob.receive(ann.share_with("bob")) fails :later_run(7)
  expect bob == Peer("bob", 6, 40)
}

test "a peer that restarts with the same run is put right once it has caught up on messages" {
  var ann = Peer("ann", 1, 10), bob = Peer("bob", 1, 40)
  exchange(edit ann, edit bob, 30)
  bob = Peer("bob", 1, 20)
  for _ in 0..30 { expect ann.receive(bob.share_with("ann")) == :outdated }
  exchange(edit ann, edit bob, 40)
  expect is_settled_at(ann, 15.0) and is_settled_at(bob, 15.0)
}
