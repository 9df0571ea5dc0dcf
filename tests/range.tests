// A settled figure is never more than the tolerance outside the range of the fleet's readings.

import gossip { Estimate, Member, Message, Options, Peer, Range }
import random
import ./checks { is_settled_on }
import ./fleet { Fleet, names }

fn expect_not_settled_outside(low: F64, high: F64, estimate: Estimate) {
  if estimate is :settled(figure) { expect low <= figure <= high }
}

fn Fleet.run_within(edit self, low: F64, high: F64, ticks: Int) {
  for _ in 0..ticks {
    @run(1)
    for _, member in @members { expect_not_settled_outside(low, high, member.estimate()) }
  }
}

test "a row that hangs off a mesh doesn't settle below every reading, until a reading is there" {
  set_time_limit(300s)
  var fleet = Fleet { rng: random.new(1) }
  mesh = List.filled_by(10, who => "m{who}")
  for name in mesh { fleet.start(name, 1, 100, mesh) }
  for who in 0..20 {
    fleet.start("r{who}", 1, 100, [if who == 0 { "m0" } else { "r{who - 1}" }])
  }

  fleet.run_within(99.99, 100.01, 10_000)

  for _, edit member in fleet.members { member.set_reading(10) }
  fleet.run_within(9.99, 100.01, 6)
  expect fleet.members["r9"].estimate() is :unsettled(figure) and (figure + 60.0).abs() <= 0.1
  fleet.run_within(9.99, 100.01, 10_000 - 6)
  fleet.expect_settled_on(10.0)

  fleet.members["r19"].set_reading(-2090)
  fleet.run_within(-2090.01, 100.01, 10_000)
  fleet.expect_settled_on(-60.0)
}

// The peers are a ring, and a name is a position.
fn run_ring(edit peers: List<Peer>, rounds: Int) {
  for _ in 0..rounds {
    var messages = List<Message>()
    for who, edit peer in peers {
      messages.append(peer.share_among(["{(who + 39) % 40}", "{(who + 1) % 40}"]))
    }

    for message in messages {
      _ = peers[message.to.to_int() else panic("a name is a position")].receive(message)
    }

    for peer in peers { expect_not_settled_outside(-0.01, 200.01, peer.estimate()) }
  }
}

fn are_settled_on(average: F64, peers: [Peer]) -> Bool {
  peers.all(peer => is_settled_on(peer.estimate(), average, 0.1))
}

test "a ring of peers doesn't settle below every reading when half of them drop to 0" {
  var peers = List.filled_by(40, who => Peer("{who}", 1, if who < 20 { 200 } else { 0 }))
  run_ring(edit peers, 3000)
  expect are_settled_on(100.0, peers)

  for edit peer in peers[..20] { peer.set_reading(0) }
  run_ring(edit peers, 3000)
  expect are_settled_on(0.0, peers)
}

// The range in a message that the member would make now.
fn range_sent_by(take member: Member) -> Range? { Message.decode(member.tick()[0].contents)?.range }

test "a first packet or a farewell widens a member's range, and only a restart narrows it" {
  var ash = Member("ash", 1, 10, ["elm"])
  var elm = Member("elm", 1, 90, ["ash"]), fir = Member("fir", 1, -5, ["ash"])
  expect ash.hear(elm.tick()[0].contents) == :accepted
  expect ash.estimate() == :unsettled(10.0)
  expect range_sent_by(ash) == Range { lowest: 10, highest: 90 }

  fir.leave()
  expect ash.hear(fir.tick()[0].contents) == :accepted
  ash.forget("fir")
  expect ash.estimate() == :unsettled(10.0)
  expect range_sent_by(ash) == Range { lowest: -5, highest: 90 }

  ash = Member("ash", 2, 20, ["elm"])
  expect range_sent_by(ash) == Range { lowest: 20, highest: 20 }
}

type Who = Int where 0 <= it < 5
type Change = read(Who, Bool) | all_read(Bool) | restart(Who, Bool) | leave(Who) | tick

fn load(is_busy: Bool) -> Int {
  if is_busy { 100 } else { 10 }
}

// One of a row of members that settle as readily as they can.
fn hasty_member(who: Who, run: Int, reading: Int) -> Member {
  Member(names[who], run, reading, names[..who].last_items(1), Options { settle_after: 1 })
}

test "whatever happens to members, none settles outside the range of the readings" (
  first: [Bool; 5],
  changes: List<Change>,
) {
  var fleet = Fleet { rng: random.new(1) }
  for who, name in names { fleet.members[name] = hasty_member(who, 0, load(first[who])) }
  fleet.run(100)

  for run, change in changes {
    match change {
      :read(who, is_busy) => fleet.members[names[who]].set_reading(load(is_busy))
      :all_read(is_busy) => for _, edit member in fleet.members {
        member.set_reading(load(is_busy))
      }
      :restart(who, is_busy) =>
        fleet.members[names[who]] = hasty_member(who, run + 1, load(is_busy))
      :leave(who) => fleet.members[names[who]].leave()
      :tick => {}
    }

    fleet.run_within(9.99, 100.01, 1)
  }
}
