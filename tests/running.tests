// How a member finds its neighbors, shares with them and writes them off.

import gossip { Mass, Member, Message, Options, Peer }
import random
import ./fleet { Fleet, expect_settled_on, holds_only_its_own, listing, row }

test "a newcomer joins a running fleet by naming one member" {
  var fleet = row(each(1..4))
  fleet.start("box", 1, 100, ["ash", "box", "ash"])
  expect fleet.listed_by("box") == "ash"
  fleet.run(1)
  expect fleet.listed_by("ash") == "box, elm"
  fleet.expect_to_settle_on(50.0)

  for_elm = fleet.members["fir"].tick()[0]
  edit ash = fleet.members["ash"]
  before = copy ash
  expect ash.hear("not a packet") fails :unreadable
  expect ash.hear(for_elm.contents) fails :misaddressed(:other_peer("elm"))
  expect ash == before
}

test "a death splits a row, until a member adds a neighbor across the gap" {
  var fleet = row(each(1..4))
  fleet.stop("fir")
  fleet.run(20)
  expect fleet.listed_by("elm") == "ash, fir"
  fleet.run(1)
  expect fleet.listed_by("elm") == "ash, fir (silent)"

  fleet.run(200)
  expect_settled_on(15.0, [fleet.members["ash"], fleet.members["elm"]])
  expect_settled_on(70.0, [fleet.members["oak"], fleet.members["yew"]])
  fleet.members["elm"].add_neighbor("oak")
  fleet.expect_to_settle_on(42.5)
}

test "a member's first tick hands over nothing, even to a neighbor that it has heard from" {
  var ash = Member("ash", 1, 10, []), elm = Member("elm", 1, 20, ["ash"])
  expect ash.hear(elm.tick()[0].contents) == :accepted and listing(ash) == "elm"
  expect elm.hear(ash.tick()[0].contents) == :accepted
  expect holds_only_its_own(ash) and holds_only_its_own(elm)
}

test "a tick with no neighbors is still a member's first, so its next hands over a share" {
  var ash = Member("ash", 1, 10, []), elm = Member("elm", 1, 40, [])
  expect ash.tick().is_empty()

  ash.add_neighbor("elm")
  for_elm = ash.tick()[0]
  expect ash.held() == Mass.contributed(10).divided(2)
  expect elm.hear(for_elm.contents) == :accepted
  expect elm.estimate() == :unsettled(30.0)
}

test "a member that hears nothing is unreliable after its second tick if it names 100, but not 99" {
  count = each(99, 100)
  var ash = Member("ash", 1, 10, List.filled_by(count, who => "m{who}"))
  _ = ash.tick()
  expect ash.estimate() == :unsettled(10.0)
  _ = ash.tick()
  expect ash.estimate() == if count == 99 { :unsettled(10.0) } else { :unreliable }
}

test "neighbors are listed in the order of their names' bytes" {
  expect listing(Member("ash", 1, 10, ["é", "b9", "Z", "b10", "a"])) == "Z, a, b10, b9, é"
}

test "a member's later packets are the messages that a peer would send, in order of name" {
  var member = Member("elm", 7, 10, ["oak", "ash"]), peer = Peer("elm", 7, 10)
  expect member.tick().map(packet => packet.to) == ["ash", "oak"]
  for _ in 0..2 {
    var messages = peer.share_among(["ash", "oak"])
    for edit message in messages { message.stamp.sequence += 2 }  // For the member's first tick.
    expect member.tick().map(packet => (packet.to, packet.contents))
      == messages.map(message => (message.to, message.encode()))
    expect member.held() == peer.held and member.estimate() == peer.estimate()
  }
}

test "a neighbor is written off when the patience runs out, and is live again once it's heard" {
  patience = each(1, 3)
  var ash = Member("ash", 1, 10, ["elm"], patience: patience), elm = Member("elm", 1, 20, ["ash"])
  for _ in 0..patience {
    expect Message.decode(ash.tick()[0].contents)?.is_write_off == false
  }

  expect listing(ash) == "elm"
  expect Message.decode(ash.tick()[0].contents)?.is_write_off == true
  expect listing(ash) == "elm (silent)"

  expect ash.hear(elm.tick()[0].contents) == :accepted
  for _ in 0..patience { _ = ash.tick() }
  expect listing(ash) == "elm"
}

test "adding itself or a present neighbor changes nothing, even if that one is silent" {
  var ash = Member("ash", 1, 10, ["elm"])
  for _ in 0..each(5, 25) { _ = ash.tick() }
  before = copy ash
  ash.add_neighbor(each("ash", "elm"))
  expect ash == before
}

test "a member's options decide when it's settled" {
  var ash = Member("ash", 1, 10, [], Options { settle_after: 1 })
  var elm = Member("elm", 1, 10, ["ash"])
  for _ in 0..3 { _ = ash.hear(elm.tick()[0].contents) }
  expect ash.estimate() == :settled(10.0)
}

test "a packet for a later run, or in the member's own name, is refused and changes nothing" {
  var elm = Member("elm", 1, 20, []), later_ash = Member("ash", 3, 10, ["elm"])
  _ = elm.hear(later_ash.tick()[0].contents)
  var earlier_ash = Peer("ash", 1, 10)

  var ash = Member("ash", 2, 10, [])
  expect ash.hear(elm.tick()[0].contents) fails :misaddressed(:later_run(3))
  expect ash.hear(earlier_ash.share_with("ash").encode()) fails :from_own_name
  expect ash == Member("ash", 2, 10, [])
}

test "a member refuses a packet that's damaged or for another, and is none the worse" {
  var ash = Member("ash", 1, 10, ["elm"]), elm = Member("elm", 1, 20, ["fir"])
  packet = elm.tick()[0].contents
  before = copy ash
  expect ash.hear(packet) fails :misaddressed(:other_peer("fir"))
  expect ash.hear(packet[1..]) fails :unreadable
  expect ash == before
}

fn refusal_of(take member: Member, contents: [u8]) -> Text {
  _ = member.hear(contents) catch refusal { return "{refusal}" }
  "it wasn't refused"
}

test "each refusal says why in words" {
  var elm = Peer("elm", 1, 20), later_ash = Peer("ash", 3, 10), earlier_ash = Peer("ash", 1, 10)
  expect elm.receive(later_ash.share_with("elm")) == :accepted

  ash = Member("ash", 2, 10, [])
  expect refusal_of(ash, []) == "the bytes aren't a packet"
  expect refusal_of(ash, elm.share_with("oak").encode()) == "the message is for another peer, oak"
  expect refusal_of(ash, elm.share_with("ash").encode())
    == "this peer's name was used with a higher run, 3, so restart it above that"
  expect refusal_of(ash, earlier_ash.share_with("ash").encode())
    == "the packet was sent in this member's own name"
}

// The last case is a limit that README.md gives.
test "a member that ticks once to its neighbor's 30 counts, if that has a patience of 30 or more" {
  (patience, counts) = each((40, true), (30, true), (20, false))
  var fleet = Fleet { rng: random.new(1) }
  for who in 0..6 {
    fleet.members["{who}"] = Member("{who}", 1, 10, ["{(who + 1) % 6}"], patience: patience)
  }

  var slow = Member("slow", 1, 80, ["0"], patience: patience)
  phase = each(0, 15, 29)
  for tick in 0..3000 {
    if tick % 30 == phase { _ = fleet.members["0"].hear(slow.tick()[0].contents) }
    for (_, packet) in fleet.tick() {
      if packet.to == "slow" { _ = slow.hear(packet.contents) }
    }
  }

  if counts {
    expect_settled_on(20.0, fleet.members.values() + [slow])
  } else {
    expect slow.estimate() is not :settled(_)
  }
}
