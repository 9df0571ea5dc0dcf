// How members get over links that go down, and over deaths and restarts.

import gossip { Member, Message, Packet }
import ./fleet { expect_settled_on }

// A ring of members, each named by its position. In a tick every member sends, and then the packets
// arrive, apart from those on a route that's down.
type Ring { members: List<Member>, down: Set<Route> = Set() }
data Route { from: Int, to: Int }

fn ring_member(who: Int, size: Int, run: Int, load: Int) -> Member {
  Member("{who}", run, load, ["{(who + 1) % size}", "{(who + size - 1) % size}"])
}

fn Ring.new(loads: [Int]) -> Ring {
  Ring { members: List.filled_by(loads.size, who => ring_member(who, loads.size, 1, loads[who])) }
}

fn Ring.cut(edit self, from: Int, to: Int) { @down.add(Route { from, to }) }

// To the others, a member that's cut off altogether is dead.
fn Ring.kill(edit self, who: Int) {
  for other in 0..@members.size {
    @cut(who, other)
    @cut(other, who)
  }
}

fn Ring.deliver(edit self, packet: Packet) {
  to = packet.to.to_int() else panic("a name is a position")
  _ = @members[to].hear(packet.contents)
}

fn Ring.run(edit self, ticks: Int) {
  for _ in 0..ticks {
    var packets = List<Packet>()
    for from, edit member in @members {
      for packet in member.tick() {
        to = packet.to.to_int() else panic("a name is a position")
        if not @down.has(Route { from, to }) { packets.push(packet) }
      }
    }

    for packet in packets { @deliver(packet) }
  }
}

fn Ring.expect_to_settle_on(edit self, average: F64) {
  @run(200)
  expect_settled_on(average, @members)
}

const five_loads: List<Int> = [10, 20, 30, 40, 100]

fn settled_ring() -> Ring {
  var ring = Ring(five_loads)
  ring.expect_to_settle_on(40.0)
  ring
}

test "a ring keeps its average while a link is down in one direction, and when that's mended" {
  var ring = settled_ring()
  ring.cut(0, 1)
  ring.expect_to_settle_on(40.0)
  ring.run(1000)
  expect_settled_on(40.0, ring.members)

  ring.members[0].set_reading(60)
  ring.expect_to_settle_on(50.0)
  ring.down.clear()
  ring.expect_to_settle_on(50.0)
}

test "a link may be down in one direction before anyone has heard anyone" {
  var ring = Ring(five_loads)
  ring.cut(0, 1)
  ring.expect_to_settle_on(40.0)
}

test "a link that's down in one direction doesn't drain a ring of 30" {
  var ring = Ring(List.filled_by(30, who => five_loads[who % 5]))
  ring.run(200)
  ring.cut(0, 1)
  ring.run(2000)
  expect_settled_on(40.0, ring.members)
}

test "either end of a link that's down in one direction may restart" {
  var ring = settled_ring()
  ring.cut(0, 1)
  ring.run(200)
  (who, load) = each((0, 35), (1, 45))
  ring.members[who] = ring_member(who, 5, 2, load)
  ring.expect_to_settle_on(45.0)
}

test "a member that can't hear, or can't be heard, is left out until that's mended" {
  var ring = settled_ring()
  is_deaf = each(true, false)
  for neighbor in [0, 3] {
    if is_deaf { ring.cut(neighbor, 4) } else { ring.cut(4, neighbor) }
  }

  ring.run(200)
  expect_settled_on(25.0, ring.members[..4])
  expect ring.members[4].estimate() == :unsettled(100.0)
  ring.down.clear()
  ring.expect_to_settle_on(40.0)
}

// Whether the member's next two ticks would hand that neighbor any weight between them.
fn would_share_with(take member: Member, neighbor: Str) -> Bool {
  var ticking = member
  weights = List.filled_by(2, _ => {
    packet = ticking.tick().first_where(packet => packet.to == neighbor) else panic("it's listed")
    (Message.decode(packet.contents) else panic("it's ordinary")).total.weight
  })

  weights[0] != weights[1]
}

test "a link that was down both ways may come back one direction at a time" {
  var ring = settled_ring()
  ring.cut(0, 1)
  ring.cut(1, 0)
  ring.run(100)
  _ = ring.down.swap_remove(each(Route { from: 0, to: 1 }, Route { from: 1, to: 0 }))
  ring.expect_to_settle_on(40.0)
  expect not would_share_with(ring.members[0], "1") and not would_share_with(ring.members[1], "0")

  ring.down.clear()
  ring.expect_to_settle_on(40.0)
  expect would_share_with(ring.members[0], "1") and would_share_with(ring.members[1], "0")
}

test "a dead member is written off, though its last packets keep turning up" {
  var ring = settled_ring()
  last_packets = ring.members[4].tick()
  ring.kill(4)
  for _ in 0..200 {
    ring.run(1)
    for packet in last_packets { ring.deliver(packet) }
  }

  expect_settled_on(25.0, ring.members[..4])
}

test "a death doesn't bring back readings from long ago" {
  var ring = Ring(List.filled(20, 100))
  ring.run(2000)
  for edit member in ring.members { member.set_reading(10) }
  ring.run(1000)

  ring.kill(0)
  for _ in 0..200 {
    ring.run(1)
    for member in ring.members[1..] {
      expect member.estimate() is :settled(figure) | :unsettled(figure)
        and (figure - 10.0).abs() <= 0.1
    }
  }
}

type Place = Int where 0 <= it < 5
type Ticks = Int where 0 <= it <= 40  // Up to twice the patience.

// A route is given by its sender, and by whether it goes forward round the ring.
type Mishap = cut(Place, Bool) | mend(Place, Bool) | restart(Place, u8) | wait(Ticks)

fn route_from(from: Place, is_forward: Bool) -> Route {
  Route { from, to: (from + if is_forward { 1 } else { 4 }) % 5 }
}

// The members that one can reach, itself included, by links that work both ways.
fn Ring.group_of(self, who: Place) -> List<Member> {
  var group = Set.of([Int(who)])
  for is_forward in [true, false] {
    var route = route_from(who, is_forward)
    while not @down.has(route) and not @down.has(Route { from: route.to, to: route.from }) {
      if not group.add(route.to) { break }
      route = route_from(route.to, is_forward)
    }
  }

  group.keys().map(place => @members[place])
}

test "whichever routes go down, each member settles on the average of those that it's joined to" (
  mishaps: List<Mishap>,
) {
  var ring = Ring(five_loads)
  for mishap in mishaps {
    match mishap {
      :cut(from, is_forward) => ring.down.add(route_from(from, is_forward))
      :mend(from, is_forward) => _ = ring.down.swap_remove(route_from(from, is_forward))
      :restart(who, load) =>
        ring.members[who] = ring_member(who, 5, ring.members[who].run() + 1, load)
      :wait(ticks) => ring.run(ticks)
    }
  }

  ring.run(200)
  for who, member in ring.members {
    group = ring.group_of(who)
    average = F64(group.sum(other => other.reading())) / F64(group.size)
    if group.size == 1 {
      expect member.estimate() == :unsettled(average)
    } else {
      expect_settled_on(average, [member])
    }
  }
}
