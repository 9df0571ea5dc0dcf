// How members get over links that go down, and over deaths.

import gossip { Member, Message }
import ./fleet { Fleet, expect_average_of, expect_settled_on, names, new_ring, ring_neighbors }

// Nothing is left to chance in these rings, so only the routes that are down lose packets.
fn orderly_ring(members: [Text]) -> Fleet { Fleet { ..new_ring(1, members), keeps_order: true } }

fn settled_ring() -> Fleet {
  var ring = orderly_ring(names)
  ring.expect_to_settle_on(40.0)
  ring
}

fn Fleet.cut(edit self, from: Str, to: Str) { @down.add((from, to)) }

fn Fleet.restart_in_ring(edit self, at: Int, reading: Int) {
  @start(names[at], @members[names[at]].run() + 1, reading, ring_neighbors(names, at))
}

test "a ring keeps its average while a link is down in one direction, and when that's mended" {
  var ring = settled_ring()
  ring.cut("ash", "elm")
  ring.expect_to_settle_on(40.0)
  ring.run(1000)
  ring.expect_settled_on(40.0)

  ring.members["ash"].set_reading(60)
  ring.expect_to_settle_on(50.0)
  ring.down.clear()
  ring.expect_to_settle_on(50.0)
}

test "a link may be down in one direction before anyone has heard anyone" {
  var ring = orderly_ring(names)
  ring.cut("ash", "elm")
  ring.expect_to_settle_on(40.0)
}

test "a link that's down in one direction doesn't drain a ring of 30" {
  var ring = orderly_ring(List.filled_by(30, who => "{who}"))
  ring.run(200)
  ring.cut("0", "1")
  ring.run(2000)
  ring.expect_settled_on(40.0)
}

test "either end of a link that's down in one direction may restart" {
  var ring = settled_ring()
  ring.cut("ash", "elm")
  ring.run(200)
  (who, reading) = each((0, 35), (1, 45))
  ring.restart_in_ring(who, reading)
  ring.expect_to_settle_on(45.0)
}

test "a member that can't hear, or can't be heard, is left out until that's mended" {
  var ring = settled_ring()
  is_deaf = each(true, false)
  for neighbor in ["ash", "oak"] {
    if is_deaf { ring.cut(neighbor, "yew") } else { ring.cut("yew", neighbor) }
  }

  ring.run(200)
  expect_settled_on(25.0, names[..4].map(name => ring.members[name]))
  expect ring.members["yew"].estimate() == :unsettled(100.0)
  ring.down.clear()
  ring.expect_to_settle_on(40.0)
}

// Whether the member's next two ticks would hand that neighbor any weight between them.
fn would_share_with(take member: Member, neighbor: Str) -> Bool {
  var ticking = member
  weights = List.filled_by(2, _ => {
    packet = ticking.tick().first_where(packet => packet.to == neighbor) else panic("it's listed")
    (Message.decode(packet.contents) else panic("it's ordinary")).total.weight
  })

  weights[0] != weights[1]
}

test "a link that was down both ways may come back one direction at a time" {
  var ring = settled_ring()
  ring.cut("ash", "elm")
  ring.cut("elm", "ash")
  ring.run(100)
  (from, to) = each(("ash", "elm"), ("elm", "ash"))
  _ = ring.down.swap_remove((from, to))
  ring.expect_to_settle_on(40.0)
  expect not would_share_with(ring.members["ash"], "elm")
  expect not would_share_with(ring.members["elm"], "ash")

  ring.down.clear()
  ring.expect_to_settle_on(40.0)
  expect would_share_with(ring.members["ash"], "elm")
  expect would_share_with(ring.members["elm"], "ash")
}

test "a dead member is written off, though its last packets keep turning up" {
  var ring = settled_ring()
  last_packets = ring.members["yew"].tick()
  ring.stop("yew")
  for _ in 0..200 {
    ring.run(1)
    for packet in last_packets { _ = ring.members[packet.to].hear(packet.contents) }
  }

  ring.expect_settled_on(25.0)
}

type Place = Int where 0 <= it < 5
type Ticks = Int where 0 <= it <= 40  // Up to twice the patience.

// A route is given by its sender, and by whether it goes forward round the ring.
type Mishap = cut(Place, Bool) | mend(Place, Bool) | restart(Place, u8) | wait(Ticks)

fn next_place(from: Place, is_forward: Bool) -> Place {
  (from + if is_forward { 1 } else { 4 }) % 5
}

fn route(from: Place, to: Place) -> (Text, Text) { (names[from], names[to]) }

// The members that one can reach, itself included, by links that work both ways. This goes by the
// routes, and not by whom the members list as Fleet.group_of does, so it checks their lists too.
fn Fleet.group_by_routes(self, who: Place) -> List<Member> {
  var group = Set.of([Int(who)])
  for is_forward in [true, false] {
    var from = who, to = next_place(who, is_forward)
    while not @down.has(route(from, to)) and not @down.has(route(to, from)) {
      if not group.add(to) { break }
      (from, to) = (to, next_place(to, is_forward))
    }
  }

  group.keys().map(place => @members[names[place]])
}

test "whichever routes go down, each member settles on the average of those that it's joined to" (
  mishaps: List<Mishap>,
) {
  var ring = orderly_ring(names)
  for mishap in mishaps {
    match mishap {
      :cut(from, is_forward) => ring.down.add(route(from, next_place(from, is_forward)))
      :mend(from, is_forward) =>
        _ = ring.down.swap_remove(route(from, next_place(from, is_forward)))
      :restart(who, reading) => ring.restart_in_ring(who, reading)
      :wait(ticks) => ring.run(ticks)
    }
  }

  ring.run(200)
  for who, name in names {
    expect_average_of(ring.group_by_routes(who), ring.members[name])
  }
}
