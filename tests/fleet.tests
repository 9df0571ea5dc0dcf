// The pretend network that the tests of members run on.

import gossip { Mass, Member, Packet }
import random
import ./checks { is_settled_on }
import ./server { Server }

// In a tick every member ticks, and then the packets arrive in an order that the seed chooses.
// Those on a route that's down, or for a name that isn't running, are lost.
pub data Fleet {
  members: Map<Text, Member> = Map(),
  servers: Map<Text, Server> = Map(),  // These tick and hear beside the members.
  down: Set<(Text, Text)> = Set(),
  loss: F64 = 0.0,  // The chance that any other packet is lost.
  repetition: F64 = 0.0,  // The chance that a packet is on its way again in the next tick.
  late: List<(Text, Packet)> = [],  // Those that are.
  keeps_order: Bool = false,  // Packets arrive as they were made, and aren't shuffled.
  rng: random.Rng,
}

pub fn Fleet.start(edit self, name: Str, run: Int, reading: Int, neighbors: [Text]) {
  @members[name] = Member(name, run, reading, neighbors)
}

pub fn Fleet.stop(edit self, name: Str) { _ = @members.swap_remove(name) }

// Returns every packet that was on its way, with its sender.
pub fn Fleet.tick(edit self) -> List<(Text, Packet)> {
  var packets = replace(edit @late, [])
  for from, edit member in @members {
    for packet in member.tick() { packets.push((from, packet)) }
  }

  for from, edit server in @servers {
    for packet in server.tick() { packets.push((from, packet)) }
  }

  if not @keeps_order { @rng.shuffle(edit packets) }
  for (from, packet) in packets {
    is_lost = @down.has((from, packet.to)) or @rng.chance(@loss)
    if not is_lost { @deliver(packet) }
    if @repetition > 0.0 and @rng.chance(@repetition) { @late.push((from, packet)) }
  }

  packets
}

fn Fleet.deliver(edit self, packet: Packet) {
  if edit @members.get(packet.to) is some(member) {
    receipt = member.hear(packet.contents)
    expect receipt == :accepted or @repetition > 0.0
  }

  if edit @servers.get(packet.to) is some(server) { server.hear(packet.contents) }
}

pub fn Fleet.run(edit self, ticks: Int) {
  for _ in 0..ticks { _ = @tick() }
}

// Runs the fleet, and keeps its packets. A long run's would take a lot of memory.
pub fn Fleet.record(edit self, ticks: Int) -> List<(Text, Packet)> {
  var made = List<(Text, Packet)>()
  for _ in 0..ticks { made.append(@tick()) }
  made
}

pub fn made_by(name: Str, made: [(Text, Packet)]) -> List<Packet> {
  made.filter(((from, _)) => from == name).map(((_, packet)) => packet)
}

// These members leave together, and stop after so many ticks.
pub fn Fleet.retire(edit self, leavers: [Text], ticks: Int) {
  for name in leavers { @members[name].leave() }
  @run(ticks)
  for name in leavers { @stop(name) }
}

// How near to the average a settled member has to be.
const margin = 0.1

pub fn expect_settled_on(average: F64, members: [Member]) {
  for member in members { expect is_settled_on(member.estimate(), average, margin) }
}

pub fn Fleet.expect_settled_on(self, average: F64) {
  expect_settled_on(average, @members.values())
  for _, server in @servers {
    expect is_settled_on(server.peer.estimate(), average, margin)
  }
}

pub fn Fleet.expect_to_settle_on(edit self, average: F64) {
  @run(200)
  @expect_settled_on(average)
}

// A member that's joined to nobody else has its own reading, and never settles.
pub fn expect_average_of(group: [Member], member: Member) {
  average = F64(group.sum(other => other.reading())) / F64(group.size)
  if group.size == 1 {
    expect member.estimate() == :unsettled(average)
  } else {
    expect_settled_on(average, [member])
  }
}

pub fn holds_only_its_own(member: Member) -> Bool {
  member.held() == Mass.contributed(member.reading())
}

// A member's neighbors, as in "elm, fir (silent), yew".
pub fn listing(member: Member) -> Text {
  entries = member.neighbors().map(neighbor => match neighbor.status {
    :live => neighbor.name
    :silent => "{neighbor.name} (silent)"
  })

  entries.join(", ")
}

pub fn Fleet.listed_by(self, name: Str) -> Text { listing(@members[name]) }

// The members that one is joined to by live neighbors, itself included.
pub fn Fleet.group_of(self, name: Str) -> List<Member> {
  var group: List<Text> = [name], at = 0
  while at < group.size {
    for neighbor in @members[group[at]].neighbors() {
      if neighbor.status == :live { group.push_unique(neighbor.name) }
    }

    at += 1
  }

  group.map(member => @members[member])
}

pub const names: List<Text> = ["ash", "elm", "fir", "oak", "yew"]
pub const readings: List<Int> = [10, 20, 30, 40, 100]

// Its members take the five readings in turn, so they average 40. Nobody has ticked yet.
fn new_fleet(seed: Int, members: [Text], neighbors_of: fn(Int) -> List<Text>) -> Fleet {
  var fleet = Fleet { rng: random.new(seed) }
  for at, name in members { fleet.start(name, 1, readings[at % 5], neighbors_of(at)) }
  fleet
}

pub fn ring_neighbors(members: [Text], at: Int) -> List<Text> {
  [members[(at + members.size - 1) % members.size], members[(at + 1) % members.size]]
}

pub fn new_ring(seed: Int, members: [Text]) -> Fleet {
  new_fleet(seed, members, at => ring_neighbors(members, at))
}

pub fn new_star(seed: Int) -> Fleet {
  new_fleet(seed, names, at => if names[at] == "yew" { copy names[..4] } else { ["yew"] })
}

fn settled(take fleet: Fleet) -> Fleet {
  fleet.expect_to_settle_on(40.0)
  fleet
}

pub fn row(seed: Int) -> Fleet {
  settled(new_fleet(seed, names, at => [at - 1, at + 1].filter_map(beside => names.get(beside))))
}

pub fn ring(seed: Int) -> Fleet { settled(new_ring(seed, names)) }

pub fn star(seed: Int) -> Fleet { settled(new_star(seed)) }
