import system { FakeLog, FakeStdout }

fn all_settled(average: Str, servers: [Text]) -> Text {
  servers.map(name => "  {name}: {average}, settled\n").join("")
}

test "the fleet follows a busy server, a dead one and its return" {
  var stdout = FakeStdout.new()
  with Console = edit stdout, Log = FakeLog.new() { main() }

  printed = stdout.out.utf8_lossy()
  expect printed.contains("average is 40.\n" + all_settled("40.0", names))
  expect printed.contains("average is 50.\n" + all_settled("50.0", names))
  expect printed.contains("average is 37.5.\n" + all_settled("37.5", names[..4]))
  expect printed.contains("average is 31.\n" + all_settled("31.0", names))
}

test "a server that restarts with other neighbors is counted once" {
  var stdout = FakeStdout.new()
  with Console = edit stdout, Log = FakeLog.new() {
    var fleet = Fleet { rng: random.new(1) }
    for place, load in [10, 20, 30, 40, 100] { fleet.start(place, 1, load) }
    fleet.run(60, "Starting")
    fleet.servers["yew"] = Server("yew", 2, 5, each(["elm"] + List<Text>(), List<Text>()))
    fleet.run(150, "With yew moved")
  }

  expect stdout.out.utf8_lossy().contains("average is 21.\n" + all_settled("21.0", names))
}

test "a server drops a packet that's damaged or for another, and is none the worse" {
  var ash = Server("ash", 1, 10, ["elm"]), elm = Server("elm", 1, 20, ["fir"])
  packet = elm.tick()[0].contents
  before = copy ash
  with Log = FakeLog.new() { ash.hear(each(packet[..], packet[1..])) }
  expect ash.peer.held == before.peer.held and ash.silences == before.silences
}

// A ring of servers, each named by its position. In a tick every server sends, and then the packets
// arrive, apart from those on a route that's down.
type Ring { servers: List<Server>, down: Set<Route> = Set() }
data Route { from: Int, to: Int }

fn ring_server(who: Int, size: Int, run: Int, load: Int) -> Server {
  Server("{who}", run, load, ["{(who + 1) % size}", "{(who + size - 1) % size}"])
}

fn Ring.new(loads: [Int]) -> Ring {
  Ring { servers: List.filled_by(loads.size, who => ring_server(who, loads.size, 1, loads[who])) }
}

fn Ring.cut(edit self, from: Int, to: Int) { @down.add(Route { from, to }) }

// To the others, a server that's cut off altogether is dead.
fn Ring.kill(edit self, who: Int) {
  for other in 0..@servers.size {
    @cut(who, other)
    @cut(other, who)
  }
}

fn Ring.deliver(edit self, packet: Packet) {
  to = packet.to.to_int() else panic("a name is a position")
  with Log = FakeLog.new() { @servers[to].hear(packet.contents) }
}

fn Ring.run(edit self, ticks: Int) {
  for _ in 0..ticks {
    var packets = List<Packet>()
    for from, edit server in @servers {
      for packet in server.tick() {
        to = packet.to.to_int() else panic("a name is a position")
        if not @down.has(Route { from, to }) { packets.push(packet) }
      }
    }

    for packet in packets { @deliver(packet) }
  }
}

fn expect_settled_on(average: F64, servers: [Server]) {
  for server in servers {
    expect server.peer.estimate() is :settled(figure) and (figure - average).abs() <= 0.1
  }
}

fn Ring.expect_to_settle_on(edit self, average: F64) {
  @run(200)
  expect_settled_on(average, @servers)
}

const five_loads: List<Int> = [10, 20, 30, 40, 100]

fn settled_ring() -> Ring {
  var ring = Ring(five_loads)
  ring.expect_to_settle_on(40.0)
  ring
}

test "a ring keeps its average while a link is down in one direction, and when that's mended" {
  var ring = settled_ring()
  ring.cut(0, 1)
  ring.expect_to_settle_on(40.0)
  ring.run(1000)
  expect_settled_on(40.0, ring.servers)

  ring.servers[0].peer.set_reading(60)
  ring.expect_to_settle_on(50.0)
  ring.down.clear()
  ring.expect_to_settle_on(50.0)
}

test "a link may be down in one direction before anyone has heard anyone" {
  var ring = Ring(five_loads)
  ring.cut(0, 1)
  ring.expect_to_settle_on(40.0)
}

test "a link that's down in one direction doesn't drain a ring of 30" {
  var ring = Ring(List.filled_by(30, who => five_loads[who % 5]))
  ring.run(200)
  ring.cut(0, 1)
  ring.run(2000)
  expect_settled_on(40.0, ring.servers)
}

test "either end of a link that's down in one direction may restart" {
  var ring = settled_ring()
  ring.cut(0, 1)
  ring.run(200)
  (who, load) = each((0, 35), (1, 45))
  ring.servers[who] = ring_server(who, 5, 2, load)
  ring.expect_to_settle_on(45.0)
}

test "a server that can't hear, or can't be heard, is left out until that's mended" {
  var ring = settled_ring()
  is_deaf = each(true, false)
  for neighbor in [0, 3] {
    if is_deaf { ring.cut(neighbor, 4) } else { ring.cut(4, neighbor) }
  }

  ring.run(200)
  expect_settled_on(25.0, ring.servers[..4])
  expect ring.servers[4].peer.estimate() == :unsettled(100.0)
  ring.down.clear()
  ring.expect_to_settle_on(40.0)
}

// Whether the server would hand that neighbor any weight, if it shared now.
fn Server.would_share_with(self, neighbor: Str) -> Bool {
  var peer = copy @peer
  _ = peer.share_with(neighbor)
  peer.held.weight != @peer.held.weight
}

test "a link that was down both ways may come back one direction at a time" {
  var ring = settled_ring()
  ring.cut(0, 1)
  ring.cut(1, 0)
  ring.run(100)
  _ = ring.down.swap_remove(each(Route { from: 0, to: 1 }, Route { from: 1, to: 0 }))
  ring.expect_to_settle_on(40.0)
  expect not ring.servers[0].would_share_with("1") and not ring.servers[1].would_share_with("0")

  ring.down.clear()
  ring.expect_to_settle_on(40.0)
  expect ring.servers[0].would_share_with("1") and ring.servers[1].would_share_with("0")
}

test "a dead server is written off, though its last packets keep turning up" {
  var ring = settled_ring()
  last_packets = ring.servers[4].tick()
  ring.kill(4)
  for _ in 0..200 {
    ring.run(1)
    for packet in last_packets { ring.deliver(packet) }
  }

  expect_settled_on(25.0, ring.servers[..4])
}

test "a death doesn't bring back readings from long ago" {
  var ring = Ring(List.filled(20, 100))
  ring.run(2000)
  for edit server in ring.servers { server.peer.set_reading(10) }
  ring.run(1000)

  ring.kill(0)
  for _ in 0..200 {
    ring.run(1)
    for server in ring.servers[1..] {
      expect server.peer.estimate() is :settled(figure) | :unsettled(figure)
        and (figure - 10.0).abs() <= 0.1
    }
  }
}

type Place = Int where 0 <= it < 5
type Ticks = Int where 0 <= it <= 2 * patience

// A route is given by its sender, and by whether it goes forward round the ring.
type Mishap = cut(Place, Bool) | mend(Place, Bool) | restart(Place, u8) | wait(Ticks)

fn route_from(from: Place, is_forward: Bool) -> Route {
  Route { from, to: (from + if is_forward { 1 } else { 4 }) % 5 }
}

// The servers that one can reach, itself included, by links that work both ways.
fn Ring.group_of(self, who: Place) -> List<Server> {
  var members = Set.of([Int(who)])
  for is_forward in [true, false] {
    var route = route_from(who, is_forward)
    while not @down.has(route) and not @down.has(Route { from: route.to, to: route.from }) {
      if not members.add(route.to) { break }
      route = route_from(route.to, is_forward)
    }
  }

  members.keys().map(member => @servers[member])
}

test "whichever routes go down, each server settles on the average of those that it's joined to" (
  mishaps: List<Mishap>,
) {
  var ring = Ring(five_loads)
  for mishap in mishaps {
    match mishap {
      :cut(from, is_forward) => ring.down.add(route_from(from, is_forward))
      :mend(from, is_forward) => _ = ring.down.swap_remove(route_from(from, is_forward))
      :restart(who, load) =>
        ring.servers[who] = ring_server(who, 5, ring.servers[who].peer.run + 1, load)
      :wait(ticks) => ring.run(ticks)
    }
  }

  ring.run(200)
  for who, server in ring.servers {
    group = ring.group_of(who)
    average = F64(group.sum(member => member.peer.reading)) / F64(group.size)
    if group.size == 1 {
      expect server.peer.estimate() == :unsettled(average)
    } else {
      expect_settled_on(average, [server])
    }
  }
}
