// Five servers in a ring work out their average load, over a pretend network that loses, repeats
// and reorders packets. Along the way one gets busy, and one dies and comes back.
//
// A real program would be one Server. It would call `tick` on a timer and send the packets, and
// call `hear` with each packet that arrives.

import gossip { Message, Peer }
import random

// How many ticks a neighbor may be silent before it's taken for dead.
const patience = 20

data Packet { to: Text, contents: List<u8> }

// `silences` has each neighbor, and the ticks since it was last heard from.
type Server { peer: Peer, silences: Map<Text, Int> }

fn Server.new(name: Str, run: Int, load: Int, neighbors: [Text]) -> Server {
  Server { peer: Peer(name, run, load), silences: Map.of(neighbors, neighbor => (neighbor, 0)) }
}

fn Server.tick(edit self) -> List<Packet> {
  for neighbor in @silences.keys() {
    @silences.increment(neighbor)
    if @silences[neighbor] > patience { @peer.write_off(neighbor) }
  }

  // With share_with for each in turn, weight would flow round the fleet and pile up in the
  // accounts, and a write-off would bring back readings from long ago.
  messages = @peer.share_among(@silences.keys())
  messages.map(message => Packet { to: message.to, contents: message.encode() })
}

fn Server.hear(edit self, contents: [u8]) {
  // A repeated or outdated message changes nothing. It's no sign that its sender is still alive.
  claim if Message.decode(contents) is some(stale) and (old @peer).has_passed(stale) {
    identical(self, old self)
  }

  message = Message.decode(contents) else {
    Log.line("dropped a packet that isn't a message")
    return
  }

  receipt = @peer.receive(message) catch e {
    Log.line("dropped a message: {e}")
    return
  }

  if receipt == :accepted { @silences[message.from] = 0 }
}

// The rest is the pretend fleet.

const names: List<Text> = ["ash", "elm", "fir", "oak", "yew"]

type Fleet { servers: Map<Text, Server> = Map(), in_flight: List<Packet> = [], rng: random.Rng }

fn Fleet.start(edit self, place: Size, run: Int, load: Int) {
  neighbors = [names[(place + 1) % names.size], names[(place + names.size - 1) % names.size]]
  @servers[names[place]] = Server(names[place], run, load, neighbors)
}

fn Fleet.run(edit self, ticks: Int, title: Str) {
  for _ in 0..ticks {
    for _, edit server in @servers { @in_flight.append(server.tick()) }

    var packets = replace(edit @in_flight, [])
    @rng.shuffle(edit packets)
    for packet in packets {
      is_lost = @rng.chance(0.3)
      if not is_lost and edit @servers.get(packet.to) is some(server) {
        server.hear(packet.contents)
      }

      if @rng.chance(0.2) { @in_flight.push(packet) }
    }
  }

  @report("{title}, after {ticks} ticks")
}

fn Fleet.report(self, title: Str) {
  loads = @servers.map((_, server) => server.peer.reading)
  Console.print("{title}. The true average is {F64(loads.sum()) / F64(loads.size)}.")
  for name in names {
    server = @servers.get(name) else continue
    Console.print(match server.peer.estimate() {
      :unreliable => "  {name}: no reliable estimate"
      :unsettled(average) => "  {name}: {average.to_fixed(1)}"
      :settled(average) => "  {name}: {average.to_fixed(1)}, settled"
    })
  }
}

fn main() {
  var fleet = Fleet { rng: random.new(1) }
  for place, load in [10, 20, 30, 40, 100] { fleet.start(place, 1, load) }
  fleet.run(3, "Starting")
  fleet.run(60, "Carrying on")

  if edit fleet.servers.get("ash") is some(server) { server.peer.set_reading(60) }
  fleet.run(60, "With ash busy")

  _ = fleet.servers.swap_remove("yew")
  fleet.run(patience - 1, "With yew dead")
  fleet.run(100, "With yew written off")

  fleet.start(4, 2, 5)
  fleet.run(60, "With yew restarted")
}
