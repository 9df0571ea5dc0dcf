// Five servers in a ring work out their average load, over a pretend network that loses, repeats
// and reorders packets. Along the way one gets busy, one dies and comes back, and two leave.
//
// A real program would have one Member. It would call `tick` on a timer and send the packets, and
// call `hear` with each packet that arrives.

import gossip { Member, Packet }
import random

const names: List<Text> = ["ash", "elm", "fir", "oak", "yew"]

type Fleet { servers: Map<Text, Member> = Map(), in_flight: List<Packet> = [], rng: random.Rng }

fn Fleet.start(edit self, place: Size, run: Int, load: Int) {
  neighbors = [names[(place + 1) % names.size], names[(place + names.size - 1) % names.size]]
  @servers[names[place]] = Member(names[place], run, load, neighbors)
}

fn Fleet.tick(edit self) {
  for _, edit server in @servers { @in_flight.append(server.tick()) }

  var packets = replace(edit @in_flight, [])
  @rng.shuffle(edit packets)
  for packet in packets {
    is_lost = @rng.chance(0.3)
    if not is_lost and edit @servers.get(packet.to) is some(server) {
      _ = server.hear(packet.contents) catch e { Log.line("dropped a packet: {e}") }
    }

    if @rng.chance(0.2) { @in_flight.push(packet) }
  }
}

// A leaver goes on for a few ticks, so that its farewells outlast the losses.
fn Fleet.retire(edit self, name: Str) {
  @servers[name].leave()
  for _ in 0..10 { @tick() }
  _ = @servers.swap_remove(name)
}

fn Fleet.run(edit self, ticks: Int, title: Str) {
  for _ in 0..ticks { @tick() }
  @report("{title}, after {ticks} ticks")
}

fn Fleet.report(self, title: Str) {
  loads = @servers.map((_, server) => server.reading())
  Console.print("{title}. The true average is {F64(loads.sum()) / F64(loads.size)}.")
  for name in names {
    server = @servers.get(name) else continue
    Console.print(match server.estimate() {
      :unreliable => "  {name}: no reliable estimate"
      :unsettled(average) => "  {name}: {average.to_fixed(1)}"
      :settled(average) => "  {name}: {average.to_fixed(1)}, settled"
    })
  }
}

fn main() {
  var fleet = Fleet { rng: random.new(1) }
  for place, load in [10, 20, 30, 40, 100] { fleet.start(place, 1, load) }
  fleet.run(3, "Starting")
  fleet.run(60, "Carrying on")

  if edit fleet.servers.get("ash") is some(server) { server.set_reading(60) }
  fleet.run(60, "With ash busy")

  _ = fleet.servers.swap_remove("yew")
  fleet.run(19, "With yew dead")
  fleet.run(100, "With yew written off")

  fleet.start(4, 2, 5)
  fleet.run(60, "With yew restarted")

  // Had these two died, oak would be cut off from the rest.
  for name in ["fir", "yew"] { fleet.retire(name) }
  fleet.run(60, "With fir and yew retired")
}
