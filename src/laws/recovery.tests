// Runs the law on real histories. That shows that its conditions can be met, and goes on to what
// isn't proved: that the estimates come right too.

import ../../gossip { Options }
import ../../tests/checks { expect_nothing_missing, is_settled_on, millionth }
import ./delivery { newest_message_delivers_all }
import ./network { Start }

const fleet_size = 6

type Who = Int where 0 <= it < fleet_size
type Side = left | right

type Mishap =
  | read(Who, i16)
  | share_with(Who, Side)
  | share_among(Who)
  | deliver(u8)
  | write_off(Who, Side)
  | restart(Who, i16)

// The fleet is a ring, and a peer's name is its position.
fn beside(who: Int, side: Side) -> Size {
  (who + if side == :left { fleet_size - 1 } else { 1 }) % fleet_size
}

fn neighbors_of(who: Int) -> List<Text> { Side.all.map(side => "{beside(who, side)}") }

fn deliver_to_recipient(edit network: Network, at: Size) {
  who = network.sent[at].to.to_int() else panic("a name is a position")
  if who < network.peers.size { network.deliver(at, who) }
}

fn ring_after(mishaps: [Mishap]) -> Network {
  starts = List.filled_by(fleet_size, who => Start {
    name: "{who}",
    run: 0,
    reading: 100 * who,
    options: Options {},
  })

  var network = Network(starts)
  for mishap in mishaps {
    match mishap {
      :read(who, reading) => network.set_reading(who, reading)
      :share_with(who, side) => network.share_with(who, "{beside(who, side)}")
      :share_among(who) => network.share_among(who, neighbors_of(who))
      :deliver(pick) => if not network.sent.is_empty() {
        deliver_to_recipient(edit network, Int(pick) % network.sent.size)
      }
      :write_off(who, side) => network.write_off(who, "{beside(who, side)}")
      :restart(who, reading) =>
        network.restart(who, network.peers[who].run + 1, reading, Options {})
    }
  }

  network
}

fn run_round(edit network: Network) {
  for who in 0..network.peers.size {
    first = network.sent.size
    network.share_among(who, neighbors_of(who))
    for at in first..network.sent.size { deliver_to_recipient(edit network, at) }
  }
}

test "a ring gets over any mishaps in two rounds, by either way of sharing, and then settles" (
  mishaps: List<Mishap>,
  does_last_leave: Bool,
  uses_share_among: Bool,
) {
  // It starts with accounts on every link, so that a write-off or a restart has some to cancel.
  opening = List.filled_by(fleet_size, who => Mishap.share_among(who))
    + List.filled_by(2 * fleet_size, at => Mishap.deliver(u8(at)))
  var network = ring_after(opening + mishaps)
  if does_last_leave {
    last = fleet_size - 1
    network.remove(last)
    for side in Side.all { network.write_off(beside(last, side), "{last}") }
  }

  size = network.peers.size
  if uses_share_among {
    for _ in 0..2 { run_round(edit network) }
  } else {
    var routes = List<Route>()
    for from in 0..size {
      routes.append(Side.all.map(side => Route { from, to: beside(from, side) }))
    }

    two_rounds_put_everything_right(edit network, routes.filter(route => route.to < size))
  }

  expect_nothing_missing(
    network.peers.map(peer => peer.reading),
    network.peers.map(peer => peer.held),
  )

  for _ in 0..150 { run_round(edit network) }
  average = F64(network.peers.sum(peer => peer.reading)) / F64(size)
  for peer in network.peers { expect is_settled_on(peer.estimate(), average, millionth) }
}

test "a link's newest message delivers all that's in transit, after its peers have moved on" {
  var network =
    ring_after([:share_with(0, :right), :share_among(0), :read(0, 7), :share_with(1, :right)])
  newest_message_delivers_all(edit network, 2, 0, 1)
  expect network.peers[1].held.average() is some(average)
    and (average - 300.0 / 7.0).abs() < 0.000001
}
