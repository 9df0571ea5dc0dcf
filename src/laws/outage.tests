// Runs the law on a real history, which shows that its condition can be met.

import ../../gossip { Mass }
import ./network { Start }

test "a link holds nothing once word of a write-off has crossed it, even to a later run" {
  starts = [("ann", 10), ("bob", 40)].map(((name, reading)) => Start {
    name,
    run: 1,
    reading,
    options: Options {},
  })

  var network = Network(starts)
  network.share_with(0, "bob")
  network.deliver(0, 1)

  var events: List<FleetEvent> = [:share_with(1, "ann"), :share_with(0, "bob"), :deliver(1, 2)]
  if each(true, false) {
    events += [:restart(0, 2, 15, Options {}), :share_with(0, "bob")]
  }

  events += [:deliver(0, 1), :share_with(0, "bob"), :share_among(1, ["ann"])]
  one_write_off_empties_link(edit network, 1, 0, events)
  for peer in network.peers { expect peer.held == Mass.contributed(peer.reading) }
}
