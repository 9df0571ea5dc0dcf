// A link that's down in one direction mustn't soak up the fleet's value or weight. Only the end
// that hears nothing can tell that it's down, so this proves that a write-off by that end is
// enough.

import ../../gossip { Options, Peer, is_at_or_before }
import ./conservation { counts_nothing_for }
import ./network { Network }

// Anything that can happen in a fleet. Each begins with the position of the peer that it happens
// to.
pub type FleetEvent =
  | read(Size, Int)
  | share_with(Size, Text)
  | share_among(Size, List<Text>)
  | greet(Size, List<Text>)
  | deliver(Size, Size)
  | write_off(Size, Text)
  | unsettle(Size)
  | restart(Size, Int, Int, Options)

// After any history, one peer writes another off, and from then on hears nothing from it. Anything
// else may happen, apart from a restart of the first, whose new run has to write the other off
// again. Once the other has accepted any later message from it, the link holds nothing.
pub fn one_write_off_empties_link(
  edit network: Network,
  deaf: Size,
  other: Size,
  events: [FleetEvent],
) {
  proved require deaf < network.peers.size and other < network.peers.size and deaf != other

  claim network.peers.size == old network.peers.size
  claim if has_heard_since(network.peers[other], (old network.peers)[deaf]) {
    counts_nothing_for(network.peers[deaf], network.peers[other].name)
      and counts_nothing_for(network.peers[other], network.peers[deaf].name)
  }

  network.write_off(deaf, network.peers[other].name)
  for event in events {
    invariant is_spreading_word(network, deaf, other, (old network.peers)[deaf])

    apply_during_outage(edit network, deaf, other, event)
  }
}

// Passes over an event that's impossible, or that the law leaves out.
fn apply_during_outage(edit network: Network, deaf: Size, other: Size, event: FleetEvent) {
  proved require deaf < network.peers.size and other < network.peers.size

  claim network.peers.size == old network.peers.size
  claim every start: Peer {
    if is_spreading_word(old network, deaf, other, start) {
      is_spreading_word(network, deaf, other, start)
    }
  }

  size = network.peers.size
  match event {
    :read(who, reading) if who < size => network.set_reading(who, reading)
    :share_with(who, neighbor) if who < size => network.share_with(who, neighbor)
    :share_among(who, neighbors) if who < size => network.share_among(who, neighbors)
    :greet(who, neighbors) if who < size => network.greet(who, neighbors)
    :deliver(who, at) if who < size and at < network.sent.size => {
      is_lost = who == deaf and network.sent[at].from == network.peers[other].name
      if not is_lost {
        network.deliver(at, who) catch _ {}
      }
    }
    :write_off(who, neighbor) if who < size => network.write_off(who, neighbor)
    :unsettle(who) if who < size => network.unsettle(who)
    :restart(who, run, reading, options) if who < size and who != deaf => {
      is_higher = run > network.peers[who].run
      if is_higher { network.restart(who, run, reading, options) }
    }
    else => {}
  }
}

// Whether the deaf peer has the other written off, each message that it has made for the other
// since it was at `start` says so, and the other knows if it has accepted one of those.
spec fn is_spreading_word(network: Network, deaf: Int, other: Int, start: Peer) -> Bool {
  writer = network.peers.get(deaf) else return false
  hearer = network.peers.get(other) else return false
  writer.name == start.name
    and writer.has_written_off(hearer.name)
    and (not has_heard_since(hearer, start) or hearer.is_written_off_by(writer.name))
    and every message in network.sent {
      if message.from == writer.name and message.to == hearer.name {
        message.is_write_off or is_at_or_before(message.stamp, start.stamp())
      }
    }
}

// Whether the peer has accepted a message that the sender made after it was as it's given here.
spec fn has_heard_since(peer: Peer, sender: Peer) -> Bool {
  peer.latest_from(sender.name) is some(latest) and not is_at_or_before(latest, sender.stamp())
}
