// Value and weight are never created or lost.

import ../../gossip { Part, Peer, have_distinct_names }

// What one peer has sent to another, and the other hasn't yet received.
pub spec fn in_transit(from: Peer, to: Peer, part: Part) -> Int {
  from.sent_to(to.name, part) - to.received_from(from.name, part)
}

// Whether none of what the peer holds came from that name, and none of what it lacks went there.
pub spec fn counts_nothing_for(peer: Peer, name: Str) -> Bool {
  every part: Part {
    peer.sent_to(name, part) == 0 and peer.received_from(name, part) == 0
  }
}

// Nothing is created or lost. This asks nothing about how the peers came to be as they are, so it
// holds whatever has been lost, repeated, reordered, written off or restarted. By itself it's only
// about their accounts: delivery.stet and recovery.stet tie those to messages.
pub proof fn fleet_adds_up(fleet: [Peer], part: Part) {
  require have_distinct_names(fleet), every peer in fleet { peer.deals_only_with(fleet) }

  claim fleet.sum(peer => peer.held.steps(part))
      + fleet.sum(from => fleet.sum(to => in_transit(from, to, part)))
    == fleet.sum(peer => peer.contributed(part))

  prove every peer in fleet {
    peer.held.steps(part)
      == peer.contributed(part) + total_received(peer, fleet, part) - total_sent(peer, fleet, part)
  } by {
    peer.gains_add_up(fleet, part)
  }

  // That adds up over the fleet. What follows says the same of what's in transit.
  prove fleet.sum(peer => peer.held.steps(part))
    == fleet.sum(peer => peer.contributed(part))
      + fleet.sum(peer => total_received(peer, fleet, part))
      - fleet.sum(peer => total_sent(peer, fleet, part))

  prove every from in fleet {
    fleet.sum(to => in_transit(from, to, part))
      == total_sent(from, fleet, part) - total_delivered(from, fleet, part)
  }

  prove fleet.sum(from => fleet.sum(to => in_transit(from, to, part)))
    == fleet.sum(peer => total_sent(peer, fleet, part))
      - fleet.sum(peer => total_delivered(peer, fleet, part))

  // Deliveries come to the same total whether they're counted by sender or by recipient.
  sum_by_rows_or_columns(
    fleet,
    fleet,
    (from, to) => to.received_from(from.name, part),
    from => total_delivered(from, fleet, part),
    to => total_received(to, fleet, part),
  )
}

spec fn total_sent(from: Peer, fleet: [Peer], part: Part) -> Int {
  fleet.sum(to => from.sent_to(to.name, part))
}

spec fn total_delivered(from: Peer, fleet: [Peer], part: Part) -> Int {
  fleet.sum(to => to.received_from(from.name, part))
}

spec fn total_received(to: Peer, fleet: [Peer], part: Part) -> Int {
  fleet.sum(from => to.received_from(from.name, part))
}
