// After a write-off or a restart, some of what's counted as in transit is only a disagreement
// between two peers' accounts, which no one message could deliver. This proves that it goes away
// again.

import ../../gossip { Part, Peer, have_distinct_names }
import ./conservation { fleet_adds_up, in_transit }
import ./network { Network }

// One direction of a link, by the positions of its peers.
pub data Route { from: Size, to: Size }

// Whatever has happened, once one new message has got through on each route, in any order, and then
// one more, the peers hold exactly what they contributed. The routes have to go both ways, and
// include each that has anything in transit. Accounts with peers that are gone have to be
// cancelled, by a write-off or a farewell.
pub fn two_rounds_put_everything_right(edit network: Network, routes: [Route]) {
  proved require go_both_ways(routes, network.peers.size)
  proved require is_clear_apart_from(network.peers, routes)
  proved require is_closed(network.peers)

  claim succeeds
  claim are_same_peers(network.peers, old network.peers)
  claim every part: Part {
    network.peers.sum(peer => peer.held.steps(part))
      == network.peers.sum(peer => peer.contributed(part))
  }

  // Each link has healed at both ends, so its next messages hand over shares.
  claim every route in routes {
    not network.peers[route.to].has_cancelled(network.peers[route.from].name)
  }

  // The first round ends each write-off, and tells everyone of each restart.
  for done, route in routes {
    // Nothing gets into transit on a link that the round leaves out.
    invariant is_clear_apart_from(network.peers, routes)

    // The prover can find this for itself, but it's what the round is for.
    invariant every earlier in routes[..done] {
      has_heard(network.peers[earlier.to], network.peers[earlier.from])
    }

    pass(edit network, route)
  }

  // The second tells everyone that the write-offs have ended, and brings the totals.
  for done, route in routes {
    invariant is_clear_apart_from(network.peers, routes)
    invariant every earlier in routes[..done] {
      network.peers[earlier.to].is_up_to_date_with(network.peers[earlier.from])
    }

    invariant every any_route in routes {
      has_heard(network.peers[any_route.to], network.peers[any_route.from])
    }

    pass(edit network, route)
  }

  prove every route in routes { is_clear(network.peers[route.from], network.peers[route.to]) }
  prove is_clear_apart_from(network.peers, [])
  prove every part: Part {
    network.peers.sum(peer => peer.held.steps(part))
      == network.peers.sum(peer => peer.contributed(part))
  } by {
    clear_fleet_adds_up(network.peers, part)
  }
}

proof fn clear_fleet_adds_up(peers: [Peer], part: Part) {
  require have_distinct_names(peers), is_closed(peers), is_clear_apart_from(peers, [])

  claim peers.sum(peer => peer.held.steps(part)) == peers.sum(peer => peer.contributed(part))

  fleet_adds_up(peers, part)
  prove every from in peers { peers.sum(to => in_transit(from, to, part)) == 0 }
}

// Sends a new message on a route, and delivers it.
fn pass(edit network: Network, route: Route) {
  proved require route.from < network.peers.size and route.to < network.peers.size

  spec before = old network.peers

  claim succeeds
  claim are_same_peers(network.peers, before)
  claim if is_closed(before) { is_closed(network.peers) }
  claim has_heard(network.peers[route.to], network.peers[route.from])
  claim every i in 0..before.size {
    every j in 0..before.size {
      if has_heard(before[i], before[j]) { has_heard(network.peers[i], network.peers[j]) }
    }
  }

  claim if has_heard(before[route.from], before[route.to]) {
    network.peers[route.to].is_up_to_date_with(network.peers[route.from])
  }

  claim every i in 0..before.size {
    every j in 0..before.size {
      is_disturbed = (i == route.from and j == route.to)
        or (i == route.to and j == route.from and not has_heard(before[i], before[j]))
      if before[j].is_up_to_date_with(before[i]) and not is_disturbed {
        network.peers[j].is_up_to_date_with(network.peers[i])
      }
    }
  }

  claim every i in 0..before.size {
    every j in 0..before.size {
      is_same_link = (i == route.from and j == route.to) or (i == route.to and j == route.from)
      if is_clear(before[i], before[j]) and not is_same_link {
        is_clear(network.peers[i], network.peers[j])
      }
    }
  }

  network.share_with(route.from, network.peers[route.to].name)

  // Sending only opens a link to a member. Without this step, the proof needs a long search.
  prove if is_closed(before) { is_closed(network.peers) }

  // The same goes for this one: sending only puts its recipient behind.
  prove every i in 0..before.size {
    every j in 0..before.size {
      if before[j].is_up_to_date_with(before[i]) and not (i == route.from and j == route.to) {
        network.peers[j].is_up_to_date_with(network.peers[i])
      }
    }
  }

  network.deliver(network.sent.size - 1, route.to)
}

spec fn go_both_ways(routes: [Route], fleet_size: Int) -> Bool {
  every route in routes {
    route.from < fleet_size
      and route.to < fleet_size
      and routes.has(Route { from: route.to, to: route.from })
  }
}

spec fn is_clear_apart_from(peers: [Peer], routes: [Route]) -> Bool {
  every from in 0..peers.size {
    every to in 0..peers.size {
      is_clear(peers[from], peers[to])
        or any route in routes { route.from == from and route.to == to }
    }
  }
}

spec fn is_clear(from: Peer, to: Peer) -> Bool {
  in_transit(from, to, :value) == 0 and in_transit(from, to, :weight) == 0
}

spec fn is_closed(peers: [Peer]) -> Bool {
  every peer in peers { peer.deals_only_with(peers) }
}

// Whether the peer has heard from the other's present run, and hasn't written it off since.
spec fn has_heard(peer: Peer, other: Peer) -> Bool {
  peer.latest_from(other.name)?.run == other.run and not peer.has_written_off(other.name)
}

spec fn are_same_peers(now: [Peer], before: [Peer]) -> Bool {
  now.size == before.size and every at, peer in now {
    peer.name == before[at].name
      and peer.run == before[at].run
      and peer.reading == before[at].reading
  }
}
