// Laws about several peers or several calls. This file is only here for its proofs.

import ./gossip {
  Mass, Message, Options, Part, Peer, have_distinct_names, is_at_or_before, is_within,
}
import ./laws/network { Network, is_from_present_run, is_newest_on_link }

// What one peer has sent to another, and the other hasn't yet received.
pub spec fn in_transit(from: Peer, to: Peer, part: Part) -> Int {
  from.sent_to(to.name, part) - to.received_from(from.name, part)
}

// Nothing is created or lost. This asks nothing about how the peers came to be as they are, so it
// holds whatever has been lost, repeated, reordered, written off or restarted. By itself it's only
// about their accounts: newest_message_delivers_all and laws/recovery.stet tie those to messages.
pub proof fn fleet_adds_up(fleet: [Peer], part: Part) {
  require have_distinct_names(fleet), every peer in fleet { peer.deals_only_with(fleet) }

  claim fleet.sum(peer => peer.held.steps(part))
      + fleet.sum(from => fleet.sum(to => in_transit(from, to, part)))
    == fleet.sum(peer => peer.contributed(part))

  prove every peer in fleet {
    peer.held.steps(part)
      == peer.contributed(part) + total_received(peer, fleet, part) - total_sent(peer, fleet, part)
  } by {
    peer.gains_add_up(fleet, part)
  }

  prove fleet.sum(peer => peer.held.steps(part))
    == fleet.sum(peer => peer.contributed(part))
      + fleet.sum(peer => total_received(peer, fleet, part))
      - fleet.sum(peer => total_sent(peer, fleet, part))

  prove every from in fleet {
    fleet.sum(to => in_transit(from, to, part))
      == total_sent(from, fleet, part) - total_delivered(from, fleet, part)
  }

  prove fleet.sum(from => fleet.sum(to => in_transit(from, to, part)))
    == fleet.sum(peer => total_sent(peer, fleet, part))
      - fleet.sum(peer => total_delivered(peer, fleet, part))

  // Deliveries come to the same total whether they're counted by sender or by recipient.
  sum_by_rows_or_columns(
    fleet,
    fleet,
    (from, to) => to.received_from(from.name, part),
    from => total_delivered(from, fleet, part),
    to => total_received(to, fleet, part),
  )
}

spec fn total_sent(from: Peer, fleet: [Peer], part: Part) -> Int {
  fleet.sum(to => from.sent_to(to.name, part))
}

spec fn total_delivered(from: Peer, fleet: [Peer], part: Part) -> Int {
  fleet.sum(to => to.received_from(from.name, part))
}

spec fn total_received(to: Peer, fleet: [Peer], part: Part) -> Int {
  fleet.sum(from => to.received_from(from.name, part))
}

// Anything that a program or a member can do to a peer.
pub type Event =
  | read(Int)
  | share(Text)
  | broadcast(List<Text>)
  | greet(List<Text>)
  | receive(Message)
  | write_off(Text)
  | unsettle

// Once a message has been received, neither it nor an earlier one from its sender has any effect,
// whatever has happened in between.
pub fn stale_changes_nothing(
  take start: Peer,
  first: Message,
  between: [Event],
  stale: Message,
) -> ProofOnly<Bool> {
  proved require stale.from == first.from, is_at_or_before(stale.stamp, first.stamp)

  claim result

  var peer = start
  _ = peer.receive(first) catch _ { return proof_only(true) }
  for event in between {
    invariant peer.has_passed(stale)

    match event {
      :read(reading) => peer.set_reading(reading)
      :share(neighbor) => _ = peer.share_with(neighbor)
      :broadcast(neighbors) => _ = peer.share_among(neighbors)
      :greet(neighbors) => _ = peer.greet(neighbors)
      :receive(message) => _ = peer.receive(message) catch _ { continue }
      :write_off(neighbor) => peer.write_off(neighbor)
      :unsettle => peer.unsettle()
    }
  }

  spec before = peer
  _ = peer.receive(stale) catch _ { :outdated }
  proof_only(identical(peer, before))
}

// Whatever has happened to a peer, it's only settled if it has heard more than `settle_after`
// shares that count since it last made or learned of a write-off, and the latest `settle_after` of
// those are all within the tolerance of one level, as its own average is. `opinion_in` says which
// shares count.
pub fn settles_only_on_agreement(
  name: Str,
  run: Int,
  first_reading: Int,
  options: Options,
  events: [Event],
) -> ProofOnly<Bool> {
  claim result

  var peer = Peer(name, run, first_reading, options)
  spec var heard: [Mass] = []
  for event in events {
    invariant if peer.level() is none {
      peer.agreements() == 0
    } else {
      peer.agreements() < heard.size
    }

    invariant latest_agree(heard, peer.agreements(), peer.level(), options.tolerance)

    match event {
      :read(reading) => peer.set_reading(reading)
      :share(neighbor) => _ = peer.share_with(neighbor)
      :broadcast(neighbors) => _ = peer.share_among(neighbors)
      :greet(neighbors) => _ = peer.greet(neighbors)
      :receive(message) => {
        spec opinion = peer.opinion_in(message)
        spec starts_again = peer.learns_of_write_off(message)
        _ = peer.receive(message) catch _ { continue }
        spec heard = if starts_again {
          []
        } else if opinion is some(share) {
          heard + [share]
        } else {
          heard
        }
      }
      :write_off(neighbor) => {
        spec heard = if peer.has_written_off(neighbor) { heard } else { [] }
        peer.write_off(neighbor)
      }
      :unsettle => {
        spec heard = []
        peer.unsettle()
      }
    }
  }

  estimate = peer.estimate()
  proof_only(
    if estimate is :settled(_) {
      heard.size > options.settle_after
        and latest_agree(heard, options.settle_after, peer.level(), options.tolerance)
        and is_within(peer.held, peer.level(), options.tolerance)
    }
  )
}

spec fn latest_agree(shares: [Mass], count: Int, level: F64?, tolerance: F64) -> Bool {
  every at, share in shares {
    if at >= shares.size - count { is_within(share, level, tolerance) }
  }
}

// After any history, a settled figure is at most the tolerance below some reading that the fleet
// has had, and at most the tolerance above some such reading.
pub proof fn settles_only_within_range(network: Network, who: Size) {
  require who < network.peers.size

  spec peer = network.peers[who]

  claim if peer.estimate() is :settled(figure) {
    (any low in network.readings { F64(low) - figure <= peer.tolerance() })
      and any high in network.readings { figure - F64(high) <= peer.tolerance() }
  }
}

// However many of a sender's messages were lost, a new one leaves nothing in transit. That's unless
// the sender has cancelled their account, or knows only of another run of the recipient.
pub fn one_message_makes_up_for_all(edit sender: Peer, edit recipient: Peer) {
  proved require not sender.has_cancelled(recipient.name), sender.is_in_step_with(recipient)

  claim succeeds
  claim every part: Part { in_transit(sender, recipient, part) == 0 }

  // The recipient really gains what was in transit, along with what has just left the sender.
  claim if has_open_account(old recipient, old sender) {
    every part: Part {
      recipient.held.steps(part) - old recipient.held.steps(part)
        == in_transit(old sender, old recipient, part)
          + old sender.held.steps(part)
          - sender.held.steps(part)
    }
  }

  _ = recipient.receive(sender.share_with(recipient.name))
}

// Whether the peer has neither cancelled their account, nor has a restart of the other to hear of.
spec fn has_open_account(peer: Peer, other: Peer) -> Bool {
  not peer.has_cancelled(other.name) and peer.knows_no_other_run_of(other)
}

// The same goes for the last message that share_among has for a neighbor, even if all the others
// from that call are lost too.
pub fn one_of_several_makes_up_for_all(
  edit sender: Peer,
  edit recipient: Peer,
  neighbors: [Text],
  at: Size,
) {
  proved require not sender.has_cancelled(recipient.name), sender.is_in_step_with(recipient)
  proved require at < neighbors.size and neighbors[at] == recipient.name
  proved require not neighbors[at + 1..].has(recipient.name)

  claim succeeds
  claim every part: Part { in_transit(sender, recipient, part) == 0 }
  claim if has_open_account(old recipient, old sender) {
    every part: Part {
      recipient.held.steps(part) - old recipient.held.steps(part)
        == in_transit(old sender, old recipient, part)
          + neighbors.count_of(recipient.name) * (old sender).portion(
            recipient.name,
            neighbors.size + 1,
            part,
          )
    }
  }

  messages = sender.share_among(neighbors)
  _ = recipient.receive(messages.get(at) else panic("each neighbor has a message"))
}

// What's in transit on a link is just what its newest message carries, whichever call made that,
// however late it arrives, and whatever the fleet has done since.
pub fn newest_message_delivers_all(edit network: Network, at: Size, from: Size, to: Size) {
  proved require from < network.peers.size and to < network.peers.size
  proved require is_newest_on_link(network.sent, at)
  proved require is_awaited(network.sent[at], network.peers[from], network.peers[to])

  spec before = old network.peers

  claim succeeds and network.peers.size == before.size
  claim every part: Part {
    in_transit(network.peers[from], network.peers[to], part) == 0
  }

  claim every part: Part {
    network.peers[to].held.steps(part) - before[to].held.steps(part)
      == in_transit(before[from], before[to], part)
  }

  network.deliver(at, to)
}

// Whether the message is yet to arrive, on a link that has no write-off or restart to get over, and
// its sender hasn't heard of a new run of the recipient since it was sent.
spec fn is_awaited(message: Message, sender: Peer, recipient: Peer) -> Bool {
  is_from_present_run(message, sender)
    and message.to == recipient.name
    and message.to_run == sender.latest_from(recipient.name)?.run
    and not message.is_write_off
    and not recipient.has_passed(message)
    and has_open_account(sender, recipient)
    and has_open_account(recipient, sender)
}
