// One message makes up for all that were lost before it.

import ../../gossip { Message, Part, Peer }
import ./conservation { in_transit }
import ./network { Network, is_from_present_run, is_newest_on_link }

// However many of a sender's messages were lost, a new one leaves nothing in transit. That's unless
// the sender has cancelled their account, or knows only of another run of the recipient.
pub fn one_message_makes_up_for_all(edit sender: Peer, edit recipient: Peer) {
  proved require not sender.has_cancelled(recipient.name), sender.is_in_step_with(recipient)

  claim succeeds
  claim every part: Part { in_transit(sender, recipient, part) == 0 }

  // The recipient really gains what was in transit, along with what has just left the sender.
  claim if has_open_account(old recipient, old sender) {
    every part: Part {
      recipient.held.steps(part) - old recipient.held.steps(part)
        == in_transit(old sender, old recipient, part)
          + old sender.held.steps(part)
          - sender.held.steps(part)
    }
  }

  _ = recipient.receive(sender.share_with(recipient.name))
}

// Whether the peer has neither cancelled their account, nor has a restart of the other to hear of.
spec fn has_open_account(peer: Peer, other: Peer) -> Bool {
  not peer.has_cancelled(other.name) and peer.knows_no_other_run_of(other)
}

// The same goes for the last message that share_among has for a neighbor, even if all the others
// from that call are lost too.
pub fn one_of_several_makes_up_for_all(
  edit sender: Peer,
  edit recipient: Peer,
  neighbors: [Text],
  at: Size,
) {
  proved require not sender.has_cancelled(recipient.name), sender.is_in_step_with(recipient)
  proved require at < neighbors.size and neighbors[at] == recipient.name
  proved require not neighbors[at + 1..].has(recipient.name)

  claim succeeds
  claim every part: Part { in_transit(sender, recipient, part) == 0 }
  claim if has_open_account(old recipient, old sender) {
    every part: Part {
      recipient.held.steps(part) - old recipient.held.steps(part)
        == in_transit(old sender, old recipient, part)
          + neighbors.count_of(recipient.name) * (old sender).portion(
            recipient.name,
            neighbors.size + 1,
            part,
          )
    }
  }

  messages = sender.share_among(neighbors)
  message = messages.get(at) else panic("each neighbor has a message")

  // Without this step, the proof needs a long search.
  prove every part: Part {
    message.total.steps(part) == sender.sent_to(recipient.name, part)
  }

  _ = recipient.receive(message)
}

// What's in transit on a link is just what its newest message carries, whichever call made that,
// however late it arrives, and whatever the fleet has done since.
pub fn newest_message_delivers_all(edit network: Network, at: Size, from: Size, to: Size) {
  proved require from < network.peers.size and to < network.peers.size
  proved require is_newest_on_link(network.sent, at)
  proved require is_awaited(network.sent[at], network.peers[from], network.peers[to])

  spec before = old network.peers

  claim succeeds and network.peers.size == before.size
  claim every part: Part {
    in_transit(network.peers[from], network.peers[to], part) == 0
  }

  claim every part: Part {
    network.peers[to].held.steps(part) - before[to].held.steps(part)
      == in_transit(before[from], before[to], part)
  }

  network.deliver(at, to)
}

// Whether the message is yet to arrive, on a link that has no write-off or restart to get over, and
// its sender hasn't heard of a new run of the recipient since it was sent.
spec fn is_awaited(message: Message, sender: Peer, recipient: Peer) -> Bool {
  is_from_present_run(message, sender)
    and message.to == recipient.name
    and message.to_run == sender.latest_from(recipient.name)?.run
    and not message.is_write_off
    and not recipient.has_passed(message)
    and has_open_account(sender, recipient)
    and has_open_account(recipient, sender)
}
