// A repeated or outdated message changes nothing.

import ../gossip { Message, Peer, is_at_or_before }
import ./peer_calls { Event }

// Once a message has been received, neither it nor an earlier one from its sender has any effect,
// whatever has happened in between.
pub fn stale_changes_nothing(
  take start: Peer,
  first: Message,
  between: [Event],
  stale: Message,
) -> ProofOnly<Bool> {
  proved require stale.from == first.from, is_at_or_before(stale.stamp, first.stamp)

  claim result

  var peer = start
  _ = peer.receive(first) catch _ { return proof_only(true) }
  for event in between {
    invariant peer.has_passed(stale)

    match event {
      :read(reading) => peer.set_reading(reading)
      :share(neighbor) => _ = peer.share_with(neighbor)
      :broadcast(neighbors) => _ = peer.share_among(neighbors)
      :greet(neighbors) => _ = peer.greet(neighbors)
      :receive(message) => _ = peer.receive(message) catch _ { continue }
      :write_off(neighbor) => peer.write_off(neighbor)
      :unsettle => peer.unsettle()
    }
  }

  spec before = peer
  _ = peer.receive(stale) catch _ { :outdated }
  proof_only(identical(peer, before))
}
