// A repeated or outdated message or packet changes nothing.

import ../../gossip { Member, Message, Peer, is_at_or_before }
import ../farewell { Farewell }
import ./member_calls { MemberCall, make_call }
import ./peer_calls { PeerCall }

// Once a message has been received, neither it nor an earlier one from its sender has any effect,
// whatever has happened in between.
pub fn stale_message_changes_nothing(
  take start: Peer,
  first: Message,
  between: [PeerCall],
  stale: Message,
) -> ProofOnly<Bool> {
  proved require stale.from == first.from, is_at_or_before(stale.stamp, first.stamp)

  claim result

  var peer = start
  _ = peer.receive(first) catch _ { return proof_only(true) }
  for call in between {
    invariant peer.has_passed(stale)

    match call {
      :read(reading) => peer.set_reading(reading)
      :share_with(neighbor) => _ = peer.share_with(neighbor)
      :share_among(neighbors) => _ = peer.share_among(neighbors)
      :greet(neighbors) => _ = peer.greet(neighbors)
      :receive(message) => _ = peer.receive(message) catch _ { continue }
      :write_off(neighbor) => peer.write_off(neighbor)
      :unsettle => peer.unsettle()
    }
  }

  spec before = peer
  _ = peer.receive(stale) catch _ { :outdated }
  proof_only(identical(peer, before))
}

// Once a member has accepted a packet, neither it nor an earlier one from its sender has any
// effect, whatever has happened in between.
pub fn stale_packet_changes_nothing(
  edit member: Member,
  between: [MemberCall],
  stale: [u8],
) -> ProofOnly<Bool> {
  claim result

  message = message_in(stale) else return proof_only(true)
  spec was_passed = member.as_peer().has_passed(message)
  for call in between {
    invariant if was_passed { member.as_peer().has_passed(message) }

    make_call(edit member, call)
  }

  spec before = member
  _ = member.hear(stale) catch _ { :outdated }
  proof_only(if was_passed { identical(member, before) })
}

fn message_in(contents: [u8]) -> Message? {
  if Farewell.decode(contents) is some(farewell) {
    farewell.message
  } else {
    Message.decode(contents)
  }
}
