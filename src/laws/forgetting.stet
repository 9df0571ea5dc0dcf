// A name that's forgotten mustn't get packets, or come back by itself.

import ../../gossip { Member, Message, Packet }
import ./conservation { counts_nothing_for }
import ./member_calls { MemberCall, is_new_farewell, make_call, may_introduce }

// Once a member has forgotten a name, then whatever happens to it, it doesn't list the name or send
// there, until the caller adds it, a farewell names it, or a new packet comes from it. A
// farewell from it only counts as one if the member leaves too.
pub fn forgotten_name_gets_nothing(
  edit member: Member,
  name: Str,
  calls: [MemberCall],
) -> List<Packet> {
  proved require not member.has_left
  proved require every call in calls {
    not may_introduce(call, name, member)
      and not (calls.has(:leave) and is_new_farewell(call, name, member))
  }

  claim not member.lists(name) and counts_nothing_for(member.as_peer(), name)
  claim every packet in result { packet.to != name }

  member.forget(name)
  for call in calls {
    invariant not member.lists(name) and if member.has_left { calls.has(:leave) }
    invariant every message: Message {
      if (old member).as_peer().has_passed(message) { member.as_peer().has_passed(message) }
    }

    make_call(edit member, call)
  }

  member.tick()
}
