// A name that's forgotten mustn't get packets, or come back by itself.

import ../gossip { Member, Message, Packet }
import ./conservation { counts_nothing_for }
import ./member_calls { Event, happen, is_new_farewell, may_introduce }

// Once a member has forgotten a name, then whatever happens to it, it doesn't list the name or send
// there, until the caller adds it, a farewell names it, or a new packet comes from it. A
// farewell from it only counts as one if the member leaves too.
pub fn forgotten_name_gets_nothing(
  edit member: Member,
  name: Str,
  events: [Event],
) -> List<Packet> {
  proved require not member.has_left
  proved require every event in events {
    not may_introduce(event, name, member)
      and not (events.has(:leave) and is_new_farewell(event, name, member))
  }

  claim not member.lists(name) and counts_nothing_for(member.as_peer(), name)
  claim every packet in result { packet.to != name }

  member.forget(name)
  for event in events {
    invariant not member.lists(name) and if member.has_left { events.has(:leave) }
    invariant every message: Message {
      if (old member).as_peer().has_passed(message) { member.as_peer().has_passed(message) }
    }

    happen(edit member, event)
  }

  member.tick()
}
