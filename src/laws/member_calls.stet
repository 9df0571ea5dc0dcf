// The calls that can be made on a member, for the laws that hold whatever has happened to it.

import ../../gossip { Member, Message, is_at_or_before }
import ../farewell { Farewell }

// Anything that a program can do to a member. The bytes that it hears may even be forged.
pub type MemberCall = read(Int) | add(Text) | forget(Text) | tick | hear(List<u8>) | leave

// Its claims are what any one call keeps true.
pub fn make_call(edit member: Member, call: MemberCall) {
  claim member.name() == (old member).name()
  claim member.has_left == (old member.has_left or call == :leave)

  claim every message: Message {
    if (old member).as_peer().has_passed(message) { member.as_peer().has_passed(message) }
  }

  // It forgets a departure only for a later run, or when it's told to.
  claim every name: Text {
    if (old member).left_in(name) is some(run) {
      member.left_in(name) == run or has_heard_later_run(member, name, run) or call == :forget(name)
    }
  }

  claim every name: Text {
    every run: Int {
      if has_heard_later_run(old member, name, run) { has_heard_later_run(member, name, run) }
    }
  }

  // It drops a neighbor only for a farewell or when it's told to, and once it has left, none goes
  // silent.
  claim every name: Text {
    if has_met(old member, name) { has_met(member, name) or call == :forget(name) }
  }

  claim if old member.has_left {
    every name: Text {
      if is_live_or_left(old member, name) { is_live_or_left(member, name) }
    }
  }

  // Only these calls gain it a neighbor, or open an account that's cancelled.
  claim every name: Text {
    if member.lists(name) {
      (old member).lists(name)
        or may_introduce(call, name, old member)
        or (member.has_left and is_new_farewell(call, name, old member))
    }
  }

  claim every message: Message {
    if is_closed_since(old member, message) {
      is_closed_since(member, message) or is_ordinary_after(call, message)
    }
  }

  match call {
    :read(reading) => member.set_reading(reading)
    :add(name) => member.add_neighbor(name)
    :forget(name) => member.forget(name)
    :tick => _ = member.tick()
    :hear(contents) => _ = member.hear(contents) catch _ { :outdated }
    :leave => member.leave()
  }
}

// Whether the call adds the name, or is a farewell that names it, or is an ordinary packet from it
// that's later than all that the member has accepted.
pub spec fn may_introduce(call: MemberCall, name: Str, member: Member) -> Bool {
  match call {
    :add(added) => added == name
    :hear(contents) => if Farewell.decode(contents) is some(farewell) {
      farewell.neighbors.has(name)
    } else {
      Message.decode(contents) is some(message)
        and message.from == name
        and not member.as_peer().has_passed(message)
    }
    :read(_) | :forget(_) | :tick | :leave => false
  }
}

pub spec fn is_new_farewell(call: MemberCall, name: Str, member: Member) -> Bool {
  call is :hear(contents)
    and Farewell.decode(contents) is some(farewell)
    and farewell.message.from == name
    and not member.as_peer().has_passed(farewell.message)
}

// Whether the call is an ordinary packet from the sender of this message, and later than it.
pub spec fn is_ordinary_after(call: MemberCall, earlier: Message) -> Bool {
  call is :hear(contents)
    and Farewell.decode(contents) is none
    and Message.decode(contents) is some(message)
    and message.from == earlier.from
    and not is_at_or_before(message.stamp, earlier.stamp)
}

// Whether the member has accepted this message or a later one, and their account is cancelled.
pub spec fn is_closed_since(member: Member, message: Message) -> Bool {
  member.as_peer().has_passed(message) and member.as_peer().has_cancelled(message.from)
}

pub spec fn has_met(member: Member, name: Str) -> Bool {
  name == member.as_peer().name or member.lists(name) or member.knows_left(name)
}

pub spec fn is_live_or_left(member: Member, name: Str) -> Bool {
  member.is_live(name) or member.knows_left(name)
}

pub spec fn has_heard_later_run(member: Member, name: Str, run: Int) -> Bool {
  member.as_peer().latest_from(name) is some(latest) and latest.run > run
}
