// A departure mustn't leave any of the fleet's value or weight with the leaver, or split the fleet.

import ../../gossip { Member }
import ../farewell { Farewell }
import ../member { is_beside, is_in_order }
import ./conservation { counts_nothing_for }
import ./member_calls {
  MemberCall, has_heard_later_run, has_met, is_closed_since, is_live_or_left, is_ordinary_after,
  make_call,
}

// Once a member has accepted a farewell, then whatever happens to it, their link holds nothing and
// the leaver is no neighbor, until it accepts a packet from a later run or forgets the leaver. It
// keeps those that it was introduced to, unless they leave or it forgets them. But a member that
// has left may list another leaver.
pub fn farewell_is_final(edit member: Member, farewell: Farewell, calls: [MemberCall]) {
  proved require member.is_news(farewell.message)

  spec leaver = farewell.message.from
  spec run = farewell.message.stamp.run

  claim succeeds
  claim was_introduced(member, farewell.neighbors, calls)
  claim has_heard_later_run(member, leaver, run)
    or calls.has(:forget(leaver))
    or ((member.has_left or not member.lists(leaver))
      and counts_nothing_for(member.as_peer(), leaver))

  // Even if it forgets the leaver and adds it again, their link holds nothing until a later
  // ordinary packet comes from there, which takes a restart.
  claim calls.any(call => is_ordinary_after(call, farewell.message))
    or counts_nothing_for(member.as_peer(), leaver)

  _ = member.hear(farewell.encode())
  for call in calls {
    invariant was_introduced(member, farewell.neighbors, calls)
    invariant member.left_in(leaver) == run
      or has_heard_later_run(member, leaver, run)
      or calls.has(:forget(leaver))
    invariant calls.any(call => is_ordinary_after(call, farewell.message))
      or is_closed_since(member, farewell.message)

    make_call(edit member, call)
  }
}

// A neighbor that's live when a member has left is live for good, and so is named in every later
// farewell, unless it leaves too.
pub fn leaver_keeps_naming(edit leaver: Member, neighbor: Str, calls: [MemberCall]) {
  proved require leaver.has_left and leaver.is_live(neighbor)

  claim leaver.has_left and is_live_or_left(leaver, neighbor)

  for call in calls { make_call(edit leaver, call) }
}

// When two leavers have each accepted a farewell from the other, just one lists the other. It has
// that one as live, so it goes on sending there and naming it, and their link isn't lost.
pub fn one_leaver_keeps_the_other(
  edit a: Member,
  edit b: Member,
  from_a: Farewell,
  from_b: Farewell,
) {
  proved require is_farewell_of(from_a, a) and b.is_news(from_a.message)
  proved require is_farewell_of(from_b, b) and a.is_news(from_b.message)

  claim succeeds
  claim a.lists(b.as_peer().name) != b.lists(a.as_peer().name)
  claim a.is_live(b.as_peer().name) or b.is_live(a.as_peer().name)

  _ = a.hear(from_b.encode())
  _ = b.hear(from_a.encode())
}

spec fn is_farewell_of(farewell: Farewell, leaver: Member) -> Bool {
  leaver.has_left
    and farewell.message.from == leaver.as_peer().name
    and farewell.turn.value() == leaver.turn_to_leave()
}

// These members each accepted a farewell that named it, and `named` has the names in each of those.
// They may differ, since a leaver gains neighbors, but by leaver_keeps_naming the member at
// `first`, which got the earliest, is in all of them. Then however the members are put on two
// sides, with none that lists one on the other side, they're all on the same side. So they're
// joined.
pub proof fn farewells_join_neighbors(
  members: [Member],
  named: [List<Text>],
  first: Size,
  sides: [Bool],
) {
  require heard_one_leaver(members, named, first), is_split(members, sides)

  claim every at in 0..members.size { sides[at] == sides[first] }

  prove every at in 0..members.size { sides[at] == sides[first] } by {
    leads_to_first(members, named, first, sides, at)
  }
}

// Each lists a member whose name is nearer to that of the first, or is that one.
proof fn leads_to_first(
  members: [Member],
  named: [List<Text>],
  first: Size,
  sides: [Bool],
  at: Size,
) {
  require heard_one_leaver(members, named, first), is_split(members, sides), at < members.size
  decreases (at - first).abs()

  claim sides[at] == sides[first]

  if at == first { return }
  names = named[at]
  place = names.find(members[at].as_peer().name) else return
  first_place = names.find(members[first].as_peer().name) else return
  prove (first_place < place) == (first < at) and first_place != place
  nearer = names[if first < at { place - 1 } else { place + 1 }]
  prove is_beside(names, members[at].as_peer().name, nearer)
  next = members.find_where(member => member.as_peer().name == nearer) else return
  prove if first < at { first <= next < at } else { at < next <= first }
  prove members[at].lists(nearer)
  leads_to_first(members, named, first, sides, next)
}

// Whether the members are in order of name, none takes another to have left, and each was
// introduced by a list in order that has itself, the first, and only these members.
spec fn heard_one_leaver(members: [Member], named: [List<Text>], first: Int) -> Bool {
  named.size == members.size
    and 0 <= first < members.size
    and (every i in 0..members.size {
      every j in 0..i { members[j].as_peer().name < members[i].as_peer().name }
    })
    and every at, member in members {
      is_in_order(named[at])
        and named[at].has(member.as_peer().name)
        and named[at].has(members[first].as_peer().name)
        and was_introduced(member, named[at], [])
        and every name in named[at] {
          not member.knows_left(name) and any other in members { other.as_peer().name == name }
        }
    }
}

spec fn is_split(members: [Member], sides: [Bool]) -> Bool {
  sides.size == members.size and every i, member in members {
    every j, other in members {
      if member.lists(other.as_peer().name) { sides[i] == sides[j] }
    }
  }
}

// Whether it has met the names beside its own, apart from any that these calls made it forget.
spec fn was_introduced(member: Member, names: [Text], calls: [MemberCall]) -> Bool {
  every other: Text {
    if is_beside(names, member.as_peer().name, other) {
      has_met(member, other) or calls.has(:forget(other))
    }
  }
}
