// The terms that claims about members are written in. They're never compiled.

part of member

pub spec fn Member.as_peer(self) -> Peer { @peer }

// Its own turn, or until it leaves, the one that its own will have to be later than.
pub spec fn Member.turn_to_leave(self) -> Int { (@own_turn else @latest_turn_heard).value() }

pub spec fn Member.lists(self, name: Str) -> Bool { @silences.has(name) }

pub spec fn Member.is_live(self, name: Str) -> Bool {
  @silences.get(name) is some(silence) and silence <= @patience
}

pub spec fn Member.knows_left(self, name: Str) -> Bool { @leavers.has(name) }

// The run in which it knows that a name has left.
pub spec fn Member.left_in(self, name: Str) -> Int? { @leavers.get(name) }

pub spec fn is_in_order(names: [Text]) -> Bool {
  every i in 0..names.size {
    every j in 0..i { names[j] < names[i] }
  }
}

// Whether these are all its live neighbors, in order of name.
pub spec fn Member.has_live_neighbors(self, names: [Text]) -> Bool {
  is_in_order(names) and every name: Text { names.has(name) == @is_live(name) }
}

// Whether it has the same neighbors, each silent for one more tick, unless it has left.
spec fn Member.has_counted_since(self, before: Member) -> Bool {
  every name: Text {
    if before.silences.get(name) is some(silence) {
      @silences.get(name) is some(now) and now == silence + if @has_left { 0 } else { 1 }
    } else {
      not @lists(name)
    }
  }
}

// Whether the message is from this member's run to that neighbor, with all that it has sent there.
spec fn Member.is_own(self, message: Message, to: Str) -> Bool {
  message.to == to
    and @peer.is_addressed(message, message.stamp.sequence)
    and @peer.has_whole_total(message)
}

// Whether it's this member's farewell to that neighbor, with its turn and its live neighbors.
spec fn Member.is_own_farewell(self, decoded: Farewell?, to: Str) -> Bool {
  decoded is some(farewell)
    and @is_own(farewell.message, to)
    and @own_turn == farewell.turn
    and @has_live_neighbors(farewell.neighbors)
}

// Whether the message is for this member, from another, and later than all that came from there.
pub spec fn Member.is_news(self, message: Message) -> Bool {
  message.to == @peer.name
    and message.from != @peer.name
    and (if message.to_run is some(run) { run <= @peer.run })
    and not @peer.has_passed(message)
}

// Whether the sender is now a neighbor with no silence, the total counts as it would for a peer,
// and nobody else's standing has changed.
spec fn Member.has_taken_message(self, before: Member, message: Message) -> Bool {
  @peer.latest_from(message.from) == message.stamp
    and @silences.get(message.from) == 0
    and (every part: Part {
      counts = not @has_left and not message.is_write_off and message.is_for_run(@peer.run)
      @peer.received_from(message.from, part) == if counts { message.total.steps(part) } else { 0 }
    })
    and every other: Text {
      other == message.from
        or (@silences.get(other) == before.silences.get(other)
          and @left_in(other) == before.left_in(other))
    }
}

// Whether this member has left, and its turn comes before that of the farewell's sender.
spec fn Member.leaves_before(self, farewell: Farewell) -> Bool {
  @own_turn is some(turn)
    and (turn.value() < farewell.turn.value()
      or (turn.value() == farewell.turn.value() and @peer.name < farewell.message.from))
}

// Whether the leaver is dropped, unless the member leaves before it, the member is unsettled if the
// departure is new, and it has gained the neighbors that the farewell introduces and no others.
spec fn Member.has_taken_farewell(self, before: Member, farewell: Farewell) -> Bool {
  message = farewell.message
  @peer.latest_from(message.from) == message.stamp
    and @left_in(message.from) == message.stamp.run
    and @silences.get(message.from) == (if @leaves_before(farewell) { some(0) } else { none })
    and (@has_left or @latest_turn_heard.value() >= farewell.turn.value())
    and (if before.left_in(message.from) != message.stamp.run { @peer.agreements() == 0 })
    and every other: Text {
      is_new = before.is_introduced_by(farewell, other)
      other == message.from
        or (@silences.get(other) == (if is_new { some(0) } else { before.silences.get(other) })
          and @left_in(other) == before.left_in(other))
    }
}

// Whether the farewell gives this member that name as a new neighbor.
spec fn Member.is_introduced_by(self, farewell: Farewell, other: Str) -> Bool {
  is_beside(farewell.neighbors, @peer.name, other)
    and other != @peer.name
    and not @lists(other)
    and not @knows_left(other)
}

// Whether `other` is just before or just after `name` in the list, with the last next to the first.
pub spec fn is_beside(names: [Text], name: Str, other: Str) -> Bool {
  names.find(name) is some(at)
    and (other == names[(at + names.size - 1) % names.size]
      or other == names[(at + 1) % names.size])
}
