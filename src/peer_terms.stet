// The terms that claims about peers are written in. They're never compiled, and they count steps.

part of peer

pub spec fn Peer.contributed(self, part: Part) -> Int {
  match part {
    :value => @reading * (1 << 64)
    :weight => 1 << 64
  }
}

pub spec fn Peer.gained(self, part: Part) -> Int {
  @links.values().sum(link => link.steps_gained(part))
}

// The running totals for one neighbor. Both are 0 while the account is cancelled.
pub spec fn Peer.sent_to(self, neighbor: Str, part: Part) -> Int {
  if @links.get(neighbor) is some(link) { link.steps_sent(part) } else { 0 }
}

pub spec fn Peer.received_from(self, neighbor: Str, part: Part) -> Int {
  if @links.get(neighbor) is some(link) { link.steps_received(part) } else { 0 }
}

pub spec fn Peer.has_written_off(self, neighbor: Str) -> Bool {
  @links.get(neighbor) is some(link) and link.is_written_off
}

// Whether the newest message from the neighbor said that it had this peer written off.
pub spec fn Peer.is_written_off_by(self, neighbor: Str) -> Bool {
  @links.get(neighbor) is some(link) and link.is_written_off_by_neighbor
}

pub spec fn Peer.has_cancelled(self, neighbor: Str) -> Bool {
  @has_written_off(neighbor) or @is_written_off_by(neighbor)
}

// Whether anything may count as sent to the neighbor or received from it.
pub spec fn Peer.is_dealing_with(self, neighbor: Str) -> Bool {
  @links.has(neighbor) and not @has_cancelled(neighbor)
}

// Whether this peer's whole record of the neighbor is as it was before.
pub spec fn Peer.has_same_account(self, before: Peer, neighbor: Str) -> Bool {
  @links.get(neighbor) == before.links.get(neighbor)
}

// Whether the message is new and tells of a write-off, which the last one from its sender didn't.
pub spec fn Peer.learns_of_write_off(self, message: Message) -> Bool {
  message.is_write_off and not @has_passed(message) and not @is_written_off_by(message.from)
}

// The figure that shares have to agree with, and how many in a row have.
pub spec fn Peer.level(self) -> F64? { @streak.level }

pub spec fn Peer.known_range(self) -> Range { @range }

// Whether its range has grown just enough to take these in.
pub spec fn Peer.has_widened_range(self, before: Peer, lowest: Int, highest: Int) -> Bool {
  @range.lowest == min(before.range.lowest, lowest)
    and @range.highest == max(before.range.highest, highest)
}

pub spec fn Peer.tolerance(self) -> F64 { @options.tolerance }

pub spec fn Peer.agreements(self) -> Int { @streak.length }

// Whether an amount has an average, and that's within the tolerance of this peer's level.
pub spec fn Peer.agrees(self, mass: Mass) -> Bool { is_within(mass, @level(), @options.tolerance) }

pub spec fn is_within(mass: Mass, level: F64?, tolerance: F64) -> Bool {
  average_of(mass) is some(average)
    and level is some(figure)
    and (average - figure).abs() <= tolerance
}

pub spec fn average_of(mass: Mass) -> F64? {
  if mass.steps(:weight) > 0 { mass.value.divide_to_float(mass.weight) } else { none }
}

// The share by which a message tells this peer what another one estimates, if it does.
pub spec fn Peer.opinion_in(self, message: Message) -> Mass? {
  if message.from == @name or message.is_write_off or @has_passed(message) { return none }
  share = (@links.get(message.from) else Link.new()).share_in(message, @run)
  is_empty = share.steps(:value) == 0 and share.steps(:weight) == 0
  if is_empty or is_lost_in_rounding(share, @level()) { none } else { share }
}

// Whether a share has under 2^-16 of a unit of weight, and moving its value and its weight by 2^16
// steps each could put it on the level.
pub spec fn is_lost_in_rounding(share: Mass, level: F64?) -> Bool {
  share.weight.to_int() is some(weight)
    and -(1 << 48) < weight < 1 << 48
    and share.value.to_float() is some(value)
    and level is some(figure)
    and (value - figure * F64(weight)).abs() <= 65_536.0 * (1.0 + figure.abs())
}

// Whether this peer has accepted that message, or a later one from the same sender.
pub spec fn Peer.has_passed(self, message: Message) -> Bool {
  @links.get(message.from) is some(link)
    and link.latest is some(latest)
    and is_at_or_before(message.stamp, latest)
}

pub spec fn is_at_or_before(a: Stamp, b: Stamp) -> Bool {
  a.run < b.run or (a.run == b.run and a.sequence <= b.sequence)
}

// Whether the message is this peer's newest, and has all that it has sent to the recipient.
pub spec fn Peer.is_current(self, message: Message) -> Bool {
  @is_addressed(message, @messages_sent) and @has_whole_total(message)
}

// Whether the message has this peer's name and run and this sequence, is for the last run of its
// recipient that this peer has heard from, says whether this peer has that written off, and has
// this peer's range.
pub spec fn Peer.is_addressed(self, message: Message, sequence: Int) -> Bool {
  message.from == @name
    and message.stamp.run == @run
    and message.stamp.sequence == sequence
    and message.to_run == @latest_from(message.to)?.run
    and message.is_write_off == @has_written_off(message.to)
    and message.range == @range
}

pub spec fn Peer.has_whole_total(self, message: Message) -> Bool {
  @links.get(message.to) is some(link) and message.total == link.sent
}

// Whether this peer's account with the other is open, and has all that the other has ever sent it,
// even if the other's end is still cancelled.
pub spec fn Peer.is_up_to_date_with(self, other: Peer) -> Bool {
  not @has_cancelled(other.name) and every part: Part {
    @received_from(other.name, part)
      == if other.links.get(@name) is some(link) { link.sent.steps(part) } else { 0 }
  }
}

// The stamp of the newest message that this peer has accepted from a neighbor.
pub spec fn Peer.latest_from(self, neighbor: Str) -> Stamp? {
  if @links.get(neighbor) is some(link) { link.latest } else { none }
}

// Whether this peer has the record of what came from each neighbor that it had before, and the same
// write-offs.
pub spec fn Peer.has_only_sent_since(self, before: Peer) -> Bool {
  @messages_sent >= before.messages_sent and every neighbor: Text {
    @latest_from(neighbor) == before.latest_from(neighbor)
      and @has_written_off(neighbor) == before.has_written_off(neighbor)
      and @is_written_off_by(neighbor) == before.is_written_off_by(neighbor)
      and every part: Part {
        @received_from(neighbor, part) == before.received_from(neighbor, part)
      }
  }
}

// Whether each neighbor has a new message, in order, the last that it gets has all that it has been
// sent, and this peer has done nothing else since but send to them.
spec fn Peer.has_messaged_each(self, before: Peer, neighbors: [Text], messages: [Message]) -> Bool {
  @reading == before.reading
    and @has_only_sent_since(before)
    and messages.size == neighbors.size
    and @messages_sent == before.messages_sent + neighbors.size
    and (every at, message in messages {
      message.to == neighbors[at] and @is_addressed(message, before.messages_sent + at + 1)
    })
    and (every at, message in messages {
      neighbors[at + 1..].has(message.to) or @has_whole_total(message)
    })
    and every other: Text { neighbors.has(other) or @has_same_account(before, other) }
}

// Whether this peer has sent the share to each of these recipients whose account isn't cancelled,
// and has sent and lost nothing else.
spec fn Peer.has_handed_each(self, before: Peer, recipients: [Text], share: Mass) -> Bool {
  every part: Part {
    before.held.steps(part) - @held.steps(part)
        == recipients.sum(to => before.would_hand(to, share, part))
      and every to: Text {
        @sent_to(to, part) - before.sent_to(to, part)
          == recipients.count_of(to) * before.would_hand(to, share, part)
      }
  }
}

spec fn Peer.would_hand(self, neighbor: Str, share: Mass, part: Part) -> Int {
  if @has_cancelled(neighbor) { 0 } else { share.steps(part) }
}

// Whether this peer has sent each of these recipients a portion of what it held before, and has
// sent and lost nothing else.
pub spec fn Peer.has_handed_out(self, before: Peer, recipients: [Text], ways: Int) -> Bool {
  every part: Part {
    before.held.steps(part) - @held.steps(part)
        == recipients.sum(to => before.portion(to, ways, part))
      and every to: Text {
        @sent_to(to, part) - before.sent_to(to, part)
          == recipients.count_of(to) * before.portion(to, ways, part)
      }
  }
}

pub spec fn Peer.has_handed_nothing_since(self, before: Peer) -> Bool {
  every part: Part {
    @held.steps(part) == before.held.steps(part)
      and every to: Text { @sent_to(to, part) == before.sent_to(to, part) }
  }
}

// What a neighbor gets when this peer splits what it holds so many ways, rounded toward zero.
pub spec fn Peer.portion(self, neighbor: Str, ways: Int, part: Part) -> Int {
  if ways < 1 or @has_cancelled(neighbor) { 0 } else { @held.steps(part) / ways }
}

// Whether this peer knows of no run of the other but its present one, and the other has seen
// nothing in this peer's name that's later than what it has sent.
pub spec fn Peer.is_in_step_with(self, other: Peer) -> Bool {
  @knows_no_other_run_of(other) and other.is_not_ahead_of(self)
}

pub spec fn Peer.knows_no_other_run_of(self, other: Peer) -> Bool {
  if @latest_from(other.name) is some(latest) { latest.run == other.run }
}

pub spec fn Peer.is_not_ahead_of(self, other: Peer) -> Bool {
  if @latest_from(other.name) is some(latest) { is_at_or_before(latest, other.stamp()) }
}

// The stamp of this peer's newest message.
pub spec fn Peer.stamp(self) -> Stamp { Stamp { run: @run, sequence: @messages_sent } }

// Whether every neighbor whose account isn't cancelled is one of these peers.
pub spec fn Peer.deals_only_with(self, fleet: [Peer]) -> Bool {
  every neighbor, link in @links {
    link.is_cancelled() or any peer in fleet { peer.name == neighbor }
  }
}

pub spec fn have_distinct_names(fleet: [Peer]) -> Bool {
  every i in 0..fleet.size {
    every j in 0..i { fleet[i].name != fleet[j].name }
  }
}

// What a peer has gained in all is what it has gained from each member of its fleet.
pub proof fn Peer.gains_add_up(self, fleet: [Peer], part: Part) {
  require have_distinct_names(fleet), @deals_only_with(fleet)

  claim @gained(part)
    == fleet.sum(other => @received_from(other.name, part) - @sent_to(other.name, part))

  sum_by_rows_or_columns(
    @links.entry_list(),
    fleet,
    (entry, other) => if other.name == entry.key { entry.value.steps_gained(part) } else { 0 },
    entry => entry.value.steps_gained(part),
    other => @received_from(other.name, part) - @sent_to(other.name, part),
  )
}
