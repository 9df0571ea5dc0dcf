// Lets peers with changing readings agree on their average, with no central server, over a network
// that may lose, repeat and reorder messages.
//
// Each peer contributes its reading as value, and one unit of weight. Peers keep handing shares of
// both to their neighbors, until value divided by weight is the same everywhere. That's the
// average.
//
// The package does no input or output: it says what to send, and folds in what arrives.

pub module

// Messages come from the network, so a release has to prove each index and sum.
must only panic explicitly

import ./src/link { Link }
import ./src/mass
import ./src/member
import ./src/message
import ./src/range
import ./src/streak { Streak }

pub type Mass = mass.Mass
pub type Part = mass.Part
pub type Message = message.Message
pub type Range = range.Range
pub type Stamp = message.Stamp

// A Member is a Peer that looks after its own neighbors, and is what most programs should use.
pub type Member = member.Member
pub type Neighbor = member.Neighbor
pub type Packet = member.Packet
pub type Patience = member.Patience
pub type Refusal = member.Refusal
pub type Status = member.Status

// When a peer trusts its estimate. These don't affect what it sends, so peers may differ in them.
pub data Options {
  // How far apart two figures may be and still agree, in the unit of the readings.
  tolerance: Tolerance = 0.01,
  // How many shares in a row have to agree before the estimate is settled.
  settle_after: ShareCount = 10,
  // The least weight that gives an estimate, as a percentage of what a peer starts with.
  min_weight_percent: Percent = 1,
}

pub type Tolerance = F64 where it >= 0.0
pub type ShareCount = Int where it >= 1
pub type Percent = Int where 1 <= it <= 100

// What a peer can say about the fleet's average. It's unreliable while the peer holds too little
// weight, and settled while the peer and the shares that reach it agree, on a figure that's within
// the range of the readings.
pub type Estimate = unreliable | unsettled(F64) | settled(F64)

// One server's part in the average. Its caller chooses who to share with, and who to write off.
pub type Peer {
  pub readonly name: Text,
  pub readonly run: Int,
  pub readonly reading: Int,
  pub readonly held: Mass,
  links: Map<Text, Link>,
  messages_sent: Size,
  options: Options,
  range: Range,  // Of all the readings that it has had, or heard of from others.
  streak: Streak,
}
  // A peer holds exactly what it contributed, plus what it has received, less what it has sent.
  claim @held.steps(:value) == @contributed(:value) + @gained(:value)
  claim @held.steps(:weight) == @contributed(:weight) + @gained(:weight)
  // Its name, its run and its options never change.
  claim every method {
    @name == old @name and @run == old @run and identical(@options, old @options)
  }
  // Only these change its level, or its count of shares that agree.
  claim every method except [receive, write_off, unsettle] { identical(@streak, old @streak) }
  // Only these change its range.
  claim every method except [set_reading, receive] { @range == old @range }

// What became of a message. One that's repeated, or was overtaken by a later one, is outdated.
pub type Receipt = accepted | outdated

// Why a message wasn't for this peer. Accepting it would count its shares twice.
pub type Misaddressed = other_peer(Text) | later_run(Int)

Misaddressed is Shown {
  fn text(self) -> Text {
    match self {
      :other_peer(name) => "the message is for another peer, {name}"
      :later_run(run) =>
        "this peer's name was used with a higher run, {run}, so restart it above that"
    }
  }
}

// Starts a peer. No two peers in a fleet may have the same name. `run` has to be higher each time
// that a peer of this name starts, as the time is, so that its neighbors can tell that it
// restarted. A reading is a whole number, so choose a unit that's fine enough, such as thousandths.
pub fn Peer.new(name: Str, run: Int, reading: Int, options: Options = Options {}) -> Peer {
  claim result.name == name and result.run == run and result.reading == reading
  claim identical(result.options, options) and result.links.is_empty()
  claim result.agreements() == 0 and result.level() is none
  claim result.range.lowest == reading and result.range.highest == reading

  Peer {
    name,
    run,
    reading,
    held: Mass.contributed(reading),
    links: Map(),
    messages_sent: 0,
    options,
    range: Range.of(reading),
    streak: Streak.new(),
  }
}

// Replaces this peer's reading. The difference spreads with its next shares.
pub fn Peer.set_reading(edit self, reading: Int) {
  claim identical(self, Peer { ..old self, reading, held: @held, range: @range })
  claim @has_widened_range(old self, reading, reading)

  @held = @held.plus(Mass.contributed(reading)).minus(Mass.contributed(@reading))
  @reading = reading
  @range = @range.joined(Range.of(reading))
}

// Hands half of what this peer holds to a neighbor, and returns the message to send there.
pub fn Peer.share_with(edit self, neighbor: Str) -> Message {
  claim @is_current(result) and result.to == neighbor
  claim @reading == old @reading
  claim @has_only_sent_since(old self)

  // What leaves the peer goes to that neighbor, and to no other.
  claim every part: Part {
    @sent_to(neighbor, part) - (old self).sent_to(neighbor, part)
      == old @held.steps(part) - @held.steps(part)
  }

  claim every other: Text {
    other == neighbor or @links.get(other) == (old @links).get(other)
  }

  // The peer keeps half, give or take the rounding.
  claim every part: Part {
    if (old self).has_cancelled(neighbor) {
      @held.steps(part) == old @held.steps(part)
    } else {
      -1 <= 2 * @held.steps(part) - old @held.steps(part) <= 1
    }
  }

  @hand_over(neighbor, @held.divided(2))
}

// Splits what this peer holds equally among itself and these neighbors, and returns a message for
// each, in order. Calling share_with for each would leave almost nothing for the last of many.
pub fn Peer.share_among(edit self, neighbors: [Text]) -> List<Message> {
  claim @reading == old @reading
  claim @has_only_sent_since(old self)

  // Each neighbor gets a new message, and the last that it gets has all that it has been sent.
  claim result.size == neighbors.size and @messages_sent == old @messages_sent + neighbors.size
  claim every at, message in result {
    message.to == neighbors[at] and @is_addressed(message, old @messages_sent + at + 1)
  }

  claim every at, message in result {
    neighbors[at + 1..].has(message.to) or @has_whole_total(message)
  }

  // Each place in the list gets an equal part, unless its account is cancelled, and the peer keeps
  // the rest.
  claim @has_handed_out(old self, neighbors, neighbors.size + 1)
  claim every other: Text {
    neighbors.has(other) or @links.get(other) == (old @links).get(other)
  }

  share = @held.divided(neighbors.size + 1)
  var messages = List<Message>()
  for done, neighbor in neighbors {
    invariant @has_only_sent_since(old self)
    invariant messages.size == done and @messages_sent == old @messages_sent + done
    invariant every at, message in messages {
      message.to == neighbors[at] and @is_addressed(message, old @messages_sent + at + 1)
    }

    invariant every at, message in messages {
      neighbors[at + 1..done].has(message.to) or @has_whole_total(message)
    }

    invariant @has_handed_out(old self, neighbors[..done], neighbors.size + 1)

    messages.push(@hand_over(neighbor, share))
  }

  messages
}

// Returns a message for each of these neighbors, in order, and hands them nothing. Only a Member
// needs this.
internal fn Peer.greet(edit self, neighbors: [Text]) -> List<Message> {
  claim @reading == old @reading
  claim @has_only_sent_since(old self) and @has_handed_nothing_since(old self)
  claim result.size == neighbors.size and @messages_sent == old @messages_sent + neighbors.size
  claim every at, message in result {
    message.to == neighbors[at] and @is_addressed(message, old @messages_sent + at + 1)
  }

  claim every at, message in result {
    neighbors[at + 1..].has(message.to) or @has_whole_total(message)
  }

  claim every other: Text {
    neighbors.has(other) or @links.get(other) == (old @links).get(other)
  }

  var messages = List<Message>()
  for done, neighbor in neighbors {
    invariant messages.size == done and @messages_sent == old @messages_sent + done

    messages.push(@hand_over(neighbor, Mass.zero()))
  }

  messages
}

fn Peer.hand_over(edit self, neighbor: Str, share: Mass) -> Message {
  claim @is_current(result) and result.to == neighbor
  claim @messages_sent == old @messages_sent + 1 and @has_only_sent_since(old self)
  claim every part: Part {
    handed = if (old self).has_cancelled(neighbor) { 0 } else { share.steps(part) }
    @held.steps(part) == old @held.steps(part) - handed
      and @sent_to(neighbor, part) == (old self).sent_to(neighbor, part) + handed
  }

  claim every other: Text {
    other == neighbor or @links.get(other) == (old @links).get(other)
  }

  edit link = @links.get_or_insert(neighbor, Link.new())

  // While the account is cancelled the neighbor gets no share, but still gets a message, so that it
  // learns of a write-off, and so that the two can find each other again.
  if not link.is_cancelled() {
    link.sent = link.sent.plus(share)
    @held = @held.minus(share)
  }

  @messages_sent += 1
  Message {
    from: @name,
    stamp: Stamp { run: @run, sequence: @messages_sent },
    to: neighbor,
    to_run: link.latest?.run,
    total: link.sent,
    // Only its own write-off, or two ends that had told each other would never stop.
    is_write_off: link.is_written_off,
    range: @range,
  }
}

// Folds in a message, along with any earlier ones from its sender that haven't arrived.
pub fn Peer.receive(edit self, message: Message) -> Receipt fails Misaddressed {
  claim fails == (message.to != @name or (message.to_run is some(run) and run > @run))
  claim if succeeds { (result == :outdated) == (old self).has_passed(message) }

  // A message that's refused, repeated or outdated changes nothing.
  claim if fails or (old self).has_passed(message) { identical(self, old self) }

  // Any other ends this peer's write-off of its sender, and leaves their account cancelled just if
  // it tells of a write-off, whichever runs it's from and for.
  claim if succeeds and result == :accepted {
    not @has_written_off(message.from) and @is_written_off_by(message.from) == message.is_write_off
  }

  // It sets the account to its total, whatever was lost before it.
  claim if succeeds and result == :accepted and (message.to_run is none or message.to_run == @run) {
    every part: Part {
      @received_from(message.from, part)
        == if message.is_write_off { 0 } else { message.total.steps(part) }
    }
  }

  // But a total that was meant for an earlier run of this peer is worth nothing to this one.
  claim if succeeds and result == :accepted and message.to_run is some(run) and run < @run {
    every part: Part { @received_from(message.from, part) == 0 }
  }

  // What was sent to its sender is taken back just if that has restarted or written this peer off.
  claim if succeeds and result == :accepted {
    before = (old @links).get(message.from) else Link.new()
    has_restarted = before.latest is some(latest) and latest.run < message.stamp.run
    every part: Part {
      @sent_to(message.from, part)
        == if has_restarted or message.is_write_off { 0 } else { before.sent.steps(part) }
    }
  }

  claim if succeeds and result == :accepted { @links.get(message.from)?.latest == message.stamp }
  claim if succeeds and result == :accepted {
    @has_widened_range(old self, message.range.lowest, message.range.highest)
  }

  claim identical(self, Peer {
    ..old self,
    held: @held,
    links: @links,
    range: @range,
    streak: @streak,
  })

  claim every other: Text {
    other == message.from or @links.get(other) == (old @links).get(other)
  }

  // A share from another peer counts toward settling if it agrees with the level, and leaves this
  // peer's own average agreeing too. Otherwise the count starts again, at that average.
  claim if succeeds and (old self).opinion_in(message) is some(share) {
    if (old self).agrees(share) and (old self).agrees(@held) {
      @agreements() == (old self).agreements() + 1 and identical(@level(), (old self).level())
    } else {
      @agreements() == 0 and identical(@level(), average_of(@held))
    }
  }

  // News of a write-off unsettles the peer, and nothing else changes the count.
  claim if succeeds and (old self).learns_of_write_off(message) {
    @agreements() == 0 and @level() is none
  }

  claim if (old self).opinion_in(message) is none and not (old self).learns_of_write_off(message) {
    identical(@streak, old @streak)
  }

  if message.to != @name { fail :other_peer(message.to) }
  if message.to_run is some(run) and run > @run { fail :later_run(run) }
  edit link = @links.get_or_insert(message.from, Link.new())
  if not link.is_news(message.stamp) { return :outdated }

  share = link.share_in(message, @run)
  before = link.balance()
  knew_of_write_off = link.is_written_off_by_neighbor
  link.accept(message, @run)
  @held = @held.plus(link.balance().minus(before))
  @range = @range.joined(message.range)

  // A share in a cancelled account isn't taken in, and one of this peer's own doesn't say what
  // anyone else estimates.
  if message.is_write_off {
    if not knew_of_write_off { @streak = Streak.new() }
  } else if message.from != @name and @streak.can_judge(share) {
    @streak.observe(share.average(), @held.average(), @options.tolerance)
  }

  :accepted
}

// Gives up on a neighbor that has gone silent: takes back all that was sent there, gives up all
// that came from there, and hands it no more. Once all its neighbors have done so, its reading is
// out of the average. Messages to it say so, and if one arrives, it does the same for this peer.
// This is undone by the next message from it that's accepted.
pub fn Peer.write_off(edit self, neighbor: Str) {
  claim @has_written_off(neighbor)
  claim identical(self, Peer { ..old self, held: @held, links: @links, streak: @streak })
  claim every other: Text {
    other == neighbor or @links.get(other) == (old @links).get(other)
  }

  // The account is kept, in case the neighbor turns out to be alive.
  claim @links.get(neighbor)
    == Link { ..((old @links).get(neighbor) else Link.new()), is_written_off: true }

  // A new write-off unsettles the peer, and a repeated one changes nothing.
  claim if (old self).has_written_off(neighbor) {
    identical(self, old self)
  } else {
    @agreements() == 0 and @level() is none
  }

  edit link = @links.get_or_insert(neighbor, Link.new())
  if link.is_written_off { return }

  @held = @held.minus(link.balance())
  link.is_written_off = true
  @streak = Streak.new()
}

// Starts the count toward settling again, as a new write-off does. Only a Member needs this.
internal fn Peer.unsettle(edit self) {
  claim @agreements() == 0 and @level() is none
  claim identical(self, Peer { ..old self, streak: @streak })

  @streak = Streak.new()
}

// This peer's current estimate of the average reading, in the unit of the readings.
pub fn Peer.estimate(self) -> Estimate {
  spec is_light = 100 * @held.steps(:weight) < @options.min_weight_percent * (1 << 64)
  spec ratio = @held.value.divide_to_float(@held.weight)

  // Only a forged message could make the ratio too large for an F64.
  claim (result is :unreliable) == (is_light or ratio is none)
  claim if result is :unsettled(figure) | :settled(figure) { identical(some(figure), ratio) }
  claim (result is :settled(_))
    == (not is_light
      and @agreements() >= @options.settle_after
      and @agrees(@held)
      and ratio is some(figure)
      and F64(@range.lowest) - figure <= @options.tolerance
      and figure - F64(@range.highest) <= @options.tolerance)

  if not @held.weighs_at_least(@options.min_weight_percent) { return :unreliable }
  average = @held.average() else return :unreliable

  // A new reading may have moved the estimate since the last share came.
  is_steady =
    @streak.length >= @options.settle_after and @streak.is_near(average, @options.tolerance)

  // After readings change, a whole stretch of a fleet can agree on a figure that overshoots.
  is_possible = @range.admits(average, @options.tolerance)
  if is_steady and is_possible { :settled(average) } else { :unsettled(average) }
}

// The claims are written in terms of these definitions, which are never compiled. They count steps.

pub spec fn Peer.contributed(self, part: Part) -> Int {
  match part {
    :value => @reading * (1 << 64)
    :weight => 1 << 64
  }
}

pub spec fn Peer.gained(self, part: Part) -> Int {
  @links.values().sum(link => link.steps_gained(part))
}

// The running totals for one neighbor. Both are 0 while the account is cancelled.
pub spec fn Peer.sent_to(self, neighbor: Str, part: Part) -> Int {
  if @links.get(neighbor) is some(link) { link.steps_sent(part) } else { 0 }
}

pub spec fn Peer.received_from(self, neighbor: Str, part: Part) -> Int {
  if @links.get(neighbor) is some(link) { link.steps_received(part) } else { 0 }
}

pub spec fn Peer.has_written_off(self, neighbor: Str) -> Bool {
  @links.get(neighbor) is some(link) and link.is_written_off
}

// Whether the newest message from the neighbor said that it had this peer written off.
pub spec fn Peer.is_written_off_by(self, neighbor: Str) -> Bool {
  @links.get(neighbor) is some(link) and link.is_written_off_by_neighbor
}

pub spec fn Peer.has_cancelled(self, neighbor: Str) -> Bool {
  @has_written_off(neighbor) or @is_written_off_by(neighbor)
}

// Whether anything may count as sent to the neighbor or received from it.
pub spec fn Peer.is_dealing_with(self, neighbor: Str) -> Bool {
  @links.has(neighbor) and not @has_cancelled(neighbor)
}

// Whether this peer's whole record of the neighbor is as it was before.
pub spec fn Peer.has_same_account(self, before: Peer, neighbor: Str) -> Bool {
  @links.get(neighbor) == before.links.get(neighbor)
}

// Whether the message is new and tells of a write-off, which the last one from its sender didn't.
pub spec fn Peer.learns_of_write_off(self, message: Message) -> Bool {
  message.is_write_off and not @has_passed(message) and not @is_written_off_by(message.from)
}

// The figure that shares have to agree with, and how many in a row have.
pub spec fn Peer.level(self) -> F64? { @streak.level }

pub spec fn Peer.known_range(self) -> Range { @range }

// Whether its range has grown just enough to take these in.
pub spec fn Peer.has_widened_range(self, before: Peer, lowest: Int, highest: Int) -> Bool {
  @range.lowest == min(before.range.lowest, lowest)
    and @range.highest == max(before.range.highest, highest)
}

pub spec fn Peer.tolerance(self) -> F64 { @options.tolerance }

pub spec fn Peer.agreements(self) -> Int { @streak.length }

// Whether an amount has an average, and that's within the tolerance of this peer's level.
pub spec fn Peer.agrees(self, mass: Mass) -> Bool { is_within(mass, @level(), @options.tolerance) }

pub spec fn is_within(mass: Mass, level: F64?, tolerance: F64) -> Bool {
  average_of(mass) is some(average)
    and level is some(figure)
    and (average - figure).abs() <= tolerance
}

pub spec fn average_of(mass: Mass) -> F64? {
  if mass.steps(:weight) > 0 { mass.value.divide_to_float(mass.weight) } else { none }
}

// The share by which a message tells this peer what another one estimates, if it does.
pub spec fn Peer.opinion_in(self, message: Message) -> Mass? {
  if message.from == @name or message.is_write_off or @has_passed(message) { return none }
  share = (@links.get(message.from) else Link.new()).share_in(message, @run)
  is_empty = share.steps(:value) == 0 and share.steps(:weight) == 0
  if is_empty or is_lost_in_rounding(share, @level()) { none } else { share }
}

// Whether a share has under 2^-16 of a unit of weight, and moving its value and its weight by 2^16
// steps each could put it on the level.
pub spec fn is_lost_in_rounding(share: Mass, level: F64?) -> Bool {
  share.weight.to_int() is some(weight)
    and -(1 << 48) < weight < 1 << 48
    and share.value.to_float() is some(value)
    and level is some(figure)
    and (value - figure * F64(weight)).abs() <= 65_536.0 * (1.0 + figure.abs())
}

// Whether this peer has accepted that message, or a later one from the same sender.
pub spec fn Peer.has_passed(self, message: Message) -> Bool {
  @links.get(message.from) is some(link)
    and link.latest is some(latest)
    and is_at_or_before(message.stamp, latest)
}

pub spec fn is_at_or_before(a: Stamp, b: Stamp) -> Bool {
  a.run < b.run or (a.run == b.run and a.sequence <= b.sequence)
}

// Whether the message is this peer's newest, and has all that it has sent to the recipient.
pub spec fn Peer.is_current(self, message: Message) -> Bool {
  @is_addressed(message, @messages_sent) and @has_whole_total(message)
}

// Whether the message has this peer's name and run and this sequence, is for the last run of its
// recipient that this peer has heard from, says whether this peer has that written off, and has
// this peer's range.
pub spec fn Peer.is_addressed(self, message: Message, sequence: Int) -> Bool {
  message.from == @name
    and message.stamp.run == @run
    and message.stamp.sequence == sequence
    and message.to_run == @latest_from(message.to)?.run
    and message.is_write_off == @has_written_off(message.to)
    and message.range == @range
}

pub spec fn Peer.has_whole_total(self, message: Message) -> Bool {
  @links.get(message.to) is some(link) and message.total == link.sent
}

// Whether this peer's account with the other is open, and has all that the other has ever sent it,
// even if the other's end is still cancelled.
pub spec fn Peer.is_up_to_date_with(self, other: Peer) -> Bool {
  not @has_cancelled(other.name) and every part: Part {
    @received_from(other.name, part)
      == if other.links.get(@name) is some(link) { link.sent.steps(part) } else { 0 }
  }
}

// The stamp of the newest message that this peer has accepted from a neighbor.
pub spec fn Peer.latest_from(self, neighbor: Str) -> Stamp? {
  if @links.get(neighbor) is some(link) { link.latest } else { none }
}

// Whether this peer has the record of what came from each neighbor that it had before, and the same
// write-offs.
pub spec fn Peer.has_only_sent_since(self, before: Peer) -> Bool {
  @messages_sent >= before.messages_sent and every neighbor: Text {
    @latest_from(neighbor) == before.latest_from(neighbor)
      and @has_written_off(neighbor) == before.has_written_off(neighbor)
      and @is_written_off_by(neighbor) == before.is_written_off_by(neighbor)
      and every part: Part {
        @received_from(neighbor, part) == before.received_from(neighbor, part)
      }
  }
}

// Whether this peer has sent each of these recipients a portion of what it held before, and has
// sent and lost nothing else.
pub spec fn Peer.has_handed_out(self, before: Peer, recipients: [Text], ways: Int) -> Bool {
  every part: Part {
    before.held.steps(part) - @held.steps(part)
        == recipients.sum(to => before.portion(to, ways, part))
      and every to: Text {
        @sent_to(to, part) - before.sent_to(to, part)
          == recipients.count_of(to) * before.portion(to, ways, part)
      }
  }
}

pub spec fn Peer.has_handed_nothing_since(self, before: Peer) -> Bool {
  every part: Part {
    @held.steps(part) == before.held.steps(part)
      and every to: Text { @sent_to(to, part) == before.sent_to(to, part) }
  }
}

// What a neighbor gets when this peer splits what it holds so many ways, rounded toward zero.
pub spec fn Peer.portion(self, neighbor: Str, ways: Int, part: Part) -> Int {
  if ways < 1 or @has_cancelled(neighbor) { 0 } else { @held.steps(part) / ways }
}

// Whether this peer knows of no run of the other but its present one, and the other has seen
// nothing in this peer's name that's later than what it has sent.
pub spec fn Peer.is_in_step_with(self, other: Peer) -> Bool {
  @knows_no_other_run_of(other) and other.is_not_ahead_of(self)
}

pub spec fn Peer.knows_no_other_run_of(self, other: Peer) -> Bool {
  if @latest_from(other.name) is some(latest) { latest.run == other.run }
}

pub spec fn Peer.is_not_ahead_of(self, other: Peer) -> Bool {
  if @latest_from(other.name) is some(latest) { is_at_or_before(latest, other.stamp()) }
}

// The stamp of this peer's newest message.
pub spec fn Peer.stamp(self) -> Stamp { Stamp { run: @run, sequence: @messages_sent } }

// Whether every neighbor whose account isn't cancelled is one of these peers.
pub spec fn Peer.deals_only_with(self, fleet: [Peer]) -> Bool {
  every neighbor, link in @links {
    link.is_cancelled() or any peer in fleet { peer.name == neighbor }
  }
}

pub spec fn have_distinct_names(fleet: [Peer]) -> Bool {
  every i in 0..fleet.size {
    every j in 0..i { fleet[i].name != fleet[j].name }
  }
}

// What a peer has gained in all is what it has gained from each member of its fleet.
pub proof fn Peer.gains_add_up(self, fleet: [Peer], part: Part) {
  require have_distinct_names(fleet), @deals_only_with(fleet)

  claim @gained(part)
    == fleet.sum(other => @received_from(other.name, part) - @sent_to(other.name, part))

  sum_by_rows_or_columns(
    @links.entry_list(),
    fleet,
    (entry, other) => if other.name == entry.key { entry.value.steps_gained(part) } else { 0 },
    entry => entry.value.steps_gained(part),
    other => @received_from(other.name, part) - @sent_to(other.name, part),
  )
}
