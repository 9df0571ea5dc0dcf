// One server's accounts with its neighbors, and the estimate that it makes from what it holds.

part peer_terms

import ./link { Link }
import ./mass { Mass, Part }
import ./message { Message, Stamp }
import ./range { Range }
import ./streak { Streak }

// When a peer trusts its estimate. These don't affect what it sends, so peers may differ in them.
pub data Options {
  // How far apart two figures may be and still agree, in the unit of the readings.
  tolerance: Tolerance = 0.01,
  // How many shares in a row have to agree before the estimate is settled.
  settle_after: ShareCount = 10,
  // The least weight that gives an estimate, as a percentage of what a peer starts with.
  min_weight_percent: Percent = 1,
}

pub type Tolerance = F64 where it >= 0.0
pub type ShareCount = Int where it >= 1
pub type Percent = Int where 1 <= it <= 100

// What a peer can say about the fleet's average. It's unreliable while the peer holds too little
// weight, and settled while the peer and the shares that reach it agree, on a figure that's within
// the range of the readings.
pub type Estimate = unreliable | unsettled(F64) | settled(F64)

// One server's part in the average. Its caller chooses who to share with, and who to write off.
pub type Peer {
  pub readonly name: Text,
  pub readonly run: Int,
  pub readonly reading: Int,
  pub readonly held: Mass,
  links: Map<Text, Link>,
  messages_sent: Size,
  options: Options,
  range: Range,  // Of all the readings that it has had, or heard of from others.
  streak: Streak,
}
  // A peer holds exactly what it contributed, plus what it has received, less what it has sent.
  claim @held.steps(:value) == @contributed(:value) + @gained(:value)
  claim @held.steps(:weight) == @contributed(:weight) + @gained(:weight)
  // Its name, its run and its options never change.
  claim every method {
    @name == old @name and @run == old @run and identical(@options, old @options)
  }
  // Only these change its level, or its count of shares that agree.
  claim every method except [receive, write_off, unsettle] { identical(@streak, old @streak) }
  // Only these change its range.
  claim every method except [set_reading, receive] { @range == old @range }

// What became of a message. One that's repeated, or was overtaken by a later one, is outdated.
pub type Receipt = accepted | outdated

// Why a message wasn't for this peer. Accepting it would count its shares twice.
pub type Misaddressed = other_peer(Text) | later_run(Int)

Misaddressed is Shown {
  fn text(self) -> Text {
    match self {
      :other_peer(name) => "the message is for another peer, {name}"
      :later_run(run) =>
        "this peer's name was used with a higher run, {run}, so restart it above that"
    }
  }
}

// Starts a peer. No two peers in a fleet may have the same name. `run` has to be higher each time
// that a peer of this name starts, as the time is, so that its neighbors can tell that it
// restarted. A reading is a whole number, so choose a unit that's fine enough, such as thousandths.
pub fn Peer.new(name: Str, run: Int, reading: Int, options: Options = Options {}) -> Peer {
  claim result.name == name and result.run == run and result.reading == reading
  claim identical(result.options, options) and result.links.is_empty()
  claim result.agreements() == 0 and result.level() is none
  claim result.range.lowest == reading and result.range.highest == reading

  Peer {
    name,
    run,
    reading,
    held: Mass.contributed(reading),
    links: Map(),
    messages_sent: 0,
    options,
    range: Range.of(reading),
    streak: Streak.new(),
  }
}

// Replaces this peer's reading. The difference spreads with its next shares.
pub fn Peer.set_reading(edit self, reading: Int) {
  claim identical(self, Peer { ..old self, reading, held: @held, range: @range })
  claim @has_widened_range(old self, reading, reading)

  @held = @held.plus(Mass.contributed(reading)).minus(Mass.contributed(@reading))
  @reading = reading
  @range = @range.joined(Range.of(reading))
}

// Hands half of what this peer holds to a neighbor, and returns the message to send there.
pub fn Peer.share_with(edit self, neighbor: Str) -> Message {
  claim @is_current(result) and result.to == neighbor
  claim @reading == old @reading
  claim @has_only_sent_since(old self)

  // What leaves the peer goes to that neighbor, and to no other.
  claim every part: Part {
    @sent_to(neighbor, part) - (old self).sent_to(neighbor, part)
      == old @held.steps(part) - @held.steps(part)
  }

  claim every other: Text {
    other == neighbor or @links.get(other) == (old @links).get(other)
  }

  // The peer keeps half, give or take the rounding.
  claim every part: Part {
    if (old self).has_cancelled(neighbor) {
      @held.steps(part) == old @held.steps(part)
    } else {
      -1 <= 2 * @held.steps(part) - old @held.steps(part) <= 1
    }
  }

  @hand_over(neighbor, @held.divided(2))
}

// Splits what this peer holds equally among itself and these neighbors, and returns a message for
// each, in order. Calling share_with for each would leave almost nothing for the last of many.
pub fn Peer.share_among(edit self, neighbors: [Text]) -> List<Message> {
  claim @has_messaged_each(old self, neighbors, result)

  // Each place in the list gets an equal part, unless its account is cancelled, and the peer keeps
  // the rest.
  claim @has_handed_out(old self, neighbors, neighbors.size + 1)

  @hand_to_each(neighbors, @held.divided(neighbors.size + 1))
}

// Returns a message for each of these neighbors, in order, and hands them nothing. Only a Member
// needs this.
internal fn Peer.greet(edit self, neighbors: [Text]) -> List<Message> {
  claim @has_messaged_each(old self, neighbors, result)
  claim @has_handed_nothing_since(old self)

  @hand_to_each(neighbors, Mass.zero())
}

fn Peer.hand_to_each(edit self, neighbors: [Text], share: Mass) -> List<Message> {
  var messages = List<Message>()
  for done, neighbor in neighbors {
    invariant @has_messaged_each(old self, neighbors[..done], messages)
    invariant @has_handed_each(old self, neighbors[..done], share)

    messages.push(@hand_over(neighbor, share))
  }

  messages
}

fn Peer.hand_over(edit self, neighbor: Str, share: Mass) -> Message {
  claim @is_current(result) and result.to == neighbor
  claim @messages_sent == old @messages_sent + 1 and @has_only_sent_since(old self)
  claim every part: Part {
    handed = if (old self).has_cancelled(neighbor) { 0 } else { share.steps(part) }
    @held.steps(part) == old @held.steps(part) - handed
      and @sent_to(neighbor, part) == (old self).sent_to(neighbor, part) + handed
  }

  claim every other: Text {
    other == neighbor or @links.get(other) == (old @links).get(other)
  }

  edit link = @links.get_or_insert(neighbor, Link.new())

  // While the account is cancelled the neighbor gets no share, but still gets a message, so that it
  // learns of a write-off, and so that the two can find each other again.
  if not link.is_cancelled() {
    link.sent = link.sent.plus(share)
    @held = @held.minus(share)
  }

  @messages_sent += 1
  Message {
    from: @name,
    stamp: Stamp { run: @run, sequence: @messages_sent },
    to: neighbor,
    to_run: link.latest?.run,
    total: link.sent,
    // Only its own write-off, or two ends that had told each other would never stop.
    is_write_off: link.is_written_off,
    range: @range,
  }
}

// Folds in a message, along with any earlier ones from its sender that haven't arrived.
pub fn Peer.receive(edit self, message: Message) -> Receipt fails Misaddressed {
  claim fails == (message.to != @name or (message.to_run is some(run) and run > @run))
  claim if succeeds { (result == :outdated) == (old self).has_passed(message) }

  // A message that's refused, repeated or outdated changes nothing.
  claim if fails or (old self).has_passed(message) { identical(self, old self) }

  // Any other ends this peer's write-off of its sender, and leaves their account cancelled just if
  // it tells of a write-off, whichever runs it's from and for.
  claim if succeeds and result == :accepted {
    not @has_written_off(message.from) and @is_written_off_by(message.from) == message.is_write_off
  }

  // It sets the account to its total, whatever was lost before it.
  claim if succeeds and result == :accepted and (message.to_run is none or message.to_run == @run) {
    every part: Part {
      @received_from(message.from, part)
        == if message.is_write_off { 0 } else { message.total.steps(part) }
    }
  }

  // But a total that was meant for an earlier run of this peer is worth nothing to this one.
  claim if succeeds and result == :accepted and message.to_run is some(run) and run < @run {
    every part: Part { @received_from(message.from, part) == 0 }
  }

  // What was sent to its sender is taken back just if that has restarted or written this peer off.
  claim if succeeds and result == :accepted {
    before = (old @links).get(message.from) else Link.new()
    has_restarted = before.latest is some(latest) and latest.run < message.stamp.run
    every part: Part {
      @sent_to(message.from, part)
        == if has_restarted or message.is_write_off { 0 } else { before.sent.steps(part) }
    }
  }

  claim if succeeds and result == :accepted { @links.get(message.from)?.latest == message.stamp }
  claim if succeeds and result == :accepted {
    @has_widened_range(old self, message.range.lowest, message.range.highest)
  }

  claim identical(self, Peer {
    ..old self,
    held: @held,
    links: @links,
    range: @range,
    streak: @streak,
  })

  claim every other: Text {
    other == message.from or @links.get(other) == (old @links).get(other)
  }

  // A share from another peer counts toward settling if it agrees with the level, and leaves this
  // peer's own average agreeing too. Otherwise the count starts again, at that average.
  claim if succeeds and (old self).opinion_in(message) is some(share) {
    if (old self).agrees(share) and (old self).agrees(@held) {
      @agreements() == (old self).agreements() + 1 and identical(@level(), (old self).level())
    } else {
      @agreements() == 0 and identical(@level(), average_of(@held))
    }
  }

  // News of a write-off unsettles the peer, and nothing else changes the count.
  claim if succeeds and (old self).learns_of_write_off(message) {
    @agreements() == 0 and @level() is none
  }

  claim if (old self).opinion_in(message) is none and not (old self).learns_of_write_off(message) {
    identical(@streak, old @streak)
  }

  if message.to != @name { fail :other_peer(message.to) }
  if message.to_run is some(run) and run > @run { fail :later_run(run) }
  edit link = @links.get_or_insert(message.from, Link.new())
  if not link.is_news(message.stamp) { return :outdated }

  share = link.share_in(message, @run)
  before = link.balance()
  knew_of_write_off = link.is_written_off_by_neighbor
  link.accept(message, @run)
  @held = @held.plus(link.balance().minus(before))
  @range = @range.joined(message.range)

  // A share in a cancelled account isn't taken in, and one of this peer's own doesn't say what
  // anyone else estimates.
  if message.is_write_off {
    if not knew_of_write_off { @streak = Streak.new() }
  } else if message.from != @name and @streak.can_judge(share) {
    @streak.observe(share.average(), @held.average(), @options.tolerance)
  }

  :accepted
}

// Gives up on a neighbor that has gone silent: takes back all that was sent there, gives up all
// that came from there, and hands it no more. Once all its neighbors have done so, its reading is
// out of the average. Messages to it say so, and if one arrives, it does the same for this peer.
// This is undone by the next message from it that's accepted.
pub fn Peer.write_off(edit self, neighbor: Str) {
  claim @has_written_off(neighbor)
  claim identical(self, Peer { ..old self, held: @held, links: @links, streak: @streak })
  claim every other: Text {
    other == neighbor or @links.get(other) == (old @links).get(other)
  }

  // The account is kept, in case the neighbor turns out to be alive.
  claim @links.get(neighbor)
    == Link { ..((old @links).get(neighbor) else Link.new()), is_written_off: true }

  // A new write-off unsettles the peer, and a repeated one changes nothing.
  claim if (old self).has_written_off(neighbor) {
    identical(self, old self)
  } else {
    @agreements() == 0 and @level() is none
  }

  edit link = @links.get_or_insert(neighbor, Link.new())
  if link.is_written_off { return }

  @held = @held.minus(link.balance())
  link.is_written_off = true
  @streak = Streak.new()
}

// Starts the count toward settling again, as a new write-off does. Only a Member needs this.
internal fn Peer.unsettle(edit self) {
  claim @agreements() == 0 and @level() is none
  claim identical(self, Peer { ..old self, streak: @streak })

  @streak = Streak.new()
}

// This peer's current estimate of the average reading, in the unit of the readings.
pub fn Peer.estimate(self) -> Estimate {
  spec is_light = 100 * @held.steps(:weight) < @options.min_weight_percent * (1 << 64)
  spec ratio = @held.value.divide_to_float(@held.weight)

  // Only a forged message could make the ratio too large for an F64.
  claim (result is :unreliable) == (is_light or ratio is none)
  claim if result is :unsettled(figure) | :settled(figure) { identical(some(figure), ratio) }
  claim (result is :settled(_))
    == (not is_light
      and @agreements() >= @options.settle_after
      and @agrees(@held)
      and ratio is some(figure)
      and F64(@range.lowest) - figure <= @options.tolerance
      and figure - F64(@range.highest) <= @options.tolerance)

  if not @held.weighs_at_least(@options.min_weight_percent) { return :unreliable }
  average = @held.average() else return :unreliable

  // A new reading may have moved the estimate since the last share came.
  is_steady =
    @streak.length >= @options.settle_after and @streak.is_near(average, @options.tolerance)

  // After readings change, a whole stretch of a fleet can agree on a figure that overshoots.
  is_possible = @range.admits(average, @options.tolerance)
  if is_steady and is_possible { :settled(average) } else { :unsettled(average) }
}
