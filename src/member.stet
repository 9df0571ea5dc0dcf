// A peer that looks after its own neighbors. It reaches its Peer only by the calls that the laws
// about peers cover, so those hold for it.

part leaving, member_terms

import big { Integer }
import xxh
import ./farewell { Farewell }
import ./mass { Mass, Part }
import ./message { Message }
import ./peer { Estimate, Misaddressed, Options, Peer, Receipt, is_at_or_before }

// How many ticks a neighbor may be silent before it's written off.
pub type Patience = Int where it >= 1

pub type Member {
  peer: Peer,
  patience: Patience,
  silences: Map<Text, Size>,  // Each neighbor, and the ticks since it was added or last heard from.
  leavers: Map<Text, Int>,    // Each name that it knows has left, and the run that said farewell.
  has_ticked: Bool,
  pub readonly has_left: Bool,  // leaving.stet has all that a leaver does differently.
  latest_turn_heard: Integer,   // In the farewells that it accepted before it left.
  own_turn: Integer?,           // Its turn to leave, once it has.
}
  claim @has_left == (@own_turn is not none)
  claim not @silences.has(@peer.name)
  // Only a live neighbor can have any of its value or weight, and nobody can once it has left.
  claim every name: Text {
    if @peer.is_dealing_with(name) { not @has_left and @is_live(name) }
  }
  // A leaver is no neighbor of a member that stays, and no later run of it has been heard from.
  claim every name, run in @leavers {
    (@has_left or not @silences.has(name)) and @peer.latest_from(name)?.run == run
  }
  // It loses track of no packet that it has accepted, even from a name that it forgets.
  claim every method {
    every name: Text {
      if (old @peer).latest_from(name) is some(earlier) {
        @peer.latest_from(name) is some(latest) and is_at_or_before(earlier, latest)
      }
    }
  }
  // Only leave changes whether it has left, and nothing changes its name, run or patience.
  claim every method except [leave] { @has_left == old @has_left }
  // A leaver's turn is fixed, so two leavers always agree on which of them is first.
  claim every method {
    if old @has_left { @own_turn == old @own_turn }
  }
  // It loses track of no turn that it has heard, and its own is later.
  claim every method { @latest_turn_heard.value() >= old @latest_turn_heard.value() }
  claim if @own_turn is some(turn) { turn.value() > @latest_turn_heard.value() }
  claim every method {
    @peer.name == old @peer.name and @peer.run == old @peer.run and @patience == old @patience
  }

// Bytes to send, and the name of the neighbor to send them to.
pub data Packet { to: Text, contents: List<u8> }

pub data Neighbor { name: Text, status: Status }

// A silent neighbor is one that's written off for its silence.
pub type Status = live | silent

// Why a member wouldn't take a packet.
pub type Refusal = unreadable | misaddressed(Misaddressed) | from_own_name

Refusal is Shown {
  fn text(self) -> Text {
    match self {
      :unreadable => "the bytes aren't a packet"
      :misaddressed(reason) => "{reason}"
      :from_own_name => "the packet was sent in this member's own name"
    }
  }
}

// Starts a member. Its name, run, reading and options are as for a Peer.
pub fn Member.new(
  name: Str,
  run: Int,
  reading: Int,
  neighbors: [Text],
  options: Options = Options {},
  patience: Patience = 20,
) -> Member {
  var member = Member {
    peer: Peer(name, run, reading, options),
    patience,
    silences: Map(),
    leavers: Map(),
    has_ticked: false,
    has_left: false,
    latest_turn_heard: Integer.from_int(0),
    own_turn: none,
  }

  for neighbor in neighbors { member.add_neighbor(neighbor) }
  member
}

pub fn Member.name(self) -> Str { @peer.name }

pub fn Member.run(self) -> Int { @peer.run }

pub fn Member.reading(self) -> Int { @peer.reading }

pub fn Member.held(self) -> Mass {
  // A leaver holds exactly its own reading, and one unit of weight.
  claim if @has_left {
    every part: Part { result.steps(part) == @peer.contributed(part) }
  }

  @peer.held
}

pub fn Member.set_reading(edit self, reading: Int) { @peer.set_reading(reading) }

pub fn Member.estimate(self) -> Estimate {
  claim identical(result, if @has_left { :unreliable } else { @peer.estimate() })

  if @has_left { :unreliable } else { @peer.estimate() }
}

// Adding itself, a present neighbor or a name that it knows has left changes nothing.
pub fn Member.add_neighbor(edit self, name: Str) {
  claim if name == @peer.name or (old self).lists(name) or (old self).knows_left(name) {
    identical(self, old self)
  } else {
    @silences.get(name) == 0
  }

  claim identical(self, Member { ..old self, silences: @silences })
  claim every other: Text {
    other == name or @silences.get(other) == (old @silences).get(other)
  }

  if name == @peer.name or @silences.has(name) or @leavers.has(name) { return }
  @silences[name] = 0
}

// Makes a neighbor, or a name that it knows has left, a stranger again. Call this for a server
// that's gone for good. A member that has left forgets nobody.
pub fn Member.forget(edit self, name: Str) {
  claim if @has_left or not ((old self).lists(name) or (old self).knows_left(name)) {
    identical(self, old self)
  } else {
    not @lists(name) and not @knows_left(name)
  }

  // It takes back what it sent there, and gives up what came from there.
  claim @peer.reading == old @peer.reading and not @peer.is_dealing_with(name)
  claim every part: Part {
    @peer.held.steps(part) - old @peer.held.steps(part)
      == (old @peer).sent_to(name, part) - (old @peer).received_from(name, part)
  }

  // Only forgetting a live neighbor changes what it holds or its estimate.
  claim if not @has_left and (old self).is_live(name) {
    @peer.has_written_off(name) and @peer.agreements() == 0 and @peer.level() is none
  } else {
    identical(@peer, old @peer)
  }

  claim every other: Text {
    other == name
      or (@silences.get(other) == (old @silences).get(other)
        and @left_in(other) == (old self).left_in(other)
        and @peer.has_same_account(old @peer, other))
  }

  if @has_left { return }

  if @silences.has(name) and not @is_silent(name) {
    @peer.write_off(name)
    @peer.unsettle()  // The write-off isn't new if this name was forgotten and added again.
  }

  // The peer keeps its record of the name, or an old packet could bring a dead server back.
  _ = @silences.swap_remove(name)
  _ = @leavers.swap_remove(name)
}

// Its neighbors, in order of name.
pub fn Member.neighbors(self) -> List<Neighbor> {
  claim is_in_order(result.map(neighbor => neighbor.name))
  claim every name: Text {
    result.any(neighbor => neighbor.name == name) == @lists(name)
  }

  claim every neighbor in result { (neighbor.status == :live) == @is_live(neighbor.name) }

  @neighbor_names()
    .map(name => Neighbor { name, status: if @is_silent(name) { :silent } else { :live } })
}

fn Member.neighbor_names(self) -> List<Text> {
  claim is_in_order(result)
  claim every name: Text { result.has(name) == @lists(name) }

  @silences.keys().sorted()
}

fn Member.is_silent(self, name: Str) -> Bool {
  @silences.get(name) is some(silence) and is_too_long(silence, @patience)
}

fn is_too_long(silence: Size, patience: Patience) -> Bool { silence > patience }

// Call this on a timer, and send the packets. There's one for each neighbor, in order of name.
pub fn Member.tick(edit self) -> List<Packet> {
  claim identical(@leavers, old @leavers) and @peer.reading == old @peer.reading
  claim @has_counted_since(old self)
  claim every name: Text {
    if (old @peer).has_cancelled(name) { @peer.has_cancelled(name) }
  }

  claim every name: Text { result.any(packet => packet.to == name) == @lists(name) }

  // A leaver's packets are farewells that name its live neighbors, and any other's are messages.
  claim if @has_left {
    every packet in result {
      if Farewell.decode(packet.contents) returns decoded { @is_own_farewell(decoded, packet.to) }
    }
  } else {
    every packet in result {
      if Message.decode(packet.contents) returns decoded {
        decoded is some(message)
          and @is_own(message, packet.to)
          and if not @is_live(packet.to) { message.is_write_off }
      }
    }
  }

  if @own_turn is some(turn) { return @tick_as_leaver(turn) }

  count_silences(edit @silences)
  write_off_silent(edit @peer, @silences, @patience)
  @share().map(message => Packet { to: message.to, contents: message.encode() })
}

// These two aren't methods, because a member's claims don't hold between them: a neighbor may have
// gone silent, and not yet be written off.
fn count_silences(edit silences: Map<Text, Size>) {
  for _, edit silence in silences { silence += 1 }
}

fn write_off_silent(edit peer: Peer, silences: Map<Text, Size>, patience: Patience) {
  claim every name, silence in silences {
    if silence > patience { peer.has_written_off(name) }
  }

  claim every name: Text { peer.latest_from(name) == (old peer).latest_from(name) }

  for name, silence in silences {
    if is_too_long(silence, patience) { peer.write_off(name) }
  }
}

// Unless all its neighbors get the same shares, weight flows round the fleet and stays in the
// accounts, and a write-off brings back readings from long ago. So it shares among them all at
// once, and not in its first tick, before it has heard from those that named it.
fn Member.share(edit self) -> List<Message> {
  proved require every name, silence in @silences {
    if @has_left or silence > @patience { @peer.has_written_off(name) }
  }

  claim identical(self, Member { ..old self, peer: @peer, has_ticked: true })
  claim @peer.reading == old @peer.reading and @peer.has_only_sent_since(old @peer)
  claim every name: Text { result.any(message => message.to == name) == @lists(name) }
  claim every message in result {
    @is_own(message, message.to)
      and if @has_left or not @is_live(message.to) { message.is_write_off }
  }

  names = @neighbor_names()
  if @has_ticked { return @peer.share_among(names) }

  @has_ticked = true
  @peer.greet(names)
}

// Call this with the contents of each packet that arrives.
pub fn Member.hear(edit self, contents: [u8]) -> Receipt fails Refusal {
  // A packet that's refused, repeated or outdated changes nothing. It's no sign that its sender is
  // still alive.
  claim if fails or result == :outdated { identical(self, old self) }
  claim if Farewell.decode(contents) is some(heard) {
    (succeeds and result == :accepted) == (old self).is_news(heard.message)
      and if succeeds and result == :accepted { @has_taken_farewell(old self, heard) }
  } else if Message.decode(contents) is some(heard) {
    (succeeds and result == :accepted)
        == ((old self).is_news(heard) and (old self).left_in(heard.from) != heard.stamp.run)
      and if succeeds and result == :accepted { @has_taken_message(old self, heard) }
  } else {
    fails
  }

  if Farewell.decode(contents) is some(farewell) { return @hear_farewell(farewell) }
  @hear_message(Message.decode(contents) else fail :unreadable)
}

fn Member.hear_message(edit self, message: Message) -> Receipt fails Refusal {
  // Leaving is final for a run, even if a server starts again without raising its number.
  if message.to == @peer.name and @leavers.get(message.from) == message.stamp.run {
    return :outdated
  }

  if pass_to(edit @peer, message) == :outdated { return :outdated }

  // Accepting a message opens its account, which a leaver has to cancel again.
  if @has_left { @peer.write_off(message.from) }
  _ = @leavers.swap_remove(message.from)
  @silences[message.from] = 0
  :accepted
}

fn pass_to(edit peer: Peer, message: Message) -> Receipt fails Refusal {
  // A member isn't its own neighbor, so nothing would ever write this account off.
  if message.from == peer.name and message.to == peer.name { fail :from_own_name }
  peer.receive(message) catch reason { fail :misaddressed(reason) }
}
