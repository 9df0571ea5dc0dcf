// A peer that looks after its own neighbors. It reaches its Peer only by the calls that any user
// has, so the laws about peers hold for it.

import ../gossip { Estimate, Misaddressed, Options, Peer, Receipt }
import ./farewell { Farewell }
import ./mass { Mass }
import ./message { Message }

// How many ticks a neighbor may be silent before it's written off.
pub type Patience = Int where it >= 1

pub type Member {
  peer: Peer,
  patience: Patience,
  silences: Map<Text, Size>,  // Each neighbor, and the ticks since it was added or last heard from.
  leavers: Map<Text, Int>,    // Each name that it knows has left, and the run that said farewell.
  pub readonly has_left: Bool,
}

// Bytes to send, and the name of the neighbor to send them to.
pub data Packet { to: Text, contents: List<u8> }

pub data Neighbor { name: Text, status: Status }

// A silent neighbor is one that's written off for its silence.
pub type Status = live | silent

// Why a member wouldn't take a packet.
pub type Refusal = unreadable | misaddressed(Misaddressed) | from_own_name

Refusal is Shown {
  fn text(self) -> Text {
    match self {
      :unreadable => "the bytes aren't a packet"
      :misaddressed(reason) => "{reason}"
      :from_own_name => "the packet was sent in this member's own name"
    }
  }
}

// Starts a member. Its name, run, reading and options are as for a Peer.
pub fn Member.new(
  name: Str,
  run: Int,
  reading: Int,
  neighbors: [Text],
  options: Options = Options {},
  patience: Patience = 20,
) -> Member {
  peer = Peer(name, run, reading, options)
  var member = Member { peer, patience, silences: Map(), leavers: Map(), has_left: false }
  for neighbor in neighbors { member.add_neighbor(neighbor) }
  member
}

pub fn Member.name(self) -> Str { @peer.name }

pub fn Member.run(self) -> Int { @peer.run }

pub fn Member.reading(self) -> Int { @peer.reading }

pub fn Member.held(self) -> Mass { @peer.held }

pub fn Member.set_reading(edit self, reading: Int) { @peer.set_reading(reading) }

pub fn Member.estimate(self) -> Estimate {
  if @has_left { :unreliable } else { @peer.estimate() }
}

// Adding itself, a present neighbor or a name that it knows has left changes nothing.
pub fn Member.add_neighbor(edit self, name: Str) {
  if name == @peer.name or @silences.has(name) or @leavers.has(name) { return }
  @silences[name] = 0
}

// Its neighbors, in order of name.
pub fn Member.neighbors(self) -> List<Neighbor> {
  @neighbor_names()
    .map(name => Neighbor { name, status: if @is_silent(name) { :silent } else { :live } })
}

fn Member.neighbor_names(self) -> List<Text> { @silences.keys().sorted() }

fn Member.is_silent(self, name: Str) -> Bool {
  @silences.get(name) is some(silence) and silence > @patience
}

// Takes this member out of the fleet, for the rest of its run. Keep it ticking and hearing for a
// few ticks more, so that its farewells outlast any losses.
pub fn Member.leave(edit self) {
  if @has_left { return }
  for name in @silences.keys() { @peer.write_off(name) }
  @has_left = true
}

// Call this on a timer, and send the packets. There's one for each neighbor, in order of name.
pub fn Member.tick(edit self) -> List<Packet> {
  if not @has_left {
    for _, edit silence in @silences { silence += 1 }
  }

  names = @neighbor_names()
  for name in names {
    if @has_left or @is_silent(name) { @peer.write_off(name) }
  }

  // With share_with for each in turn, weight would flow round the fleet and pile up in the
  // accounts, and a write-off would bring back readings from long ago.
  messages = @peer.share_among(names)
  if not @has_left {
    return messages.map(message => Packet { to: message.to, contents: message.encode() })
  }

  live = names.filter(name => not @is_silent(name))
  messages.map(message => Packet {
    to: message.to,
    contents: Farewell { message, neighbors: live }.encode(),
  })
}

// Call this with the contents of each packet that arrives.
pub fn Member.hear(edit self, contents: [u8]) -> Receipt fails Refusal {
  // A repeated or outdated message changes nothing. It's no sign that its sender is still alive.
  claim if Farewell.decode(contents) is none
      and Message.decode(contents) is some(stale)
      and (old @peer).has_passed(stale) {
    identical(self, old self)
  }

  if Farewell.decode(contents) is some(farewell) { return @hear_farewell(farewell) }
  @hear_message(Message.decode(contents) else fail :unreadable)
}

fn Member.hear_message(edit self, message: Message) -> Receipt fails Refusal {
  // Leaving is final for a run, even if a server starts again without raising its number.
  if message.to == @peer.name and @leavers.get(message.from) == message.stamp.run {
    return :outdated
  }

  if pass_to(edit @peer, message) == :outdated { return :outdated }

  // Accepting a message opens its account, which a leaver has to cancel again.
  if @has_left { @peer.write_off(message.from) }
  _ = @leavers.swap_remove(message.from)
  @silences[message.from] = 0
  :accepted
}

fn Member.hear_farewell(edit self, farewell: Farewell) -> Receipt fails Refusal {
  message = farewell.message
  if pass_to(edit @peer, message) == :outdated { return :outdated }

  // The message has cancelled the account. A write-off unsettles the peer too, which the message
  // doesn't if the leaver had already told of one.
  is_first = @leavers.get(message.from) != message.stamp.run
  if is_first { @peer.write_off(message.from) }
  @leavers[message.from] = message.stamp.run
  _ = @silences.swap_remove(message.from)

  for name in farewell.beside(@peer.name) { @add_neighbor(name) }
  :accepted
}

fn pass_to(edit peer: Peer, message: Message) -> Receipt fails Refusal {
  // A member isn't its own neighbor, so nothing would ever write this account off.
  if message.from == peer.name and message.to == peer.name { fail :from_own_name }
  peer.receive(message) catch reason { fail :misaddressed(reason) }
}
