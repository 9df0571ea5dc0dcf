// A peer that looks after its own neighbors. It reaches its Peer only by the calls that any user
// has, so the laws about peers hold for it.

import ../gossip { Estimate, Misaddressed, Options, Peer, Receipt }
import ./mass { Mass }
import ./message { Message }

// How many ticks a neighbor may be silent before it's written off.
pub type Patience = Int where it >= 1

pub type Member {
  peer: Peer,
  patience: Patience,
  silences: Map<Text, Size>,  // Each neighbor, and the ticks since it was added or last heard from.
}

// Bytes to send, and the name of the neighbor to send them to.
pub data Packet { to: Text, contents: List<u8> }

pub data Neighbor { name: Text, status: Status }

// A silent neighbor is one that's written off for its silence.
pub type Status = live | silent

// Why a member wouldn't take a packet.
pub type Refusal = unreadable | misaddressed(Misaddressed) | from_own_name

Refusal is Shown {
  fn text(self) -> Text {
    match self {
      :unreadable => "the bytes aren't a packet"
      :misaddressed(reason) => "{reason}"
      :from_own_name => "the packet was sent in this member's own name"
    }
  }
}

// Starts a member. Its name, run, reading and options are as for a Peer.
pub fn Member.new(
  name: Str,
  run: Int,
  reading: Int,
  neighbors: [Text],
  options: Options = Options {},
  patience: Patience = 20,
) -> Member {
  var member = Member { peer: Peer(name, run, reading, options), patience, silences: Map() }
  for neighbor in neighbors { member.add_neighbor(neighbor) }
  member
}

pub fn Member.name(self) -> Str { @peer.name }

pub fn Member.run(self) -> Int { @peer.run }

pub fn Member.reading(self) -> Int { @peer.reading }

pub fn Member.held(self) -> Mass { @peer.held }

pub fn Member.set_reading(edit self, reading: Int) { @peer.set_reading(reading) }

pub fn Member.estimate(self) -> Estimate { @peer.estimate() }

// Adding itself or a present neighbor changes nothing.
pub fn Member.add_neighbor(edit self, name: Str) {
  if name != @peer.name and not @silences.has(name) { @silences[name] = 0 }
}

// Its neighbors, in order of name.
pub fn Member.neighbors(self) -> List<Neighbor> {
  @neighbor_names()
    .map(name => Neighbor { name, status: if @is_silent(name) { :silent } else { :live } })
}

fn Member.neighbor_names(self) -> List<Text> { @silences.keys().sorted() }

fn Member.is_silent(self, name: Str) -> Bool {
  @silences.get(name) is some(silence) and silence > @patience
}

// Call this on a timer, and send the packets. There's one for each neighbor, in order of name.
pub fn Member.tick(edit self) -> List<Packet> {
  for _, edit silence in @silences { silence += 1 }

  names = @neighbor_names()
  for name in names {
    if @is_silent(name) { @peer.write_off(name) }
  }

  // With share_with for each in turn, weight would flow round the fleet and pile up in the
  // accounts, and a write-off would bring back readings from long ago.
  messages = @peer.share_among(names)
  messages.map(message => Packet { to: message.to, contents: message.encode() })
}

// Call this with the contents of each packet that arrives.
pub fn Member.hear(edit self, contents: [u8]) -> Receipt fails Refusal {
  // A repeated or outdated message changes nothing. It's no sign that its sender is still alive.
  claim if Message.decode(contents) is some(stale) and (old @peer).has_passed(stale) {
    identical(self, old self)
  }

  message = Message.decode(contents) else fail :unreadable

  // A member isn't its own neighbor, so nothing would ever write this account off.
  if message.from == @peer.name and message.to == @peer.name { fail :from_own_name }

  receipt = @peer.receive(message) catch reason { fail :misaddressed(reason) }
  if receipt == :accepted { @silences[message.from] = 0 }
  receipt
}
