// Lets peers with changing readings agree on their average, with no central server, over a network
// that may lose, repeat and reorder messages.
//
// Each peer contributes its reading as value, and one unit of weight. Peers keep handing shares of
// both to their neighbors, until value divided by weight is the same everywhere. That's the
// average.
// The package does no input or output: it says what to send, and folds in what arrives.

pub module

import ./src/link { Link }
import ./src/mass
import ./src/message

pub type Mass = mass.Mass
pub type Message = message.Message

// One member of the fleet.
pub type Peer {
  pub readonly name: Text,
  pub readonly reading: Int,
  pub readonly held: Mass,
  links: Map<Text, Link>,
  messages_sent: Size,
}

// What became of a message. One that's repeated, or was overtaken by a later one, is outdated.
pub type Receipt = accepted | outdated

// The message is for the peer that's named here. Accepting it too would count its shares twice.
pub data Misaddressed { to: Text }

Misaddressed is Shown {
  fn text(self) -> Text { "the message is for another peer, {@to}" }
}

// Starts a peer. No two peers in a fleet may have the same name. A reading is a whole number, so
// choose a unit that's fine enough, such as thousandths.
pub fn Peer.new(name: Str, reading: Int) -> Peer {
  Peer { name, reading, held: Mass.contributed(reading), links: Map(), messages_sent: 0 }
}

// Replaces this peer's reading. The difference spreads with its next shares.
pub fn Peer.set_reading(edit self, reading: Int) {
  @held = @held.plus(Mass.contributed(reading)).minus(Mass.contributed(@reading))
  @reading = reading
}

// Hands half of what this peer holds to a neighbor, and returns the message to send there.
pub fn Peer.share_with(edit self, neighbor: Str) -> Message {
  share = @held.divided(2)
  edit link = @links.get_or_insert(neighbor, Link.new())
  link.sent = link.sent.plus(share)
  @held = @held.minus(share)
  @messages_sent += 1
  Message { from: @name, to: neighbor, sequence: @messages_sent, total: link.sent }
}

// Folds in a message, along with any earlier ones from its sender that haven't arrived.
pub fn Peer.receive(edit self, message: Message) -> Receipt fails Misaddressed {
  if message.to != @name { fail Misaddressed { to: message.to } }
  edit link = @links.get_or_insert(message.from, Link.new())
  if not link.is_news(message.sequence) { return :outdated }

  @held = @held.plus(message.total.minus(link.received))
  link.received = message.total
  link.last_sequence = message.sequence
  :accepted
}
