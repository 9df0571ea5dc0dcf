// A fleet of any size on a network that may do anything but forge a message. Its claims hold after
// any history, since each thing that can happen is a method, and has to keep them.

import ../../gossip { Message, Options, Peer, Range, have_distinct_names, is_at_or_before }

// `sent` has every message that was ever sent. Any of them may arrive, at any time and any number
// of times, or never. A peer that has died is just one that does nothing.
pub type Network {
  pub readonly peers: List<Peer>,
  pub readonly sent: List<Message>,
  pub readonly readings: List<Int>,  // Every reading that any peer has ever had.
}
  claim have_distinct_names(@peers)
  // No record and no message is of something that a peer has yet to do. Otherwise that peer's next
  // message could be taken for an old one, or it could refuse one that's meant for it.
  claim every peer in @peers {
    every other in @peers { peer.is_not_ahead_of(other) }
  }
  claim every message in @sent {
    every peer in @peers { is_from_past(message, peer) }
  }
  // Each end of every range is a reading that some peer has had.
  claim every peer in @peers { has_ends_among(peer.known_range(), @readings) }
  claim every message in @sent { has_ends_among(message.range, @readings) }
  // The newest message on a link has all that its sender counts as sent there, unless the sender
  // has since heard of a new run of the recipient.
  claim every at, message in @sent {
    every peer in @peers {
      if is_from_present_run(message, peer) {
        is_no_later_run(message.to_run, peer.latest_from(message.to)?.run)
          and if is_newest_on_link(@sent, at)
              and message.to_run == peer.latest_from(message.to)?.run {
                peer.has_whole_total(message)
              }
      }
    }
  }

pub spec fn is_from_present_run(message: Message, peer: Peer) -> Bool {
  message.from == peer.name and message.stamp.run == peer.run
}

pub spec fn is_newest_on_link(sent: [Message], at: Int) -> Bool {
  0 <= at < sent.size and every later in at + 1..sent.size {
    sent[later].from != sent[at].from or sent[later].to != sent[at].to
  }
}

spec fn has_ends_among(range: Range, readings: [Int]) -> Bool {
  readings.has(range.lowest) and readings.has(range.highest)
}

spec fn is_no_later_run(a: Int?, b: Int?) -> Bool {
  if a is some(run) { b is some(other) and run <= other }
}

spec fn is_from_past(message: Message, peer: Peer) -> Bool {
  (message.from != peer.name or is_at_or_before(message.stamp, peer.stamp()))
    and (message.to != peer.name or if message.to_run is some(run) { run <= peer.run })
}

// How a peer starts. One that joins late is just one that does nothing until then.
pub data Start { name: Text, run: Int, reading: Int, options: Options }

pub fn Network.new(starts: [Start]) -> Network {
  proved require every i in 0..starts.size {
    every j in 0..i { starts[i].name != starts[j].name }
  }

  peers = starts.map(start => Peer(start.name, start.run, start.reading, start.options))
  Network { peers, sent: [], readings: starts.map(start => start.reading) }
}

pub fn Network.set_reading(edit self, who: Size, reading: Int) {
  require who < @peers.size

  @peers[who].set_reading(reading)
  @readings.push(reading)
}

pub fn Network.share_with(edit self, who: Size, neighbor: Str) {
  require who < @peers.size

  @sent.push(@peers[who].share_with(neighbor))
}

pub fn Network.share_among(edit self, who: Size, neighbors: [Text]) {
  require who < @peers.size

  @sent.append(@peers[who].share_among(neighbors))
}

pub fn Network.greet(edit self, who: Size, neighbors: [Text]) {
  require who < @peers.size

  @sent.append(@peers[who].greet(neighbors))
}

// Hands a peer any message that was ever sent, even one that's for another.
pub fn Network.deliver(edit self, at: Size, who: Size) {
  require at < @sent.size, who < @peers.size

  // None is refused by the peer that it's for.
  claim fails == ((old @sent)[at].to != (old @peers)[who].name)

  _ = @peers[who].receive(@sent[at])
}

pub fn Network.write_off(edit self, who: Size, neighbor: Str) {
  require who < @peers.size

  @peers[who].write_off(neighbor)
}

pub fn Network.unsettle(edit self, who: Size) {
  require who < @peers.size

  @peers[who].unsettle()
}

pub fn Network.restart(edit self, who: Size, run: Int, reading: Int, options: Options) {
  require who < @peers.size, run > @peers[who].run

  @peers[who] = Peer(@peers[who].name, run, reading, options)
  @readings.push(reading)
}

// A peer leaves for good, though its messages may still arrive.
pub fn Network.remove(edit self, who: Size) {
  require who < @peers.size

  _ = @peers.remove(who)
}
