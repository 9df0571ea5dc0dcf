// A server from before there were members, which uses a Peer directly.

import gossip { Message, Packet, Peer }

pub type Server { pub readonly peer: Peer, silences: Map<Text, Int> }

pub fn Server.new(name: Str, reading: Int, neighbors: [Text]) -> Server {
  Server { peer: Peer(name, 1, reading), silences: Map.of(neighbors, neighbor => (neighbor, 0)) }
}

pub fn Server.tick(edit self) -> List<Packet> {
  for neighbor in @silences.keys() {
    @silences.increment(neighbor)
    if @silences[neighbor] > 20 { @peer.write_off(neighbor) }
  }

  messages = @peer.share_among(@silences.keys())
  messages.map(message => Packet { to: message.to, contents: message.encode() })
}

pub fn Server.hear(edit self, contents: [u8]) {
  message = Message.decode(contents) else return
  if @peer.receive(message) == :accepted { @silences[message.from] = 0 }
}
