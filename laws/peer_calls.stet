// The calls that can be made on a peer, for the laws that hold whatever has happened to it.

import ../gossip { Message }

// Anything that a program or a member can do to a peer.
pub type Event =
  | read(Int)
  | share(Text)
  | broadcast(List<Text>)
  | greet(List<Text>)
  | receive(Message)
  | write_off(Text)
  | unsettle
