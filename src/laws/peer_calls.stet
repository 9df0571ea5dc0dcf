// The calls that can be made on a peer, for the laws that hold whatever has happened to it.

import ../../gossip { Message }

// Anything that a program or a member can do to a peer.
pub type PeerCall =
  | read(Int)
  | share_with(Text)
  | share_among(List<Text>)
  | greet(List<Text>)
  | receive(Message)
  | write_off(Text)
  | unsettle
