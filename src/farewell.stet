// What a member that has left tells each of its neighbors.

import big { Integer }
import bytes { Bytes }
import ./message { Message }

// The message cancels the account, as any word of a write-off does. `neighbors` has the leaver's
// live ones, in order of name, so that they can find each other.
pub data Farewell {
  message: Message,
  // Puts members that leave together in order, as if they had left one by one. It's a big integer
  // because a leaver has to go after whatever turn it was sent, and an Int could then overflow.
  turn: Integer,
  neighbors: List<Text>,
} where message.is_write_off

// Whether its sender leaves after the member that has this turn and name. Names break a tie.
pub fn Farewell.comes_after(self, turn: Integer, name: Str) -> Bool {
  order = @turn.compare(turn)
  order > 0 or (order == 0 and @message.from > name)
}

// The names just before and just after this one, with the last next to the first. That puts the
// leaver's neighbors in a ring, and gives none of them more than two new ones.
pub fn Farewell.beside(self, name: Str) -> (Text, Text)? {
  at = try @neighbors.find(name)
  last = @neighbors.size - 1
  (@neighbors[if at == 0 { last } else { at - 1 }], @neighbors[if at == last { 0 } else { at + 1 }])
}

pub Farewell is Bytes

// These bytes aren't a Message, so a server that isn't a member takes them for silence.
pub fn Farewell.encode(self) -> List<u8> {
  claim Farewell.decode(result) == self

  bytes.encode(self)
}

// Reads what encode wrote, or returns none if the bytes aren't a farewell.
pub fn Farewell.decode(packet: [u8]) -> Farewell? { bytes.try_decode<Farewell>(packet) }
