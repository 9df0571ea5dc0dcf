// What one peer tells another.

import bytes { Bytes }
import ./mass { Mass }

// A message carries everything that its sender has ever handed to its recipient, and not just the
// newest share, so only the latest one has to arrive.
pub data Message {
  from: Text,
  to: Text,
  sequence: Size,  // A sender's later messages have higher numbers.
  total: Mass,
}

pub Message is Bytes

// The bytes to put on the network. They have no checksum or signature of their own.
pub fn Message.encode(self) -> List<u8> { bytes.encode(self) }

// Reads what encode wrote, or returns none if the bytes aren't a message.
pub fn Message.decode(packet: [u8]) -> Message? { bytes.try_decode<Message>(packet) }
