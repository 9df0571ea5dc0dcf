// What one peer tells another.

import bytes { Bytes }
import ./mass { Mass }
import ./range { Range }

// A message carries everything that its sender has ever handed to its recipient, and not just the
// newest share, so only the latest one has to arrive.
pub data Message {
  from: Text,
  stamp: Stamp,
  to: Text,
  to_run: Int?,  // The recipient's latest run that the sender has heard from, if any.
  total: Mass,
  // Whether the sender had the recipient written off. This has no default, so that a packet from a
  // build that can't cancel its end of an account is refused.
  is_write_off: Bool,
  range: Range,  // Of all the readings that the sender has had or heard of.
}

// Puts one sender's messages in order: by its run, and then by their sequence within that run.
pub data Stamp { run: Int, sequence: Size }

// Whether the total is meant for this run of the recipient.
pub fn Message.is_for_run(self, run: Int) -> Bool { @to_run is none or @to_run == run }

pub Message is Bytes

// The bytes to put on the network. They have no checksum or signature of their own.
pub fn Message.encode(self) -> List<u8> {
  claim Message.decode(result) == self

  bytes.encode(self)
}

// Reads what encode wrote, or returns none if the bytes aren't a message.
pub fn Message.decode(packet: [u8]) -> Message? { bytes.try_decode<Message>(packet) }
