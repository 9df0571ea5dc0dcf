// One peer's account of what has passed between it and one neighbor.

import ./mass { Mass }

pub data Link {
  sent: Mass,
  received: Mass,
  last_sequence: Size?,  // That of the newest message from the neighbor, if one has come.
  // The totals are kept while the neighbor is written off, since it may turn out to be alive.
  is_written_off: Bool = false,
}

pub fn Link.new() -> Link {
  Link { sent: Mass.zero(), received: Mass.zero(), last_sequence: none }
}

// Whether a message with this number is later than every one that has come.
pub fn Link.is_news(self, sequence: Size) -> Bool {
  last = @last_sequence else return true
  sequence > last
}

// What the peer has gained by this link, which is negative if it has sent more than it received.
pub fn Link.balance(self) -> Mass {
  if @is_written_off { Mass.zero() } else { @received.minus(@sent) }
}
