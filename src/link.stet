// One peer's account of what has passed between it and one neighbor.

import ./mass { Mass }

pub data Link {
  sent: Mass,
  received: Mass,
  last_sequence: Size?,  // That of the newest message from the neighbor, if one has come.
}

pub fn Link.new() -> Link {
  Link { sent: Mass.zero(), received: Mass.zero(), last_sequence: none }
}

// Whether a message with this number is later than every one that has come.
pub fn Link.is_news(self, sequence: Size) -> Bool {
  last = @last_sequence else return true
  sequence > last
}
