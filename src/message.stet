// What one peer tells another.

import ./mass { Mass }

// A message carries everything that its sender has ever handed to its recipient, and not just the
// newest share, so only the latest one has to arrive.
pub data Message {
  from: Text,
  to: Text,
  sequence: Size,  // A sender's later messages have higher numbers.
  total: Mass,
}
