// One peer's account of what has passed between it and one neighbor.

import ./mass { Mass, Part }
import ./message { Message, Stamp }

pub data Link {
  sent: Mass,
  received: Mass,
  latest: Stamp?,  // That of the newest message from the neighbor, if one has come.
  is_written_off: Bool = false,  // This peer has written the neighbor off.
  is_written_off_by_neighbor: Bool = false,  // So the neighbor's newest message said.
}

pub fn Link.new() -> Link {
  Link { sent: Mass.zero(), received: Mass.zero(), latest: none }
}

// A write-off by either end cancels the account. Its totals are kept, since the link may heal.
pub fn Link.is_cancelled(self) -> Bool { @is_written_off or @is_written_off_by_neighbor }

// Whether a message with this stamp is later than every one that has come.
pub fn Link.is_news(self, stamp: Stamp) -> Bool {
  latest = @latest else return true
  stamp.run > latest.run or (stamp.run == latest.run and stamp.sequence > latest.sequence)
}

// Whether a message that's news shows that the neighbor has restarted.
fn Link.shows_restart(self, message: Message) -> Bool {
  @latest is some(latest) and latest.run != message.stamp.run
}

// What a message that's news hands over, and no earlier one did, to a peer that's in this run. The
// balance changes by more than this if the message also cancels an account or ends a write-off.
pub fn Link.share_in(self, message: Message, run: Int) -> Mass {
  spec is_for_this_run = message.to_run is none or message.to_run == run
  spec is_from_same_run = @latest is none or @latest?.run == message.stamp.run

  claim every part: Part {
    result.steps(part)
      == if not is_for_this_run {
        0
      } else if is_from_same_run {
        message.total.steps(part) - @received.steps(part)
      } else {
        message.total.steps(part)
      }
  }

  if not message.is_for_run(run) { return Mass.zero() }
  if @shows_restart(message) { message.total } else { message.total.minus(@received) }
}

// Brings the account up to date with a message that's news, for a peer that's in this run.
pub fn Link.accept(edit self, message: Message, run: Int) {
  // A neighbor that has restarted has lost what it was sent, so the account starts again. Otherwise
  // its new run would be handed the whole history of the link in one share.
  if @shows_restart(message) { @sent = Mass.zero() }

  // In the same way, the sender will take back a total that was meant for this peer's earlier run.
  @received = if message.is_for_run(run) { message.total } else { Mass.zero() }
  @latest = message.stamp
  @is_written_off = false

  // This goes for any run of this peer, since a neighbor that can't hear it never learns of a
  // restart.
  @is_written_off_by_neighbor = message.is_write_off
}

// What the peer has gained by this link, which is negative if it has sent more than it received.
pub fn Link.balance(self) -> Mass {
  if @is_cancelled() { Mass.zero() } else { @received.minus(@sent) }
}

// What claims count as sent and as received. Nothing counts in an account that's cancelled.
pub spec fn Link.steps_sent(self, part: Part) -> Int {
  if @is_cancelled() { 0 } else { @sent.steps(part) }
}

pub spec fn Link.steps_received(self, part: Part) -> Int {
  if @is_cancelled() { 0 } else { @received.steps(part) }
}

pub spec fn Link.steps_gained(self, part: Part) -> Int { @steps_received(part) - @steps_sent(part) }
