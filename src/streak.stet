// Tracks how long a peer and its neighbors have agreed on one figure.

import ./mass { Mass }

// `length` shares in a row have been close to `level`, and each left the estimate close to it too.
// Comparing with a fixed level, and not with the previous estimate, is what catches a slow drift.
pub type Streak { pub readonly level: F64?, pub readonly length: Size }

pub fn Streak.new() -> Streak { Streak { level: none, length: 0 } }

// Whether a share is big enough to agree or disagree. The last shares of a peer that's running out
// of weight are mostly rounding, so their averages stray however well that peer agrees.
pub fn Streak.can_judge(self, share: Mass) -> Bool {
  not share.is_zero() and not (@level is some(level) and share.is_sliver_of(level))
}

// Notes the average of a share that arrived, and the peer's own average with that share folded in.
// Either is none if it had no weight.
pub fn Streak.observe(edit self, offered: F64?, own: F64?, tolerance: F64) {
  if @is_near(offered, tolerance) and @is_near(own, tolerance) {
    @length += 1
  } else {
    @level = own
    @length = 0
  }
}

pub fn Streak.is_near(self, average: F64?, tolerance: F64) -> Bool {
  average is some(figure) and @level is some(level) and (figure - level).abs() <= tolerance
}
