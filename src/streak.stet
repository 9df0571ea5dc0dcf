// Tracks how long a peer and its neighbors have agreed on one figure.

// `length` shares in a row have been close to `level`, and each left the estimate close to it too.
// Comparing with a fixed level, and not with the previous estimate, is what catches a slow drift.
pub type Streak { pub readonly level: F64?, pub readonly length: Size }

pub fn Streak.new() -> Streak { Streak { level: none, length: 0 } }

// Notes the average of a share that arrived, and the peer's own average with that share folded in.
// Either is none if it had no weight.
pub fn Streak.observe(edit self, offered: F64?, own: F64?, tolerance: F64) {
  if @is_near(offered, tolerance) and @is_near(own, tolerance) {
    @length += 1
  } else {
    @level = own
    @length = 0
  }
}

pub fn Streak.is_near(self, average: F64?, tolerance: F64) -> Bool {
  average is some(figure) and @level is some(level) and (figure - level).abs() <= tolerance
}
