// Guesses whether the app holds bodies back, and passes them on in one piece or a few. The bytes of
// such a body flow unseen, so a time with none doesn't mean that the signal is lost.

import ./timing { BodySize, FirstBytes, Timing, long_gap, quick_read }

// A held body of this `size`, whose first piece took `flow`.
pub data Held { size: BodySize, flow: Duration }

// The most that another body's first piece could take on the same connection, even if this one's
// flow was really a wait.
pub fn Held.longest_flow(self, size: Int) -> Duration { @flow * max(size, @size) / @size }

// `last` is the last body to be measured, if it was held. The next is then expected to be too.
pub type Holding { pub readonly last: Held? = none }

pub fn Holding.new() -> Holding { Holding {} }

// Judges a reply whose first bytes flowed for `flow`.
pub fn Holding.judge(edit self, reply: Timing, first: FirstBytes, flow: Duration) {
  @last = if has_two_readings(reply, first) {
    // This keeps the next download to what would be in time on the slow reading too.
    Held { size: reply.size, flow: reply.heard - reply.sized }
  } else if flow >= long_gap or first.bytes == reply.size {
    Held { size: reply.size, flow }
  } else {
    none
  }
}

// Whether a whole body came as a silence, most of its bytes and then a little more. That may be
// early headers on a fast connection, or a block on a slow one.
pub fn has_two_readings(reply: Timing, first: FirstBytes) -> Bool {
  reply.received == reply.size
    and 0 < reply.received - first.bytes < first.bytes
    and first.time - reply.sized > quick_read
}

// The most that a reply's first piece should flow for.
pub fn Holding.first_piece(self, reply: Timing) -> Duration {
  @last?.longest_flow(reply.size) else 0s
}

// Whether a body's next piece isn't overdue yet, so that the time since the last isn't silence.
pub fn Holding.is_between_pieces(self, reply: Timing, now: MonotonicTime) -> Bool {
  piece = match reply.stage {
    :awaited | :sized => 0s
    :begun(_) => @first_piece(reply)
    :flowing(flow) => flow
  }

  piece > quick_read and now - reply.heard < piece * 2
}
