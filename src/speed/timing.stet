// Times one reply, and works out when its wait ended and its bytes began to flow.

import ./samples { sample_period }

// An app whose reads are this close together is taken to pass on all that has come.
pub const quick_read = 20ms

// Bytes that are passed on as they come aren't this far apart.
pub const long_gap = 250ms

pub type BodySize = Size where it > 0

// All of a body's bytes that came at the earliest time that any did.
pub data FirstBytes { bytes: Size, time: MonotonicTime }

// A reply has `begun` once its first bytes come, and is `flowing` once it's known how long they
// flowed for.
pub type Stage = awaited | sized | begun(FirstBytes) | flowing(Duration)

pub type Timing {
  pub readonly stage: Stage = :awaited,
  pub readonly ordered: MonotonicTime,

  // The size is an estimate until it's given, at `sized`.
  pub readonly size: BodySize,
  pub readonly sized: MonotonicTime,

  // The latest of the bytes that have been received came at `heard`.
  pub readonly received: Size = 0,
  pub readonly heard: MonotonicTime,
}

pub fn Timing.new(size: BodySize, now: MonotonicTime) -> Timing {
  Timing { ordered: now, size, sized: now, heard: now }
}

// Whether none of the body has come.
pub fn Timing.is_waiting(self) -> Bool { @stage is :awaited | :sized }

pub fn Timing.note_size(edit self, size: BodySize, now: MonotonicTime) {
  @size = size
  @sized = now
  @stage = :sized
}

pub fn Timing.add_bytes(edit self, bytes: Size, now: MonotonicTime) {
  proved require @received + bytes <= 1 << 56

  @received += bytes
  @heard = now
  if @stage is :sized or (@stage is :begun(first) and now <= first.time) {
    @stage = :begun(FirstBytes { bytes: @received, time: now })
  }
}

// Whether the bytes that follow the first have had time to show their pace.
pub fn Timing.has_shown_pace(self, first: FirstBytes, now: MonotonicTime) -> Bool {
  now - first.time >= long_gap and now - @flow_start(first) >= sample_period
}

// Whether the next bytes have had twice the time that all those so far flowed for.
pub fn Timing.has_gone_quiet(self, first: FirstBytes, now: MonotonicTime) -> Bool {
  now - @heard >= (@heard - @flow_start(first)) * 2
}

// Settles when the wait ended, and returns that time and how long the first bytes then flowed for.
pub fn Timing.end_wait(edit self, first: FirstBytes) -> (MonotonicTime, Duration) {
  end = max(@flow_start(first), @ordered)
  flow = max(first.time - end, 0s)
  @stage = :flowing(flow)
  (end, flow)
}

// The first bytes flowed before the app read them, so they're given time at the pace of the rest.
fn Timing.flow_start(self, first: FirstBytes) -> MonotonicTime {
  // With no others to go by, as for a body in one piece, they flowed from as early as can be.
  is_after_size = first.time > @sized
  earliest = if is_after_size { @sized } else { @ordered }
  if @received <= first.bytes { return earliest }
  (rest, time) = (@received - first.bytes, @heard - first.time)

  // Those may be the last few and look slow, so their own time is the limit. But an app that's
  // slow to read again may be waiting for blocks to fill, above all if it had the size before.
  is_in_blocks = time > if is_after_size { quick_read } else { long_gap }
  bytes = if is_in_blocks { first.bytes } else { min(first.bytes, rest) }
  max(first.time - time * bytes / rest, earliest)
}
