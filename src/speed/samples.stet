// Averages the latest samples of how fast bytes came.

// A sample ends after this long, or with its download.
pub const sample_period = 500ms

const window = 8
const short_window = 3

data Sample { bytes: Int = 0, time: Duration = 0s }

pub type Samples {
  closed: [Sample; window] = [Sample {}; window],  // The newest is first.
  are_doubted: Bool = false,

  // The open sample began at `since`, and has had `bytes` so far. Its first `left_out` isn't timed.
  pub readonly since: MonotonicTime = MonotonicTime.distant_past(),
  pub readonly bytes: Int = 0,
  left_out: Duration = 0s,
}

pub fn Samples.new() -> Samples { Samples {} }

// Bytes per second, or 0 before the first sample. It's the lower of a long and a short average, so
// it falls quickly and rises slowly.
pub fn Samples.speed(self) -> F64 { min(average(@closed), average(@closed[..short_window])) }

fn average(samples: [Sample]) -> F64 {
  var bytes = 0.0, time = 0s
  for sample in samples {
    bytes += F64(sample.bytes)
    time += sample.time
  }

  // A cached reply can arrive within one tick of the caller's clock.
  bytes / max(time, 1ms).float_seconds()
}

// Has the next sample to close replace all the others. They're kept until then, as they beat a
// guess.
pub fn Samples.doubt(edit self) { @are_doubted = true }

// Begins a sample, and forgets the one that was open.
pub fn Samples.open(edit self, now: MonotonicTime) {
  @since = now
  @bytes = 0
  @left_out = 0s
}

// Moves the open sample's start back, over time that the closed ones misread.
pub fn Samples.retake_from(edit self, start: MonotonicTime) {
  @doubt()
  @since = start
}

pub fn Samples.add_bytes(edit self, bytes: Size) {
  proved require @bytes + bytes <= Int.max_value()

  @bytes += bytes
}

pub fn Samples.leave_out_until(edit self, end: MonotonicTime) { @left_out = max(end - @since, 0s) }

pub fn Samples.leave_out_nothing(edit self) { @left_out = 0s }

// How long the open sample has been timed for.
pub fn Samples.open_time(self, now: MonotonicTime) -> Duration { now - @since - @left_out }

// Ends the open sample, and begins the next.
pub fn Samples.close(edit self, now: MonotonicTime) {
  if replace(edit @are_doubted, false) { @closed = [Sample {}; window] }
  for at in reverse 1..window { @closed[at] = @closed[at - 1] }

  // Callbacks can report their times slightly out of order.
  time = max(@open_time(now), 0s)
  @closed[0] = Sample { bytes: @bytes, time }
  @open(@since + (@left_out + time))
}
