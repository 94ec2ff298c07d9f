// Estimates the connection's speed from the last few seconds of downloading. Time between downloads
// doesn't count, but a wait for a reply does, since the next download will have one too.

// A sample ends after this long, or with its download.
pub const sample_period = 500ms

const window = 8
const short_window = 3

// After this long without a download, the samples say little about a mobile connection.
const stale_after = 4s

data Sample { bytes: Int = 0, time: Duration = 0s }

// `samples` has the newest first. The open sample began at `since`, and has had `bytes` so far.
pub type Meter {
  samples: [Sample; window] = [Sample {}; window],
  since: MonotonicTime = MonotonicTime.distant_past(),
  pub readonly bytes: Int = 0,
  replaces_samples: Bool = false,
}

pub fn Meter.new() -> Meter { Meter {} }

// Bytes per second, or 0 before the first sample. It's the lower of a long and a short average, so
// it falls quickly and rises slowly.
pub fn Meter.speed(self) -> F64 { min(average(@samples), average(@samples[..short_window])) }

fn average(samples: [Sample]) -> F64 {
  var bytes = 0.0, time = 0s
  for sample in samples {
    bytes += F64(sample.bytes)
    time += sample.time
  }

  // A cached reply can arrive within one tick of the caller's clock.
  bytes / max(time, 1ms).float_seconds()
}

// Call this only between downloads.
pub fn Meter.is_stale(self, now: MonotonicTime) -> Bool { now - @since >= stale_after }

// Begins timing a download. Stale samples are kept until there's a new one, as they beat a guess.
pub fn Meter.start(edit self, now: MonotonicTime) {
  @replaces_samples = @replaces_samples or @is_stale(now)
  @since = now
  @bytes = 0
}

// Counts bytes that have arrived. Pass 0 when none have, so that silence is measured too.
pub fn Meter.count(edit self, bytes: Size, now: MonotonicTime) {
  proved require @bytes + bytes <= Int.max_value()

  @bytes += bytes
  if now - @since >= sample_period { @end_sample(now) }
}

// Counts a download's last bytes.
pub fn Meter.finish(edit self, bytes: Size, now: MonotonicTime) {
  proved require @bytes + bytes <= Int.max_value()

  @bytes += bytes
  @end_sample(now)
}

fn Meter.end_sample(edit self, now: MonotonicTime) {
  if replace(edit @replaces_samples, false) { @samples = [Sample {}; window] }
  for at in reverse 1..window { @samples[at] = @samples[at - 1] }

  // Callbacks can report their times slightly out of order.
  end = max(now, @since)
  @samples[0] = Sample { bytes: @bytes, time: end - @since }
  @since = end
  @bytes = 0
}
