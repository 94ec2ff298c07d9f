// Estimates how long a reply takes to begin, and the speed at which its bytes then flow. Time
// between downloads counts toward neither.

import ./waits { Waits }

// A sample ends after this long, or with its download.
pub const sample_period = 500ms

const window = 8
const short_window = 3

// After this long without a download, the samples say little about a mobile connection.
const stale_after = 4s

data Sample { bytes: Int = 0, time: Duration = 0s }

// A reply has `begun` once its size is given, and is `flowing` once bytes come at a later time.
type Stage = awaited | begun(MonotonicTime) | flowing

// `samples` has the newest first. The open sample began at `since`, and has had `bytes` so far.
pub type Meter {
  samples: [Sample; window] = [Sample {}; window],
  since: MonotonicTime = MonotonicTime.distant_past(),
  pub readonly bytes: Int = 0,
  wait: Duration = 0s,  // The start of the open sample, which is left out of it as a wait.
  replaces_samples: Bool = false,
  waits: Waits = Waits.new(),

  // When the latest download was ordered, and how far its reply has got.
  ordered: MonotonicTime = MonotonicTime.distant_past(),
  stage: Stage = :awaited,
}

pub fn Meter.new() -> Meter { Meter {} }

// Bytes per second, or 0 before the first sample. It's the lower of a long and a short average, so
// it falls quickly and rises slowly.
pub fn Meter.speed(self) -> F64 { min(average(@samples), average(@samples[..short_window])) }

fn average(samples: [Sample]) -> F64 {
  var bytes = 0.0, time = 0s
  for sample in samples {
    bytes += F64(sample.bytes)
    time += sample.time
  }

  // A cached reply can arrive within one tick of the caller's clock.
  bytes / max(time, 1ms).float_seconds()
}

pub fn Meter.usual_wait(self) -> Duration { @waits.usual() }

// How much longer the running download should have to wait for its reply.
pub fn Meter.wait_left(self, now: MonotonicTime) -> Duration {
  if @stage is :awaited { max(@usual_wait() - (now - @ordered), 0s) } else { 0s }
}

// How long the download has taken, if its size was only just given. So if it ends now, it came
// whole.
pub fn Meter.time_if_whole(self, now: MonotonicTime) -> Duration? {
  if @stage is :begun(began) and now <= began { began - @ordered } else { none }
}

// Call this only between downloads.
pub fn Meter.is_stale(self, now: MonotonicTime) -> Bool { @time_after_wait(now) >= stale_after }

// Begins timing a download. Stale samples are kept until there's a new one, as they beat a guess.
pub fn Meter.start(edit self, now: MonotonicTime) {
  @replaces_samples = @replaces_samples or @is_stale(now)
  @since = now
  @bytes = 0
  @wait = 0s
  @ordered = now
  @stage = :awaited
}

// Ends the wait for the download's reply.
pub fn Meter.begin_reply(edit self, now: MonotonicTime) {
  wait = max(now - @ordered, 0s)
  if @waits.is_empty() and @waits.is_overdue(wait) {
    // The first reply was only overdue for want of a usual wait. No sample has any bytes yet.
    @samples = [Sample {}; window]
    @since = @ordered
    @wait = wait
  } else {
    @note_waiting(now)
  }

  @waits.add(wait)
  @stage = :begun(now)
}

// Counts bytes that have arrived. Pass 0 when none have, so that silence is measured too.
pub fn Meter.count(edit self, bytes: Size, now: MonotonicTime) {
  proved require @bytes + bytes <= Int.max_value()
  claim @bytes == old @bytes + bytes or @bytes == 0

  @add_bytes(bytes, now)
  if @stage is :awaited { @note_waiting(now) }
  if @time_after_wait(now) >= sample_period { @end_sample(now) }
}

// Counts a download's last bytes.
pub fn Meter.finish(edit self, bytes: Size, now: MonotonicTime) {
  proved require @bytes + bytes <= Int.max_value()
  claim @bytes == 0

  // If they come with its size, nothing tells the wait from the flow, so it's all taken as flow.
  if @time_if_whole(now) is some(time) { @count_as_flow(time) }
  @add_bytes(bytes, now)
  @end_sample(now)
}

// Counts a download that failed. If it had no reply, then all of its time was silence.
pub fn Meter.break_off(edit self, now: MonotonicTime) {
  if @stage is :awaited { @wait = 0s }
  @end_sample(now)
}

fn Meter.add_bytes(edit self, bytes: Size, now: MonotonicTime) {
  proved require @bytes + bytes <= Int.max_value()

  // Bytes that came with the size flowed before the app read it, so they're given time at the pace
  // of the next ones. Those may be the last few and look slow, so their own time is the limit.
  if @stage is :begun(began) and now > began and bytes > 0 {
    @count_as_flow((now - began) * min(@bytes, bytes) / bytes)
    @stage = :flowing
  }

  @bytes += bytes
}

// Takes time off the end of the reply's wait.
fn Meter.count_as_flow(edit self, time: Duration) {
  @wait = max(@wait - time, 0s)
  @waits.shorten_newest(time)
}

// A wait is left out of the speed until the reply is overdue, and then all of it is silence.
fn Meter.note_waiting(edit self, now: MonotonicTime) {
  @wait = if @waits.is_overdue(now - @ordered) { 0s } else { max(now - @since, 0s) }
}

fn Meter.time_after_wait(self, now: MonotonicTime) -> Duration { now - @since - @wait }

fn Meter.end_sample(edit self, now: MonotonicTime) {
  if replace(edit @replaces_samples, false) { @samples = [Sample {}; window] }
  for at in reverse 1..window { @samples[at] = @samples[at - 1] }

  // Callbacks can report their times slightly out of order.
  time = max(@time_after_wait(now), 0s)
  @samples[0] = Sample { bytes: @bytes, time }
  @since += @wait + time
  @bytes = 0
  @wait = 0s
}
