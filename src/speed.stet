// Estimates how long a reply's bytes take to begin, and the speed at which they then flow. Time
// between downloads counts toward neither.

import ./speed/samples { Samples, sample_period }
import ./speed/waits { Waits }

// After this long without a download, the samples say little about a mobile connection.
const stale_after = 4s

// An app whose reads are this close together is taken to pass on all that has come.
pub const quick_read = 20ms

// Bytes that are passed on as they come aren't this far apart.
const long_gap = 250ms

pub type BodySize = Size where it > 0

// All of a body's bytes that came at the earliest time that any did.
data FirstBytes { bytes: Int, time: MonotonicTime } where bytes > 0

// A reply has `begun` once its first bytes come, and is `flowing` once their time is known.
type Stage = awaited | sized | begun(FirstBytes) | flowing(Duration)

// A body of this `size` that the app got in one piece, or in a few. Its first piece took `flow`.
pub data Held { size: BodySize, flow: Duration }

// The most that another body's first piece could take on the same connection, even if this one's
// flow was really a wait.
pub fn Held.longest_flow(self, size: Int) -> Duration { @flow * max(size, @size) / @size }

pub type Meter {
  pub readonly samples: Samples = Samples.new(),
  waits: Waits = Waits.new(),

  // The last body to be measured, if it was held. The next is then expected to be too.
  pub readonly held: Held? = none,

  // The latest download. Its `size` is an estimate until that's given, at `sized`.
  ordered: MonotonicTime = MonotonicTime.distant_past(),
  sized: MonotonicTime = MonotonicTime.distant_past(),
  size: BodySize = 1,
  heard: MonotonicTime = MonotonicTime.distant_past(),  // When its latest bytes came.
  stage: Stage = :awaited,
}

pub fn Meter.new() -> Meter { Meter {} }

// Bytes per second, or 0 before the first sample.
pub fn Meter.speed(self) -> F64 { @samples.speed() }

pub fn Meter.usual_wait(self) -> Duration { @waits.usual() }

// How much longer the running download should have to wait for its bytes to flow. It's negative if
// they should have been flowing unseen, as those of a held body do.
pub fn Meter.wait_left(self, now: MonotonicTime) -> Duration {
  left = @usual_wait() - (now - @ordered)
  match @stage {
    :awaited if @held is not none => left
    :sized if @held is not none => min(left, @sized - now)
    :awaited | :sized => max(left, 0s)
    :begun(_) | :flowing(_) => if @is_between_pieces(now) { @heard - now } else { 0s }
  }
}

// Call this only between downloads.
pub fn Meter.is_stale(self, now: MonotonicTime) -> Bool { @samples.open_time(now) >= stale_after }

// Begins timing a download.
pub fn Meter.start(edit self, size: BodySize, now: MonotonicTime) {
  if @is_stale(now) { @samples.doubt() }
  @samples.open(now)
  @ordered = now
  @size = size
  @stage = :awaited
}

pub fn Meter.note_size(edit self, size: BodySize, now: MonotonicTime) {
  @size = size
  @sized = now
  @stage = :sized
}

// Counts bytes that have arrived. Pass 0 when none have, so that silence is measured too.
pub fn Meter.count(edit self, bytes: Size, now: MonotonicTime) {
  proved require @samples.bytes >= 0 and @samples.bytes + bytes <= Int.max_value()
  claim @samples.bytes == old @samples.bytes + bytes or @samples.bytes == 0

  @add_bytes(bytes, now)
  if @stage is :awaited | :sized { @note_waiting(now) }
  if bytes == 0 and @is_between_pieces(now) { return }
  if @stage is :begun(first) {
    // The bytes that follow will show when the first began to flow.
    start = @flow_start(first)
    if now - first.time < long_gap or now - start < sample_period { return }

    // Until a first reply has shown whether bodies are held, a second piece is given its time too.
    if @waits.is_empty() and bytes == 0 and now - @heard < (@heard - start) * 2 { return }
    @end_wait(first, start)
  }

  if @samples.open_time(now) >= sample_period { @samples.close(now) }
}

// Counts a download's last bytes.
pub fn Meter.finish(edit self, bytes: Size, now: MonotonicTime) {
  proved require @samples.bytes >= 0 and @samples.bytes + bytes <= Int.max_value()
  claim @samples.bytes == 0

  @add_bytes(bytes, now)
  :begun(first) = @stage else return @samples.close(now)
  rest = @samples.bytes - first.bytes
  @end_wait(first, @flow_start(first))
  @samples.close(now)

  // A silence, most of the body and then a little more may be early headers on a fast connection,
  // or a block on a slow one. So the sample only lasts until there's another, and the body counts
  // as held, which keeps the next download to what would be in time on the slow reading too.
  if 0 < rest < first.bytes and first.time - @sized > quick_read {
    @held = Held { size: @size, flow: now - @sized }
    @samples.doubt()
  }
}

// Counts a download that failed. If none of its bytes came, then all of its time was silence.
pub fn Meter.break_off(edit self, now: MonotonicTime) {
  if @stage is :awaited | :sized { @samples.leave_out_nothing() }
  if @stage is :begun(first) { @end_wait(first, @flow_start(first)) }
  @samples.close(now)
}

fn Meter.add_bytes(edit self, bytes: Size, now: MonotonicTime) {
  proved require @samples.bytes >= 0 and @samples.bytes + bytes <= Int.max_value()

  if bytes == 0 { return }
  @samples.add_bytes(bytes)
  @heard = now
  if @stage is :sized or (@stage is :begun(first) and now <= first.time) {
    @stage = :begun(FirstBytes { bytes: @samples.bytes, time: now })
  }
}

// The first bytes flowed before the app read them, so they're given time at the pace of the rest.
fn Meter.flow_start(self, first: FirstBytes) -> MonotonicTime {
  // With no others to go by, as for a body in one piece, they flowed from as early as can be.
  is_after_size = first.time > @sized
  earliest = if is_after_size { @sized } else { @ordered }
  if @samples.bytes <= first.bytes { return earliest }
  (rest, time) = (@samples.bytes - first.bytes, @heard - first.time)

  // Those may be the last few and look slow, so their own time is the limit. But an app that's
  // slow to read again may be waiting for blocks to fill, above all if it had the size before.
  is_in_blocks = time > if is_after_size { quick_read } else { long_gap }
  bytes = if is_in_blocks { first.bytes } else { min(first.bytes, rest) }
  max(first.time - time * bytes / rest, earliest)
}

// Ends the reply's wait, now that it's known when its bytes began to flow.
fn Meter.end_wait(edit self, first: FirstBytes, flowed_from: MonotonicTime) {
  end = max(flowed_from, @ordered)
  wait = end - @ordered
  is_overdue = @waits.is_overdue(wait)
  if @samples.since > end or (is_overdue and @waits.is_empty()) {
    // What was sampled as silence was really flow, or only overdue for want of a usual wait.
    @samples.retake_from(@ordered)
    @samples.leave_out_until(end)
  } else if is_overdue {
    @samples.leave_out_nothing()
  } else {
    @samples.leave_out_until(end)
  }

  @waits.add(wait)
  flow = max(first.time - end, 0s)
  is_held = flow >= long_gap or first.bytes == @size
  @held = if is_held { Held { size: @size, flow } } else { none }
  @stage = :flowing(flow)
}

// Whether a body's next piece isn't overdue yet, so that the time since the last isn't silence.
fn Meter.is_between_pieces(self, now: MonotonicTime) -> Bool {
  piece = match @stage {
    :awaited | :sized => 0s
    :begun(_) => @held?.longest_flow(@size) else 0s
    :flowing(flow) => flow
  }

  piece > quick_read and now - @heard < piece * 2
}

// A wait is left out of the speed until the reply is overdue, and then all of it is silence. Like
// the usual wait, the flow of a held body's first piece may take twice its time.
fn Meter.note_waiting(edit self, now: MonotonicTime) {
  unseen = @held?.longest_flow(@size) else 0s
  is_overdue = @waits.is_overdue(now - @ordered - unseen * 2)
  if is_overdue { @samples.leave_out_nothing() } else { @samples.leave_out_until(now) }

  // Such a body has had long enough, so the signal is taken as lost at once.
  if is_overdue and @held is not none { @samples.doubt() }
}
