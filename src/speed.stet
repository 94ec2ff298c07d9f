// Estimates how long a reply's bytes take to begin, and the speed at which they then flow. It
// decides what each stretch of a download's time counts as: a wait, flow or silence. Time between
// downloads counts as none of them.

import ./connection { Connection }
import ./speed/held { Holding, has_two_readings }
import ./speed/samples { Samples, sample_period }
import ./speed/timing { BodySize, FirstBytes, Timing }
import ./speed/waits { Waits }

// After this long without a download, the samples say little about a mobile connection.
const stale_after = 4s

pub type Meter {
  samples: Samples = Samples.new(),
  past_waits: Waits = Waits.new(),
  holding: Holding = Holding.new(),
  reply: Timing = Timing.new(1, MonotonicTime.distant_past()),  // The latest download's.
}
  // The open sample is a part of the reply, so it can't overflow.
  claim 0 <= @samples.bytes <= @reply.received

pub fn Meter.new() -> Meter { Meter {} }

// Bytes per second, or 0 before the first sample.
fn Meter.speed(self) -> F64 { @samples.speed() }

fn Meter.usual_wait(self) -> Duration { @past_waits.usual() }

pub fn Meter.connection(self) -> Connection {
  Connection { speed: @speed(), usual_wait: @usual_wait(), held: @holding.last }
}

// The latest download's bytes so far.
pub spec fn Meter.received(self) -> Int { @reply.received }

// When the bytes that the running download still lacks are taken to begin flowing. That's in the
// past if they should have been flowing unseen, as those of a held body do.
pub fn Meter.rest_flows_from(self, now: MonotonicTime) -> MonotonicTime {
  if not @reply.is_waiting() {
    return if @holding.is_between_pieces(@reply, now) { @reply.heard } else { now }
  }

  usual_start = @reply.ordered + @usual_wait()
  if @holding.last is none { return max(usual_start, now) }
  if @reply.stage is :sized { min(usual_start, @reply.sized) } else { usual_start }
}

// Call this only between downloads.
pub fn Meter.is_stale(self, now: MonotonicTime) -> Bool { @samples.open_time(now) >= stale_after }

// Begins timing a download, whose `size` may be an estimate.
pub fn Meter.start(edit self, size: BodySize, now: MonotonicTime) {
  if @is_stale(now) { @samples.doubt() }
  @samples.open(now)
  @reply = Timing.new(size, now)
}

pub fn Meter.note_size(edit self, size: BodySize, now: MonotonicTime) {
  @reply.note_size(size, now)
}

// Counts bytes that have arrived, but not a download's last.
pub fn Meter.note_bytes(edit self, bytes: BodySize, now: MonotonicTime) {
  proved require @received() + bytes <= 1 << 56
  claim @received() == (old self).received() + bytes
  claim @samples.bytes == old @samples.bytes + bytes or @samples.bytes == 0

  @add_bytes(bytes, now)
  @end_sample_if_due(now)
}

// Counts time in which no more bytes have arrived.
pub fn Meter.note_silence(edit self, now: MonotonicTime) {
  claim @received() == (old self).received()
  claim @samples.bytes == old @samples.bytes or @samples.bytes == 0

  if @reply.is_waiting() { @keep_waiting(now) }
  if not @expects_piece(now) { @end_sample_if_due(now) }
}

// Counts a download's last bytes.
pub fn Meter.finish(edit self, bytes: Size, now: MonotonicTime) {
  proved require @received() + bytes <= 1 << 56
  claim @received() == (old self).received() + bytes and @samples.bytes == 0

  @add_bytes(bytes, now)
  :begun(first) = @reply.stage else return @samples.close(now)
  @end_wait(first)
  @samples.close(now)

  // That sample took the fast reading, so it only lasts until there's another.
  if has_two_readings(@reply, first) { @samples.doubt() }
}

// Counts a download that failed. If none of its bytes came, then all of its time was silence.
pub fn Meter.break_off(edit self, now: MonotonicTime) {
  if @reply.is_waiting() { @samples.leave_out_nothing() }
  if @reply.stage is :begun(first) { @end_wait(first) }
  @samples.close(now)
}

fn Meter.add_bytes(edit self, bytes: Size, now: MonotonicTime) {
  proved require @received() + bytes <= 1 << 56

  @reply.add_bytes(bytes, now)
  @samples.add_bytes(bytes)
}

// A wait is left out of the speed until the reply is overdue, and then all of it is silence. Like
// the usual wait, the flow of a held body's first piece may take twice its time.
fn Meter.keep_waiting(edit self, now: MonotonicTime) {
  waited = now - @reply.ordered - @holding.first_piece(@reply) * 2
  if not @past_waits.is_overdue(waited) { return @samples.leave_out_until(now) }
  @samples.leave_out_nothing()

  // A held body has had long enough, so the signal is taken as lost at once.
  if @holding.last is not none { @samples.doubt() }
}

// Whether a body's next piece may still be on its way. Until a first reply has shown whether bodies
// are held, its second piece is given its time too.
fn Meter.expects_piece(self, now: MonotonicTime) -> Bool {
  if @holding.is_between_pieces(@reply, now) { return true }
  @past_waits.is_empty() and @reply.stage is :begun(first) and not @reply.has_gone_quiet(first, now)
}

// The sample with a reply's first bytes stays open until it's known when they began to flow.
fn Meter.end_sample_if_due(edit self, now: MonotonicTime) {
  if @reply.stage is :begun(first) {
    if not @reply.has_shown_pace(first, now) { return }
    @end_wait(first)
  }

  if @samples.open_time(now) >= sample_period { @samples.close(now) }
}

// Divides the time until a reply's first bytes into its wait and their flow, and learns from each.
fn Meter.end_wait(edit self, first: FirstBytes) {
  (end, flow) = @reply.end_wait(first)
  wait = end - @reply.ordered
  is_overdue = @past_waits.is_overdue(wait)
  if @samples.since > end or (is_overdue and @past_waits.is_empty()) {
    // What was sampled as silence was really flow, or only overdue for want of a usual wait.
    @samples.retake_from(@reply.ordered)
    @samples.leave_out_until(end)
  } else if is_overdue {
    @samples.leave_out_nothing()
  } else {
    @samples.leave_out_until(end)
  }

  @past_waits.add(wait)
  @holding.judge(@reply, first, flow)
}
