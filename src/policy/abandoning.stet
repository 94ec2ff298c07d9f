// Decides when a running download is dropped. The only other reason is a reply that's refused, or
// that doesn't fit.

part of policy

// A reply can be overdue on a fast connection, and until it begins, the speed may read as 0. So
// a download isn't called late until it has run for a part of the time until its segment plays.
const patience_divisor = 4
const max_patience = 3s

// Whether a download would replace the stored segment that the viewer is about to be shown. Once a
// segment begins, it's too late for that.
pub fn Choice.is_overtaken(self, timeline: Timeline) -> Bool {
  @role is :current and @segment == timeline.current and timeline.quality(@segment) is not none
}

// Whether a download is still of use after a seek. The current video's has to extend the run, or
// replace a part of it that hasn't begun.
pub fn Choice.is_useful(self, timeline: Timeline) -> Bool {
  @role is :next or timeline.first_unopened() <= @segment <= timeline.run_end()
}

// Whether `should_abandon` applies to a download that has run for `age`. This is asked first, since
// an Outlook takes time to make.
pub fn Choice.is_judged(self, age: Duration) -> Bool {
  if @role is :next { return true }

  // A fallback has nothing to give way to, and any other needs time to measure its own speed.
  @purpose is not :fallback and age >= sample_period
}

// Whether to drop a download that has run for `age`, and has `left` to do.
pub fn Outlook.should_abandon(self, running: Choice, left: Work, age: Duration) -> Bool {
  proved require running.is_judged(age)
  proved require running.role is :next or running.segment < @current.video.spans.size

  Choice { role, purpose, segment, quality } = running
  if role is :next { return @should_abandon_ahead() }
  if purpose is :upgrade { return @should_abandon_upgrade(segment, left, age) }
  @should_abandon_fill(segment, quality, @current.timeline.quality(segment - 1), left, age)
}

// Whether the current video needs the connection. A download ahead is never late, as nobody knows
// when the viewer will move on.
fn Outlook.should_abandon_ahead(self) -> Bool {
  not @has_whole_rest and (@buffered == 0s or not @is_safe())
}

// Whether to drop an upgrade that has `left` to do, because it will be late or because the
// connection is needed to keep playback going. `age` is how long it has run.
fn Outlook.should_abandon_upgrade(self, segment: Size, left: Work, age: Duration) -> Bool {
  proved require segment < @current.video.spans.size

  if not (@is_safe() or @has_whole_rest) { return true }
  age >= @patience(segment) and not @connection.can_fetch(left, @time_until(segment))
}

// Whether to drop the download of the next missing segment, which has `left` to do. Being late
// isn't enough: the quality that would be fetched instead has to be able to arrive sooner, after a
// wait of its own. Sizes vary, so that may even be a better one.
fn Outlook.should_abandon_fill(
  self,
  segment: Size,
  quality: Quality,
  previous: Quality?,
  left: Work,
  age: Duration,
) -> Bool {
  proved require segment < @current.video.spans.size

  if quality == 0 or age < @patience(segment) or @is_in_time(left) { return false }

  // While a better quality waits for room, the lowest is still there to fall back on.
  instead = @current.video.size(segment, @fill_quality(segment, previous) else 0)
  @connection.is_sooner(instead, left)
}

fn Outlook.patience(self, segment: Size) -> Duration {
  proved require segment < @current.video.spans.size

  min(@time_until(segment) / patience_divisor, max_patience)
}
