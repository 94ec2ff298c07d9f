// Chooses the downloads of the video that's being watched.

part of policy

// An upgrade that misses its segment is wasted, so it has to be expected this many times sooner.
const upgrade_margin = 2

// A probe's speed is unknown, so it's only tried on a segment that's at least this far ahead.
const probe_lead = 4s

// What to download of the current video. Upgrades come first, as they only use time that's spare.
fn Outlook.choose_current(self) -> Choice? {
  proved require @has_whole_rest == @current.timeline.has_whole_rest()
  claim if result is some(choice) {
    choice.role is :current
      and @current.video.has(choice.segment, choice.quality)
      and not @current.timeline.is_showing(choice.segment)
  }

  claim if result is some(choice) {
    if @current.timeline.quality(choice.segment) is some(stored) {
      choice.purpose is :upgrade and choice.quality > stored and @buffered >= @budget.safety_level
    } else {
      choice.purpose is not :upgrade and choice.segment == @current.timeline.run_end()
    }
  }

  // An empty buffer, which has all the memory to use, never waits.
  claim if @buffered == 0s
      and @budget.full_level > 0s
      and @room == @budget.memory
      and not @has_whole_rest {
    result is not none
  }

  // A missing segment falls back when that's due and has room, whatever the speed, and only then.
  claim if result is some(choice) {
    (choice.purpose is :fallback)
        == (@current.timeline.quality(choice.segment) is none
          and @is_fallback_due(choice.segment)
          and @current.video.size(choice.segment, 1) <= @room)
      and if choice.purpose is :fallback { choice.quality == 1 }
  }

  if @is_safe() and @choose_upgrade() is some(upgrade) { return upgrade }
  if @has_whole_rest {
    return if @is_safe() and @is_probe_due { @choose_probe() } else { none }
  }

  if @buffered >= @budget.full_level { return none }
  segment = @current.timeline.run_end()
  @choose_fill(segment, @current.timeline.quality(segment - 1))
}

// How to fetch the next missing segment, or none if it's better to wait for room. `previous` is the
// quality of the segment before it.
fn Outlook.choose_fill(self, segment: Size, previous: Quality?) -> Choice? {
  proved require segment < @current.video.spans.size

  if @is_fallback_due(segment) {
    if @current.video.size(segment, fallback_quality) <= @room {
      return Choice { purpose: :fallback, segment, quality: fallback_quality }
    }

    // As for any new segment, a safe buffer waits for room, and a low one takes what fits.
    if @is_safe() { return none }
  }

  Choice { purpose: :fill, segment, quality: try @fill_quality(segment, previous) }
}

fn Outlook.is_fallback_due(self, segment: Size) -> Bool {
  proved require segment < @current.video.spans.size

  @current.failures.has_earned_fallback(segment)
    and fallback_quality < @current.video.bitrates.size
    and can_use(@current, @budget, segment, fallback_quality)
}

// The quality for the next missing segment, or none if it's better to wait for room. `previous` is
// the quality of the segment before it.
fn Outlook.fill_quality(self, segment: Size, previous: Quality?) -> Quality? {
  proved require segment < @current.video.spans.size

  for quality in reverse 1..@current.video.bitrates.size {
    // A deep buffer can hold a quality that it wouldn't step up to, so the picture doesn't flicker.
    is_step_up = previous is some(before) and quality > before
    share = if is_step_up { min(@share(), steady_share) } else { @share() }
    work = @new_download(segment, quality)
    if not @can_sustain(segment, quality, share) or not @is_in_time(work) { continue }
    if @may_be_late(work) { continue }
    if work.bytes <= @room { return quality }

    // Playback will soon free some memory, and there's time to wait for it.
    if @is_safe() { return none }
  }

  // With nothing buffered, waiting would free no memory, and the size may only be an estimate.
  if @current.video.size(segment, 0) <= @room or @buffered == 0s { 0 } else { none }
}

fn Outlook.share(self) -> F64 {
  if not @is_safe() {
    return blend(empty_share, steady_share, @buffered, @budget.safety_level)
  }

  blend(
    steady_share,
    full_share,
    @buffered - @budget.safety_level,
    @budget.full_level - @budget.safety_level,
  )
}

fn blend(low: F64, high: F64, part: Duration, whole: Duration) -> F64 {
  low + (high - low) * min(part, whole).float_seconds() / whole.float_seconds()
}

// The speed is unsure after a held body, so the next has to be in time at its longest too.
fn Outlook.may_be_late(self, work: Work) -> Bool {
  last = @connection.held else return false

  // Its size may have been read a little after it began to flow.
  blurred = Held { ..last, flow: last.flow + quick_read }
  work.wait + blurred.longest_flow(work.bytes) > @time_left()
}

// The nearest segment that there's time to upgrade.
fn Outlook.choose_upgrade(self) -> Choice? {
  for segment in @current.timeline.first_unopened()..@current.timeline.run_end() {
    if @current.timeline.quality(segment) is some(stored)
        and @upgrade_quality(segment, stored) is some(quality) {
      return Choice { purpose: :upgrade, segment, quality }
    }
  }

  none
}

// The best quality that beats the stored one, and that the connection can sustain and deliver in
// time. If that needs more buffer or room, it waits for them, since settling for less could mean
// paying for the segment a third time.
fn Outlook.upgrade_quality(self, segment: Size, stored: Quality) -> Quality? {
  proved require segment < @current.video.spans.size

  for quality in reverse stored + 1..@current.video.bitrates.size {
    if not @can_sustain(segment, quality, steady_share) { continue }
    work = @new_download(segment, quality)
    if not @connection.can_fetch(work, @time_until(segment) / upgrade_margin) { continue }
    stays_safe = @has_whole_rest or @connection.can_fetch(work, @buffered - @budget.safety_level)
    return if stays_safe and work.bytes <= @room { quality } else { none }
  }

  none
}

// Once the rest of a video is stored, no download is left to show that the connection has improved.
// So this tries one step up for the poorest segment, and among equals the one with the most time.
fn Outlook.choose_probe(self) -> Choice? {
  claim if result is some(probe) {
    @current.timeline.first_unopened() <= probe.segment < @current.timeline.run_end()
      and @may_probe(probe.segment, probe.quality)
  }

  claim every segment in @current.timeline.first_unopened()..@current.timeline.run_end() {
    every quality: Quality {
      if @may_probe(segment, quality) {
        result is some(probe)
          and (probe.quality < quality or (probe.quality == quality and probe.segment >= segment))
      }
    }
  }

  var best: Choice? = none
  for segment in @current.timeline.first_unopened()..@current.timeline.run_end() {
    quality = (@current.timeline.quality(segment) else continue) + 1
    if quality == @current.video.bitrates.size or @time_until(segment) < probe_lead { continue }
    if not can_use(@current, @budget, segment, quality)
        or @current.video.size(segment, quality) > @room {
      continue
    }

    if best is some(other) and other.quality < quality { continue }
    best = Choice { purpose: :upgrade, segment, quality }
  }

  best
}

// Whether a quality is one step up for a segment that's 4 s ahead or more, and would fit.
spec fn Outlook.may_probe(self, segment: Size, quality: Quality) -> Bool {
  @current.video.has(segment, quality)
    and @current.timeline.quality(segment) is some(stored)
    and quality == stored + 1
    and @current.video.spans[segment].start - @position >= 4s
    and @current.video.size(segment, quality) <= @room
    and can_use(@current, @budget, segment, quality)
}

// Whether a quality above the lowest can be used, and would download within its `share`.
fn Outlook.can_sustain(self, segment: Size, quality: Quality, share: F64) -> Bool {
  proved require @current.video.has(segment, quality) and quality > 0

  @connection.can_sustain(@current.video, segment, quality, share)
    and can_use(@current, @budget, segment, quality)
}

fn Outlook.new_download(self, segment: Size, quality: Quality) -> Work {
  proved require @current.video.has(segment, quality)

  @connection.new_download(@current.video.size(segment, quality))
}
