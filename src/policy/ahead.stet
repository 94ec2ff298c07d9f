// Chooses the downloads of the next video's opening, from what the current video can spare.

part of policy

// Estimates are blurred by the time between the app's reads. So a download ahead leaves this much
// buffered even if the safety level is lower.
const least_reserve = 500ms

// The opening's first missing segment, if there's time and room for it.
fn Outlook.choose_fill_ahead(self, opening: Opening) -> Choice? {
  proved require @has_whole_rest == @current.timeline.has_whole_rest() and @buffered >= 0s
  claim if result is some(choice) {
    choice.role is :next
      and choice.purpose is :fill
      and choice.segment == opening.track.timeline.run_end()
      and opening.track.video.has(choice.segment, choice.quality)
      and opening.track.video.spans[choice.segment].start < opening.length
      and (@has_whole_rest or (@buffered > 0s and @buffered >= @budget.safety_level))
  }

  next = opening.track
  segment = try next.first_missing(opening.length)
  quality = steady_quality(next, segment, @connection, @budget)
  if not @can_spare(next.video.size(segment, quality), opening) { return none }
  Choice { role: :next, purpose: :fill, segment, quality }
}

// The earliest segment of the opening that a download ahead would now take in a better quality, if
// there's time and room for it, and the current video won't need that room later.
fn Outlook.choose_upgrade_ahead(self, opening: Opening) -> Choice? {
  proved require @has_whole_rest == @current.timeline.has_whole_rest()
  claim if result is some(choice) {
    choice.role is :next
      and choice.purpose is :upgrade
      and opening.track.video.has(choice.segment, choice.quality)
      and opening.track.timeline.quality(choice.segment) is some(stored)
      and choice.quality > stored
      and opening.track.first_missing(opening.length) is none
      and @buffered >= @budget.safety_level
      and (@has_whole_rest or @buffered != 0s)
  }

  // No upgrade starts below the safety level, even with the rest of the current video stored.
  next = opening.track
  if not @is_safe() or next.first_missing(opening.length) is not none { return none }

  for segment in 0..next.timeline.run_end() {
    quality = steady_quality(next, segment, @connection, @budget)
    if next.timeline.quality(segment) is some(stored) and stored < quality {
      size = next.video.size(segment, quality)
      if not @can_spare(size, opening) { return none }
      growth = @budget.in_chunks(size) - @budget.in_chunks(next.video.size(segment, stored))
      left_for_current = @budget.memory - opening.memory_used - growth
      if not @budget.can_play_on_in(@current, left_for_current) { return none }
      return Choice { role: :next, purpose: :upgrade, segment, quality }
    }
  }

  none
}

// The best quality that the connection can sustain, or else the lowest. Nobody knows when the
// viewer will move on, so their place in the current video has no part in it.
fn steady_quality(next: Track, segment: Size, connection: Connection, budget: Budget) -> Quality {
  proved require segment < next.video.spans.size

  for quality in reverse 1..next.video.bitrates.size {
    if connection.can_sustain(next.video, segment, quality, steady_share)
        and can_use(next, budget, segment, quality) {
      return quality
    }
  }

  0
}

// Whether the current video can spare the time for a download ahead of this size, and the room
// beside what the opening has already.
fn Outlook.can_spare(self, bytes: Size, opening: Opening) -> Bool {
  proved require @has_whole_rest == @current.timeline.has_whole_rest()

  if @should_abandon_ahead() or opening.memory_used + bytes > @room { return false }
  @has_whole_rest or @has_time_for(bytes, @current.video.size(@current.timeline.run_end(), 0))
}

// Whether two downloads, each with its own wait, would end before the buffer falls to the safety
// level.
fn Outlook.has_time_for(self, first: Size, second: Size) -> Bool {
  both = Work { wait: @connection.usual_wait * 2, bytes: first + second }

  // A held body can hide a wait, which a smaller one would have in full.
  if @connection.held is some(last)
      and both.wait + last.longest_flow(first) + last.longest_flow(second) > @buffered {
    return false
  }

  @connection.can_fetch(both, @buffered - max(@budget.safety_level, least_reserve))
}
