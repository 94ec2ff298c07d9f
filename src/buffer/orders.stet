// Gathers the facts for the policy, and turns its decisions into orders.

part of playbuffer

// Says what the downloader should do now. Call it until it returns none, whenever a download ends
// and several times a second in between. Only one download runs at a time.
pub fn Buffer.next_order(edit self, now: MonotonicTime) -> Order? {
  claim never allocates
  claim terminates

  // A stored segment is only fetched again in a better quality, and while the buffer is safe.
  claim if result is some(:fetch(asked)) and not asked.is_for_next {
    if @stored_quality(asked.segment) is some(stored) {
      asked.is_upgrade and asked.quality > stored and @buffered() >= @settings.safety_level
    } else {
      not asked.is_upgrade and asked.segment == @current.timeline.run_end()
    }
  }

  // So is one of the next video, and only once all of its opening is stored.
  claim if result is some(:fetch(asked)) and asked.is_for_next and @next is some(next) {
    if next.timeline.quality(asked.segment) is some(stored) {
      asked.is_upgrade
        and asked.quality > stored
        and @buffered() >= @settings.safety_level
        and @next_ready() >= min(@settings.opening, next.video.duration())
    } else {
      not asked.is_upgrade and asked.segment == next.timeline.run_end()
    }
  }

  // A fetch says which video it's for. Only the next one's opening is fetched ahead.
  claim if result is some(:fetch(asked)) {
    asked.is_for_next == @is_fetching_ahead()
      and if asked.is_for_next {
        @next is some(next) and next.video.spans[asked.segment].start < @settings.opening
      }
  }

  // Nothing is fetched ahead, or upgraded there, while that has stopped.
  claim if result is some(:fetch(asked)) and asked.is_for_next { not @tries_ahead.is_stopped() }

  // No download ahead starts or goes on while the buffer is low, and nothing else cancels one here.
  claim not (@is_low() and @is_fetching_ahead())
  claim if old @download is some(running) and running.role is :next {
    result == if @is_low() { some(Order.cancel(running.request)) } else { none }
  }

  // No two requests have the same id, so a late reply or an old slice can't pass for a new one.
  claim if result is some(:fetch(asked)) {
    old @requests_made < asked.id <= @requests_made and @download?.request == asked
  }

  // So that only one download runs at a time, the last has ended or been canceled before a fetch.
  claim match result {
    some(:fetch(_)) => (old self).unfinished_request() is none
    some(:cancel(dropped)) =>
      (old self).unfinished_request() == dropped and @unfinished_request() is none
    none => @download?.request == (old self).unfinished_request() and @to_cancel is none
  }

  // A viewer with nothing to watch is never left without a download.
  claim if result is none and @position() < @current.video.duration() and @buffered() == 0s {
    @download is not none
  }

  // Any other download isn't judged in its first 500 ms, or at all if it's in the lowest quality
  // or a fallback from that.
  claim if old @download is some(running) and running.role is :current {
    if now - running.started < 500ms
        or running.purpose is :fallback
        or (running.request.quality == 0 and not running.request.is_upgrade) {
      result is none and @is_running(running.request)
    }
  }

  // Nor is one dropped for a delay that it has ample time for, unless it's an unsafe upgrade.
  claim if old @download is some(running) and running.role is :current {
    if now - running.started < 3s
        and now - running.started
          < (@current.video.spans[running.request.segment].start - @position()) / 4
        and (not running.request.is_upgrade or @buffered() >= @settings.safety_level) {
      result is none and @is_running(running.request)
    }
  }

  @restart_ahead()
  if @download is not none { @meter.note_silence(now) }

  // Neither step changes what's buffered, so the buffer is as low as it was when the call began.
  prove @is_low() == (old self).is_low()

  // The policy finds the video's end by its segments, and the claims above find it by its time.
  prove @current.timeline.has_whole_rest()
    == (@position() + @buffered() >= @current.video.duration())

  if @should_abandon(now) { @abandon() }
  if @to_cancel.take() is some(request) { return :cancel(request) }
  if @download is not none { return none }

  Choice { role, purpose, segment, quality } = try @outlook(now).choose(@wanted_opening())
  edit track = @track(role)
  track.use_up_fallback(segment)
  size = track.video.size(segment, quality)

  @requests_made += 1
  @has_played_since_request = false
  (is_upgrade, is_for_next) = (purpose is :upgrade, role is :next)
  request = Request { id: @requests_made, segment, quality, is_upgrade, is_for_next }
  @download = Download { request, started: now, role, purpose }
  @meter.start(size, now)
  :fetch(request)
}

// Whether segments are missing, and the buffer is empty or below the safety level.
spec fn Buffer.is_low(self) -> Bool {
  @position() + @buffered() < @current.video.duration()
    and (@buffered() == 0s or @buffered() < @settings.safety_level)
}

// Once the rest of the video is stored, only a seek can change that. So it's enough to look before
// an order or a seek.
fn Buffer.restart_ahead(edit self) {
  if @next is not none and @current.timeline.has_whole_rest() { @tries_ahead.restart() }
}

// Whether the running download, if there is one, should give way.
fn Buffer.should_abandon(self, now: MonotonicTime) -> Bool {
  download = @download else return false
  (choice, age) = (download.choice(), now - download.started)
  if not choice.is_judged(age) { return false }

  missing =
    download.chain?.missing() else @track(choice.role).video.size(choice.segment, choice.quality)
  left = Work.flowing_from(@meter.rest_flows_from(now), missing, now)
  @outlook(now).should_abandon(choice, left, age)
}

fn Buffer.outlook(self, now: MonotonicTime) -> Outlook {
  Settings { safety_level, full_level, .. } = @settings
  (memory, chunk_size) = (@pool.capacity(), @pool.chunk_size)
  Outlook {
    connection: @meter.connection(),
    budget: Budget { memory, chunk_size, safety_level, full_level },

    // Probes cost data, so there's no more than one while the viewer is paused.
    is_probe_due: @meter.is_stale(now) and @has_played_since_request,
    current: @current,
    position: @position(),
    buffered: @buffered(),
    has_whole_rest: @current.timeline.has_whole_rest(),
    room: @room(:current),
  }
}

// The opening to fetch ahead, unless none is lined up or that has stopped.
fn Buffer.wanted_opening(self) -> Opening? {
  track = try @next
  if @tries_ahead.is_stopped() { return none }
  Opening { track, length: @settings.opening, memory_used: @next_memory() }
}
