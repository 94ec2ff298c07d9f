// The calls that change which videos the buffer has.

part of playbuffer

// Goes straight to another video, and withdraws any that's lined up. The buffer keeps its memory,
// its recent speeds and its record.
pub fn Buffer.load(edit self, take video: Video, now: MonotonicTime) {
  claim terminates
  claim @is_at_start_of(video)

  @line_up(video)
  @switch_to_next(now)
}

// Lines up the video that `move_on` will go to, in place of any other.
pub fn Buffer.line_up(edit self, take video: Video) {
  claim terminates
  claim @next is some(next) and identical(next.video, video)
  claim every segment: Int { @next_source(segment) is none }
  claim @download?.request == (old self).own_request()

  @withdraw()
  @next = Track.new(video)
  @tries_ahead = :first_try
}

// Gives up the video that's lined up, if there is one, and cancels its download.
pub fn Buffer.withdraw(edit self) {
  claim never allocates
  claim terminates
  claim @next is none and @download?.request == (old self).own_request()

  if @is_fetching_ahead() { @abandon() }
  if @next.take() is some(next) { next.release(edit @pool) }
}

// Makes the lined-up video the current one, at its start. What's stored of it stays, and so does a
// download for it. The old one is given up, as by `load`.
pub fn Buffer.move_on(edit self, now: MonotonicTime) fails NothingLinedUp {
  claim never allocates
  claim terminates

  // It's only refused with none lined up, and then nothing changes.
  claim succeeds == (old @next is not none)
  claim if fails { identical(self, old self) }

  // What was ready is what's stored, and no slice of a segment that was stored can read it.
  claim if old @next is some(next) {
    identical(@current.video, next.video)
      and identical(@current.failures, next.failures)
      and @position() == 0s
      and @buffered() == (old self).next_ready()
      and @next is none
      and every segment: Int {
        @current.timeline.source(segment) == next.timeline.source(segment)
          and if (old @current.timeline).source(segment) is some(gone) {
            @current.timeline.source(segment)?.request_id != gone.request_id
          }
      }
  }

  // Only a download ahead carries on.
  claim if succeeds and old @download is some(running) {
    if running.role is :next {
      @own_request() == running.request and @download?.started == running.started
    } else {
      @download is none
    }
  }

  if @next is none { fail NothingLinedUp {} }
  @switch_to_next(now)
}

fn Buffer.switch_to_next(edit self, now: MonotonicTime) {
  @count_wait(now)
  @record.note_jump(@position(), now)
  if not @is_fetching_ahead() { @abandon() }
  if edit @download is some(download) { download.role = :current }
  if @next.take() is some(next) { replace(edit @current, next).release(edit @pool) }
}
