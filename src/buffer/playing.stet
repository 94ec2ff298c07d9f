// The player's calls.

part of playbuffer

// Hands the player the next part of the video, which lasts `limit` or until its segment ends. Call
// it when the player needs more to show, since `waiting` is recorded as a stall. To pause, don't
// call it.
pub fn Buffer.play(edit self, limit: Duration, now: MonotonicTime) -> Playback {
  require limit > 0s
  spec before = old @current.timeline

  claim never allocates
  claim terminates

  // A slice is given whenever the viewer's segment is stored, and it carries on from the last one.
  claim (result is :show(_)) == (before.source(before.current) is not none)
  claim (result is :ended) == before.is_at_end()
  claim (result is :ended) == (before.position == @current.video.duration())
  claim if result is :show(slice) {
    slice.start == before.position and slice.start < slice.end and slice.end == @position()
  } else {
    @position() == before.position
  }

  // It lies within one segment, and comes from the copy of it that's stored.
  claim if result is :show(slice) {
    slice.segment == before.current
      and before.span(slice.segment).start <= slice.start
      and slice.end <= before.span(slice.segment).end
      and before.source(slice.segment)
        == Source { request_id: slice.request_id, quality: slice.quality }
  }

  // It's as long as it can be, and tells the decoder when it needs the next segment's bytes.
  claim if result is :show(slice) {
    slice.end == min(slice.start + limit, @current.video.spans[slice.segment].end)
      and slice.opens_segment == (slice.start == @current.video.spans[slice.segment].start)
  }

  // It only drops a download that would replace the segment that it shows.
  claim if old @download is some(running) {
    (@download?.request != running.request)
      == (running.role is :current
        and result is :show(slice)
        and slice.segment == running.request.segment)
  }

  if @current.timeline.is_at_end() { return :ended }

  if @download is some(download) and download.choice().is_overtaken(@current.timeline) {
    @abandon()
  }

  slice = @current.advance(limit) else {
    @record.note_wait(@position(), now)
    return :waiting
  }

  @record.note_slice(slice.start, slice.quality, now)
  @has_played_since_request = true
  :show(slice)
}

// Lends all the bytes of a slice's segment, a chunk at a time. Segments are opaque, so there's no
// telling which of them belong to the slice. It can't fail if you call it straight after `play`.
pub fn Buffer.segment_bytes(self, slice: Slice) -> Pieces fails SliceExpired {
  from self
  claim never allocates
  claim terminates

  // A slice reads all of the download that it was cut from while that's stored, and never another.
  claim succeeds == (@current.timeline.source(slice.segment)?.request_id == slice.request_id)
  claim if succeeds { @reply(slice.request_id).is_whole(result.unread) }

  @current.timeline.pieces(@pool, slice) else fail SliceExpired {}
}

// Moves playback to the start of the segment that contains `target`, since a segment can only be
// decoded from there. Whatever is still stored is played without being downloaded again.
pub fn Buffer.seek(edit self, target: Duration, now: MonotonicTime) fails OutsideVideo {
  claim never allocates
  claim terminates

  // Only a target outside the video is refused, and then nothing changes.
  claim succeeds == (0s <= target <= @current.video.duration())
  claim if fails { identical(self, old self) }
  claim if target == @current.video.duration() { @position() == target }
  claim every span in @current.video.spans {
    if span.start <= target < span.end { @position() == span.start }
  }

  // A seek alone doesn't cancel a download ahead.
  claim @is_fetching_ahead() == (old self).is_fetching_ahead()

  if not 0s <= target <= @current.video.duration() { fail OutsideVideo {} }
  @count_wait(now)
  @record.note_jump(@position(), now)
  @restart_ahead()
  @current.seek(target)
  if @download is some(download) and not download.choice().is_useful(@current.timeline) {
    @abandon()
  }
}

// Call this before anything that may end the viewer's wait. Once their segment is stored, any
// further time until `play` is a pause.
fn Buffer.count_wait(edit self, now: MonotonicTime) {
  if @buffered() == 0s { @record.extend_wait(now) }
}
