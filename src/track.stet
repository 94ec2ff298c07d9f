// A video in a buffer, with what has been fetched of it and what has failed.

import ./chunks { Chain, Pool }
import ./failures { Failures }
import ./timeline { Slice, Source, Timeline }
import ./video { Quality, Video }

// A buffer has the video that's being watched, and may have one that's lined up to follow it.
pub type Role = current | next

pub type Track {
  pub readonly video: Video,
  pub readonly timeline: Timeline,
  pub readonly failures: Failures,
}
  claim @timeline.is_of(@video) and @failures.is_of(@video)

pub fn Track.new(take video: Video) -> Track {
  Track { timeline: Timeline.new(video.spans), failures: Failures.new(video), video }
}

// Whether the viewer will begin at its start, and what's stored follows from there with no gap.
pub spec fn Track.is_unwatched(self) -> Bool {
  @timeline.current == 0 and @timeline.position == 0s and @timeline.has_only_run()
}

// Whether each stored segment starts within `opening`.
pub spec fn Track.has_only(self, opening: Duration) -> Bool {
  every segment, span in @video.spans { span.start < opening or @timeline.source(segment) is none }
}

// The segment after the run, if it starts within `opening`.
pub fn Track.first_missing(self, opening: Duration) -> Size? {
  segment = @timeline.run_end()
  span = try @video.spans.get(segment)
  if span.start < opening { segment } else { none }
}

pub fn Track.advance(edit self, limit: Duration) -> Slice? {
  proved require limit > 0s

  @timeline.advance(limit)
}

pub fn Track.seek(edit self, target: Duration) { @timeline.seek(target) }

pub fn Track.use_up_fallback(edit self, segment: Size) {
  proved require segment < @video.spans.size

  @failures.use_up_fallback(segment)
}

pub fn Track.set_size(edit self, segment: Size, quality: Quality, size: Size) {
  proved require @video.has(segment, quality) and size > 0

  @video.set_size(segment, quality, size)
}

pub fn Track.count_failure(edit self, segment: Size, quality: Quality) {
  proved require @video.has(segment, quality)

  @failures.add(segment, quality)
}

pub fn Track.store(edit self, edit pool: Pool, segment: Size, source: Source, take chain: Chain) {
  proved require @video.has(segment, source.quality) and not @timeline.is_showing(segment)
  proved require chain.missing() == 0 and pool.holds(chain) and @timeline.is_apart_from(chain)
  proved require @timeline.is_held_by(pool) and @timeline.chunks_elsewhere(pool) >= chain.chunks

  @timeline.store(edit pool, segment, source, chain)
}

// Gives up segments outside the run, until `chunks` are free or none is left.
pub fn Track.make_room(edit self, edit pool: Pool, chunks: Size) {
  proved require @timeline.is_held_by(pool) and @timeline.chunks_elsewhere(pool) >= 0
  claim @timeline.keeps_run(old @timeline) and @timeline.buffered() == (old @timeline).buffered()
  claim @timeline.gave_up_watched_first(old @timeline)

  @timeline.make_room(edit pool, chunks)
}

// Gives up an unwatched video's segments, from the last, until `chunks` are free or none is left.
// Returns whether it gave up any.
pub fn Track.shorten_run(edit self, edit pool: Pool, chunks: Size) -> Bool {
  proved require @is_unwatched()
  proved require @timeline.is_held_by(pool) and @timeline.chunks_elsewhere(pool) >= 0
  claim @timeline.accounts_for(pool, (old @timeline).chunks_elsewhere(old pool))
  claim (old @timeline).spared_others(old pool, pool) and @timeline.is_within(old @timeline)
  claim every segment: Int {
    @timeline.source(segment) is none or @timeline.has_same_copy(old @timeline, segment)
  }

  claim chunks <= pool.free_chunks or @timeline.chunks_stored() == 0
  claim if chunks <= old pool.free_chunks { identical(self, old self) }

  if pool.free_chunks >= chunks or @timeline.run_end() == 0 { return false }
  @timeline.shorten_run(edit pool, chunks)
  true
}

// Gives up everything.
pub fn Track.release(take self, edit pool: Pool) {
  proved require @timeline.is_held_by(pool) and @timeline.chunks_elsewhere(pool) >= 0

  Track { timeline, .. } = take self
  timeline.release(edit pool)
}
