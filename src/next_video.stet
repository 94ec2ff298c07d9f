// The video that's lined up to follow the current one, and what has been fetched of it.

import ./chunks { Chain, Pool }
import ./failures { Failures }
import ./timeline { Source, Timeline }
import ./video { Quality, Video }

// Fetching ahead stops at a failure or when a segment is given up, and starts again only once.
type Stage = first_try | stopped | second_try | over

pub type NextVideo {
  pub readonly video: Video,
  pub readonly timeline: Timeline,
  pub readonly failures: Failures,
  stage: Stage = :first_try,
}
  claim @timeline.is_of(@video) and @failures.is_of(@video)

  // The viewer will begin at its start, and what's stored follows from there with no gap.
  claim @timeline.current == 0 and @timeline.position == 0s and @timeline.has_only_run()

pub fn NextVideo.new(take video: Video) -> NextVideo {
  NextVideo { timeline: Timeline.new(video.spans), failures: Failures.new(video), video }
}

// The segment to fetch ahead, if any is missing of those that start within `opening`.
pub fn NextVideo.wanted(self, opening: Duration) -> Size? {
  if @is_stopped() { none } else { @first_missing(opening) }
}

// Whether what's stored may be fetched again in a better quality.
pub fn NextVideo.may_upgrade(self, opening: Duration) -> Bool {
  not @is_stopped() and @first_missing(opening) is none
}

// Whether each stored segment starts within `opening`.
pub spec fn NextVideo.has_only(self, opening: Duration) -> Bool {
  every segment, span in @video.spans { span.start < opening or @timeline.source(segment) is none }
}

fn NextVideo.first_missing(self, opening: Duration) -> Size? {
  segment = @timeline.run_end()
  span = try @video.spans.get(segment)
  if span.start < opening { segment } else { none }
}

fn NextVideo.is_stopped(self) -> Bool { @stage is :stopped | :over }

pub fn NextVideo.set_size(edit self, segment: Size, quality: Quality, size: Size) {
  proved require @video.has(segment, quality) and size > 0

  @video.set_size(segment, quality, size)
}

pub fn NextVideo.count_failure(edit self, segment: Size, quality: Quality) {
  proved require @video.has(segment, quality)

  @failures.add(segment, quality)
  @stop()
}

pub fn NextVideo.store(
  edit self,
  edit pool: Pool,
  segment: Size,
  source: Source,
  take chain: Chain,
) {
  proved require segment <= @timeline.run_end() and @video.has(segment, source.quality)
  proved require chain.missing() == 0 and pool.holds(chain) and @timeline.is_apart_from(chain)
  proved require @timeline.is_held_by(pool) and @timeline.chunks_elsewhere(pool) >= chain.chunks

  @timeline.store(edit pool, segment, source, chain)
}

// Gives up segments, from the last, until `chunks` are free or none is left.
pub fn NextVideo.make_room(edit self, edit pool: Pool, chunks: Size) {
  proved require @timeline.is_held_by(pool) and @timeline.chunks_elsewhere(pool) >= 0
  claim @timeline.accounts_for(pool, (old @timeline).chunks_elsewhere(old pool))
  claim (old @timeline).spared_others(old pool, pool) and @timeline.is_within(old @timeline)
  claim every segment: Int {
    @timeline.source(segment) is none or @timeline.has_same_copy(old @timeline, segment)
  }

  claim chunks <= pool.free_chunks or @timeline.chunks_stored() == 0
  claim if chunks <= old pool.free_chunks { identical(self, old self) }

  if pool.free_chunks >= chunks or @timeline.run_end() == 0 { return }
  @timeline.shorten_run(edit pool, chunks)
  @stop()
}

// Starts fetching ahead again, if it has stopped for the first time.
pub fn NextVideo.restart(edit self) {
  if @stage is :stopped { @stage = :second_try }
}

fn NextVideo.stop(edit self) {
  @stage = if @stage is :first_try | :stopped { :stopped } else { :over }
}

// Takes it apart, to become the current video or to be given up.
pub fn NextVideo.into_parts(take self) -> (Video, Timeline, Failures) {
  NextVideo { video, timeline, failures, .. } = take self
  (video, timeline, failures)
}
