// The video that's lined up to follow the current one, and what has been fetched of it.

import ./chunks { Chain, Pool }
import ./failures { Failures }
import ./timeline { Source, Timeline }
import ./video { Quality, Video }

// Fetching ahead stops at a failure or when a segment is given up, and starts again only once.
type Stage = first_try | stopped | second_try | over

pub type NextVideo {
  pub readonly video: Video,
  pub readonly timeline: Timeline,
  pub readonly failures: Failures,
  stage: Stage = :first_try,
}
  claim @timeline.is_of(@video) and @failures.is_of(@video)

  // The viewer will begin at its start.
  claim @timeline.current == 0 and @timeline.position == 0s

pub fn NextVideo.new(take video: Video) -> NextVideo {
  NextVideo { timeline: Timeline.new(video.spans), failures: Failures.new(video), video }
}

// The segment to fetch ahead, if any is missing of those that start within `opening`.
pub fn NextVideo.wanted(self, opening: Duration) -> Size? {
  if @stage is :stopped | :over { return none }
  segment = @timeline.run_end()
  span = try @video.spans.get(segment)
  if span.start < opening { segment } else { none }
}

pub fn NextVideo.set_size(edit self, segment: Size, quality: Quality, size: Size) {
  @video.set_size(segment, quality, size)
}

pub fn NextVideo.count_failure(edit self, segment: Size, quality: Quality) {
  @failures.add(segment, quality)
  @stop()
}

pub fn NextVideo.store(
  edit self,
  edit pool: Pool,
  segment: Size,
  source: Source,
  take chain: Chain,
) {
  @timeline.store(edit pool, segment, source, chain)
}

// Gives up segments, from the last, until `chunks` are free or none is left.
pub fn NextVideo.make_room(edit self, edit pool: Pool, chunks: Size) {
  if pool.free_chunks >= chunks or @timeline.run_end() == 0 { return }
  @timeline.shorten_run(edit pool, chunks)
  @stop()
}

// Starts fetching ahead again, if it has stopped for the first time.
pub fn NextVideo.restart(edit self) {
  if @stage is :stopped { @stage = :second_try }
}

fn NextVideo.stop(edit self) {
  @stage = if @stage is :first_try | :stopped { :stopped } else { :over }
}

// Takes it apart, to become the current video or to be given up.
pub fn NextVideo.into_parts(take self) -> (Video, Timeline, Failures) {
  NextVideo { video, timeline, failures, .. } = take self
  (video, timeline, failures)
}
