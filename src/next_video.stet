// The video that's lined up to follow the current one, and what has been fetched of it.

import ./chunks { Chain, Pool }
import ./failures { Failures }
import ./timeline { Source, Timeline }
import ./video { Quality, Video }

pub type NextVideo {
  pub readonly video: Video,
  pub readonly timeline: Timeline,
  pub readonly failures: Failures,
}
  claim @timeline.is_of(@video) and @failures.is_of(@video)

  // The viewer will begin at its start.
  claim @timeline.current == 0 and @timeline.position == 0s

pub fn NextVideo.new(take video: Video) -> NextVideo {
  NextVideo { timeline: Timeline.new(video.spans), failures: Failures.new(video), video }
}

// The segment to fetch ahead, if any is missing of those that start within `opening`.
pub fn NextVideo.wanted(self, opening: Duration) -> Size? {
  segment = @timeline.run_end()
  span = try @video.spans.get(segment)
  if span.start < opening { segment } else { none }
}

pub fn NextVideo.set_size(edit self, segment: Size, quality: Quality, size: Size) {
  @video.set_size(segment, quality, size)
}

pub fn NextVideo.count_failure(edit self, segment: Size, quality: Quality) {
  @failures.add(segment, quality)
}

pub fn NextVideo.store(
  edit self,
  edit pool: Pool,
  segment: Size,
  source: Source,
  take chain: Chain,
) {
  @timeline.store(edit pool, segment, source, chain)
}

// Gives up segments, from the last, until `chunks` are free or none is left.
pub fn NextVideo.make_room(edit self, edit pool: Pool, chunks: Size) {
  @timeline.shorten_run(edit pool, chunks)
}

// Takes it apart, to become the current video or to be given up.
pub fn NextVideo.into_parts(take self) -> (Video, Timeline, Failures) {
  NextVideo { video, timeline, failures, .. } = take self
  (video, timeline, failures)
}
