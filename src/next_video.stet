// The video that's lined up to follow the current one.

import ./failures { Failures }
import ./timeline { Timeline }
import ./video { Video }

pub type NextVideo {
  pub readonly video: Video,
  pub readonly timeline: Timeline,
  pub readonly failures: Failures,
}
  claim @timeline.is_of(@video) and @failures.is_of(@video)

  // The viewer will begin at its start.
  claim @timeline.current == 0 and @timeline.position == 0s

pub fn NextVideo.new(take video: Video) -> NextVideo {
  NextVideo { timeline: Timeline.new(video.spans), failures: Failures.new(video), video }
}

// Takes it apart, to become the current video or to be given up.
pub fn NextVideo.into_parts(take self) -> (Video, Timeline, Failures) {
  NextVideo { video, timeline, failures, .. } = take self
  (video, timeline, failures)
}
