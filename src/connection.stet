// What a download can expect of the connection, as it was last measured.

import ./speed/held { Held }
import ./video { Quality, Video, bytes_per_second }

// What a download still has to do: wait for its reply, and then take its bytes. If they're held
// back, they may already have had some `unseen_flow`.
pub data Work { wait: Duration, bytes: Int, unseen_flow: Duration = 0s }

// The work of bytes that begin to flow at `start`, or began then.
pub fn Work.flowing_from(start: MonotonicTime, bytes: Int, now: MonotonicTime) -> Work {
  Work { wait: max(start - now, 0s), bytes, unseen_flow: max(now - start, 0s) }
}

pub data Connection {
  speed: F64,  // In bytes per second, once a reply has begun.
  usual_wait: Duration,
  held: Held? = none,  // The last body, if the app got it in one piece or a few.
}

pub fn Connection.new_download(self, bytes: Size) -> Work { Work { wait: @usual_wait, bytes } }

pub fn Connection.can_fetch(self, work: Work, time: Duration) -> Bool {
  F64(work.bytes) <= @bytes_in(time - work.wait + work.unseen_flow)
}

// Whether a new download of this size would end before one that has `left` to do. This compares
// bytes and not times, so that with no speed at all, the smaller is sooner.
pub fn Connection.is_sooner(self, bytes: Size, left: Work) -> Bool {
  F64(bytes) + @bytes_in(@usual_wait - left.wait + left.unseen_flow) < F64(left.bytes)
}

// Whether a quality, by its bitrate, would download in `share` of the segment's duration.
pub fn Connection.can_sustain(
  self,
  video: Video,
  segment: Size,
  quality: Quality,
  share: F64,
) -> Bool {
  proved require video.has(segment, quality)

  wait_share = @usual_wait.float_seconds() / video.spans[segment].duration().float_seconds()
  bytes_per_second(video.bitrates[quality]) <= @speed * (share - wait_share)
}

fn Connection.bytes_in(self, time: Duration) -> F64 { @speed * time.float_seconds() }
