// Counts a video's failed downloads. A server's copy of one quality of a segment can be broken
// while the connection is fast, and then the speed gives no reason to stop asking for it.

import ./video { Quality, Video }

// A loss of signal can cause four failures before the speed falls to 0, and says nothing of a copy.
const max_failures = 5

// `counts` has a row for each segment, with its failures in each quality.
pub type Failures { pub readonly segments: Size, pub readonly qualities: Size, counts: List<u8> }
  claim @counts.size == @segments * @qualities

pub fn Failures.new(video: Video) -> Failures {
  (segments, qualities) = (video.spans.size, video.bitrates.size)
  Failures { segments, qualities, counts: List.filled(segments * qualities, u8(0)) }
}

pub fn Failures.is_of(self, video: Video) -> Bool {
  @segments == video.spans.size and @qualities == video.bitrates.size
}

pub fn Failures.add(edit self, segment: Size, quality: Quality) {
  proved require segment < @segments and quality < @qualities

  edit count = @counts[segment * @qualities + quality]
  if count < max_failures { count += 1 }
}

pub fn Failures.is_broken(self, segment: Size, quality: Quality) -> Bool {
  proved require segment < @segments and quality < @qualities

  @counts[segment * @qualities + quality] == max_failures
}

// The lowest quality is never given up on, so its count starts again at the order after its fifth.
pub fn Failures.note_order(edit self, segment: Size) {
  proved require segment < @segments and @qualities > 0

  if @is_broken(segment, 0) { @counts[segment * @qualities] = 0 }
}
