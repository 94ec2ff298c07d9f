// Counts a video's failed downloads. A server's copy of one quality of a segment can be broken
// while the connection is fast, and then the speed gives no reason to stop asking for it.
//
// A better quality that keeps failing is given up on. The lowest never is, since a broken copy
// can't be told from an outage. Its failures come in rounds, and each round earns one fallback,
// which is a try at the next quality up.

import ./video { Quality, Video }

pub const fallback_quality = 1

// A loss of signal can cause four failures before the speed falls to 0, and says nothing of a copy.
const max_failures = 5

pub type Failures {
  pub readonly segments: Size,
  pub readonly qualities: Size,
  lowest: List<u8>,  // Each segment's failures in this round.
  // A row for each segment, with all its failures in each of the other qualities.
  better: List<u8>,
}
  claim @lowest.size == @segments and @better.size == @segments * (@qualities - 1)

pub fn Failures.new(video: Video) -> Failures {
  (segments, qualities) = (video.spans.size, video.bitrates.size)
  lowest = List.filled(segments, u8(0))
  Failures { segments, qualities, lowest, better: List.filled(segments * (qualities - 1), u8(0)) }
}

pub fn Failures.is_of(self, video: Video) -> Bool {
  @segments == video.spans.size and @qualities == video.bitrates.size
}

pub fn Failures.add(edit self, segment: Size, quality: Quality) {
  proved require segment < @segments and quality < @qualities

  edit count = if quality == 0 { @lowest[segment] } else { @better[@cell(segment, quality)] }
  if count < max_failures { count += 1 }
}

// Whether a quality above the lowest is never to be asked for again.
pub fn Failures.is_given_up(self, segment: Size, quality: Quality) -> Bool {
  proved require segment < @segments and 0 < quality < @qualities

  @better[@cell(segment, quality)] == max_failures
}

pub fn Failures.has_earned_fallback(self, segment: Size) -> Bool {
  proved require segment < @segments

  @lowest[segment] == max_failures
}

// Call this at each order for a segment. Only the first one after a round may be its fallback, and
// the next round begins whether it was or not.
pub fn Failures.use_up_fallback(edit self, segment: Size) {
  proved require segment < @segments

  if @has_earned_fallback(segment) { @lowest[segment] = 0 }
}

fn Failures.cell(self, segment: Size, quality: Quality) -> Int {
  proved require segment < @segments and 0 < quality < @qualities

  segment * (@qualities - 1) + quality - 1
}
