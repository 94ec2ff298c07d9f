// Sums of the memory that a video could need.

import ./chunks { ChunkSize }
import ./track { Track }
import ./video { Quality, Video, bytes_per_second }

// A buffer's memory, and how much of a video it's meant to keep there.
pub data Budget {
  memory: Size,
  chunk_size: ChunkSize,
  safety_level: Duration,
  full_level: Duration,
}

// The memory that some bytes take, with the unused end of their last chunk.
pub fn Budget.in_chunks(self, bytes: Size) -> Int { bytes.round_up(@chunk_size) }

// Whether the memory could hold a safe amount of a quality, beside a segment that's playing and one
// that's arriving.
pub fn Budget.can_hold(self, video: Video, segment: Size, quality: Quality) -> Bool {
  proved require video.has(segment, quality)

  must_hold = @safety_level + video.spans[segment].duration() * 2
  bytes_per_second(video.bitrates[quality]) * must_hold.float_seconds() <= F64(@memory)
    and video.size(segment, quality) <= @memory
}

// Whether the rest of a video would play in `available` bytes, even with each segment as large as
// it can be, and a second copy of one for an upgrade.
pub fn Budget.can_play_on_in(self, track: Track, available: Int) -> Bool {
  proved require available <= 1 << 58

  // `run` is the memory of the segments from `first` to this one.
  Track { video, timeline, .. } = track
  var first = timeline.current, run = 0, largest = 0
  for segment in timeline.current..video.spans.size {
    invariant first <= segment and run == @most_memory_of(video, first, segment) and run <= 1 << 58

    // A missing one is only ordered below the full level, but a stored one may join the run sooner.
    if timeline.quality(segment) is none {
      played_by_then = video.spans[segment].start - @full_level
      while first < segment and video.spans[first].end <= played_by_then {
        invariant first <= segment
          and run == @most_memory_of(video, first, segment)
          and run <= 1 << 58

        run -= @most_memory(video, first)
        first += 1
      }
    }

    size = @most_memory(video, segment)
    run += size
    largest = max(largest, size)
    if run + largest > available { return false }
  }

  true
}

spec fn Budget.most_memory_of(self, video: Video, first: Int, end: Int) -> Int {
  range_list(first, end).sum(segment => @most_memory(video, segment))
}

// What a segment takes in the largest quality that the memory doesn't rule out.
fn Budget.most_memory(self, video: Video, segment: Size) -> Int {
  proved require segment < video.spans.size
  claim 0 <= result <= 1 << 57

  var size = video.size(segment, 0)
  for quality in 1..video.bitrates.size {
    if @can_hold(video, segment, quality) { size = max(size, video.size(segment, quality)) }
  }

  @in_chunks(size)
}
