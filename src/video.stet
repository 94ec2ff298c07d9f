// What's known of a video before its bytes arrive.

// A position in a video's list of bitrates, so 0 is the poorest.
pub type Quality = Size

pub type VideoError =
  | no_qualities
  | bitrates_not_rising
  | no_segments
  | empty_segment(Int)
  | too_large

VideoError is Shown {
  fn text(self) -> Text {
    match self {
      :no_qualities => "a video needs at least one bitrate"
      :bitrates_not_rising => "bitrates have to be positive, and listed from lowest to highest"
      :no_segments => "a video needs at least one segment"
      :empty_segment(segment) => "segment {segment} needs a positive duration"
      :too_large => "the video's length or a segment's size is too large to count"
    }
  }
}

// The part of a video that one segment covers. It includes `start` but not `end`.
pub data Span { start: Duration, end: Duration }

pub fn Span.duration(self) -> Duration { @end - @start }

// Whether spans cover a video from its beginning, with no gap or overlap.
pub spec fn are_consecutive(spans: [Span]) -> Bool {
  every at, span in spans {
    0s <= span.start < span.end and span.start == if at == 0 { 0s } else { spans[at - 1].end }
  }
}

// `sizes` has a row for each segment, with its bytes in each quality. They start as estimates.
pub type Video {
  pub readonly bitrates: List<Int>,
  pub readonly spans: List<Span>,
  sizes: List<Size>,
}
  claim @spans.size > 0 and are_consecutive(@spans)
  claim @bitrates.size > 0 and @sizes.size == @spans.size * @bitrates.size
  claim every size in @sizes { size > 0 }

// Takes what an HLS or DASH manifest lists: each quality's bits per second, from lowest to highest,
// and each segment's duration.
pub fn Video.new(bitrates: [Int], durations: [Duration]) -> Video fails VideoError {
  claim terminates

  if bitrates.is_empty() { fail :no_qualities }
  if durations.is_empty() { fail :no_segments }
  for quality, bitrate in bitrates {
    below = if quality == 0 { 0 } else { bitrates[quality - 1] }
    if bitrate <= below { fail :bitrates_not_rising }
  }

  var spans = List<Span>(), sizes = List<Size>(), start = 0s
  for segment, duration in durations {
    if duration <= 0s { fail :empty_segment(segment) }
    end = Duration.checked_from_micros(start.micros() + duration.micros()) else fail :too_large
    spans.push(Span { start, end })
    for bitrate in bitrates {
      sizes.push(estimate_size(bitrate, duration) else fail :too_large)
    }

    start = end
  }

  Video { bitrates, spans, sizes }
}

pub fn bytes_per_second(bitrate: Int) -> F64 { F64(bitrate) / 8.0 }

fn estimate_size(bitrate: Int, duration: Duration) -> Size? {
  Size.of(try bitrate.mul_div(duration.micros(), 8_000_000, :ceiling))
}

pub fn Video.duration(self) -> Duration { @spans[@spans.size - 1].end }

pub spec fn Video.has(self, segment: Int, quality: Int) -> Bool {
  0 <= segment < @spans.size and 0 <= quality < @bitrates.size
}

// A segment's real size in bytes if that's known, and otherwise an estimate from the bitrate.
pub fn Video.size(self, segment: Size, quality: Quality) -> Size {
  require segment < @spans.size, quality < @bitrates.size
  claim result > 0

  @sizes[@cell(segment, quality)]
}

// Replaces an estimate. If your manifest has exact sizes, giving them leads to better choices.
pub fn Video.set_size(edit self, segment: Size, quality: Quality, size: Size) {
  require segment < @spans.size, quality < @bitrates.size, size > 0

  @sizes[@cell(segment, quality)] = size
}

fn Video.cell(self, segment: Size, quality: Quality) -> Int {
  require segment < @spans.size, quality < @bitrates.size

  segment * @bitrates.size + quality
}
