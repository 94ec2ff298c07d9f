// The videos that the tests share. Each segment has the size that its bitrate gives.

import playbuffer { Video }

// A segment of 2 s takes 62,500, 175,000, 375,000 or 750,000 bytes.
pub const usual_bitrates: List<Int> = [250_000, 700_000, 1_500_000, 3_000_000]

// These are a fiftieth of the usual ones, so that there are fewer bytes to copy.
pub const light_bitrates: List<Int> = [5_000, 14_000, 30_000, 60_000]

// A segment of 2 s takes 2,000, 8,000 or 20,000 bytes, so answers can be worked out by hand.
pub const round_bitrates: List<Int> = [8_000, 32_000, 80_000]

// A video whose segments have one length.
pub fn even_video(bitrates: [Int], segments: Size, duration: Duration = 2s) -> Video {
  Video.new(bitrates, List.filled(segments, duration))
}

// A video with the lowest `qualities` of the round bitrates.
pub fn video_of(segments: Size, qualities: Size = 3) -> Video {
  even_video(round_bitrates[..qualities], segments)
}
