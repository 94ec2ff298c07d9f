// Checks what a viewer should get on a steady connection.

import playbuffer { Settings }
import ./ride { App, Clip, Link, Ride, ride, tick }
import ./videos { even_video }

// Every segment of a trip's videos has this `duration`.
pub data Trip { bitrates: List<Int>, duration: Duration, link: Link }

pub const clip_segments = 16

pub fn Trip.clip(self, letter: u8) -> Clip { Clip.new(letter, @bitrates, clip_segments, @duration) }

// How long a segment may be expected to take. A wait after the size of a body in one piece is
// hidden, and may be taken as flow, which grows with the quality.
pub fn Trip.time_for(self, quality: Int) -> Duration {
  falls_between_reads = @duration * @bitrates[0] / @link.speed <= tick
  is_one_piece = @link.holds_bodies or falls_between_reads
  seen = if is_one_piece { @link.size_after else 0s } else { @link.wait }
  hidden = (@link.wait - seen) * @bitrates[quality] / @bitrates[0]
  seen + hidden + @duration * @bitrates[quality] / @link.speed
}

// Whether the lowest quality alone would play with no stall.
pub fn Trip.can_keep_up(self) -> Bool { @time_for(0) <= @duration }

// Plays a video to its end. With a `swipe`, the viewer instead moves on at that time to one that
// was lined up, and watches all of that with a third lined up.
pub fn Trip.check_no_stall(self, settings: Settings, swipe: Duration?) {
  var app = App.new(@clip('A'), @link, settings)
  if swipe is some(time) {
    app.line_up(@clip('B'))
    app.run_until(time)
    app.move_on()
    app.line_up(@clip('C'))
  }

  app.run_to_end()
  expect app.buffer.totals().stalls == 0
}

// The segment by which the quality has settled. At a share of 80%, the buffer gains a fifth of each
// segment, and it's safe once it has gained 8 s.
pub fn Trip.settled(self) -> Int { 8s * 5 / @duration + 1 }

// Plays a video, and expects it to settle on the best quality that's within its share, with that
// quality's `blur` to spare.
pub fn Trip.check_settled_quality(self, segments: Size, blur: fn(Int) -> Duration) -> Ride {
  seen = ride(even_video(@bitrates, segments, @duration), @link)
  for quality in 1..@bitrates.size {
    if @time_for(quality) + blur(quality) <= @duration * 4 / 5 {
      expect seen.played[@settled()..].all(played => played >= quality)
    }
  }

  seen
}
