// Apps that get a reply's body all at once, with its size or after it.

import playbuffer { Settings }
import ./ride { App, Clip, Link, ride }
import ./videos { even_video, usual_bitrates }

// The bytes flow from 100 ms. The size is given then, or else with the body.
fn each_link(speed: Int) -> Link {
  Link { speed, wait: 100ms, size_after: each(none, some(100ms)), holds_bodies: true }
}

test "bodies in one piece don't stall a connection that's just enough for the lowest quality" {
  (duration, better, speed) = each((10s, 600_000, 320_000), (3s, 330_000, 350_000))
  expect ride(even_video([300_000, better], 12, duration), each_link(speed)).stalls == 0
}

test "bodies in one piece cause no stall with a long opening and a low safety level" {
  video = even_video([2_400, 6_800, 14_400, 28_800], 12, 10s)
  link = Link { speed: 7_125, wait: 0s, holds_bodies: true }
  var app = App.new(Clip { letter: 'A', video }, link, Settings { opening: 30s, safety_level: 1s })
  app.line_up(Clip { letter: 'B', video })
  app.run_to_end()
  expect app.buffer.totals().stalls == 0 and app.buffer.next_ready() == 30s
}

test "bodies in one piece reach the best quality within its share by segment 3, with few cancels" {
  (segments, duration, speed, best) = each((12, 10s, 2_000_000, 2), (30, 6s, 5_000_000, 3))
  trip = ride(even_video(usual_bitrates, segments, duration), each_link(speed))
  expect trip.played[3..].all(quality => quality >= best)
  expect trip.stalls == 0 and trip.cancels <= 2
}

test "a body in one piece is still canceled if it's clearly late" {
  clip = Clip.new('A', usual_bitrates, 60)
  var app = App.new(clip, each_link(9_000_000))
  app.run_until(1s)
  app.link.speed = 400_000
  app.run_to_end()
  expect app.buffer.totals().abandoned >= 1 and app.buffer.totals().stalled_for < 4s
}

test "a body in a few large pieces doesn't stall a steady connection" {
  video = even_video([300_000, 345_000], 12, 10s)
  link = Link { speed: 325_000, wait: 100ms, size_after: 100ms, block: 128 << 10 }
  expect ride(video, link).stalls == 0
}

test "a hidden wait causes no stall with a full level that's shorter than a segment" {
  video = even_video([4_000, 5_000, 6_100, 7_930], 16, 10s)
  link = Link { speed: 125_000, wait: 680ms, holds_bodies: true }
  settings = Settings { safety_level: 780ms, full_level: 1s + each(5..40) * 10ms }
  var app = App.new(Clip { letter: 'A', video }, link, settings)
  app.line_up(Clip { letter: 'B', video })
  app.run_to_end()
  expect app.buffer.totals().stalls == 0
}

test "a size that's read a little after its bytes began to flow causes no stall" {
  video = even_video([4_000, 9_320, 23_113, 45_994], 16, 4s)
  link = Link { speed: 19_112, wait: 82_800us, size_after: 82_800us, holds_bodies: true }
  settings = Settings { safety_level: 1s, full_level: 2s + each(0..10) * 10ms }
  var app = App.new(Clip { letter: 'A', video }, link, settings)
  app.run_to_end()
  expect app.buffer.totals().stalls == 0
}
