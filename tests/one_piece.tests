// Apps that get a reply's body all at once, with its size or after it.

import playbuffer { Settings, Video }
import ./ride { App, Clip, Link, ride }

// The bytes flow from 100 ms. The size is given then, or else with the body.
fn each_link(speed: Int) -> Link {
  Link { speed, wait: 100ms, size_after: each(none, some(100ms)), holds_replies: true }
}

test "a steady connection that's just enough for the lowest quality doesn't stall" {
  (duration, better, speed) = each((10s, 600_000, 320_000), (3s, 330_000, 350_000))
  expect ride(Video.new([300_000, better], List.filled(12, duration)), each_link(speed)).stalls == 0
}

test "nor does fetching a long opening, with a low safety level" {
  video = Video.new([2_400, 6_800, 14_400, 28_800], List.filled(12, 10s))
  link = Link { speed: 7_125, wait: 0s, holds_replies: true }
  var app = App.new(Clip { letter: 'A', video }, link, Settings { opening: 30s, safety_level: 1s })
  app.line_up(Clip { letter: 'B', video })
  app.run_to_end()
  expect app.buffer.totals().stalls == 0 and app.buffer.next_ready() == 30s
}
