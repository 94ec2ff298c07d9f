// What's fetched when a segment's lowest quality keeps failing.

import random
import ./ride { App, Clip, Link }
import ./videos { even_video, light_bitrates, usual_bitrates }

fn one_minute(link: Link) -> App { App.new(Clip.new('A', usual_bitrates, 30), link) }

test "a segment whose lowest quality always fails plays in the next one up" {
  (speed, start) = each((5_000_000, 1s), (400_000, 4s))
  var app = one_minute(Link { speed, wait: 0s, failing: :one_copy((0, 0)) })
  app.run_until(start)
  expect app.shown.first()?.quality == 1
  expect app.fetches_of("A0") == app.fetches[..6] and app.fetches[5].canceled is none
  expect app.fetches[..6].map(fetch => fetch.request.quality) == [0, 0, 0, 0, 0, 1]

  app.run_to_end()
  expect app.shown.size == 30
}

test "in an outage, the next quality is tried five times, and the lowest is never given up on" {
  var app = one_minute(Link { speed: 400_000, wait: 0s, failing: :all_until(5s) })
  app.run_until(6.5s)
  expect app.shown.first()?.quality == 0
  orders = app.fetches_of("A0").map(fetch => fetch.request.quality)
  expect orders.size > 90
  for at, quality in orders {
    expect quality == if at + 1 is 6 | 12 | 18 | 24 | 30 { 1 } else { 0 }
  }

  app.run_to_end()
  expect app.buffer.totals().stalls == 0
}

// The connection is from a little under the lowest bitrate to 100 times that.
test "whichever copy is broken, both videos play to their ends" {
  var rng = random.new(each(0..200))
  video = even_video(light_bitrates[..3], 8, (1 + rng.below(6)) * 1s)
  wait = rng.below(60) * 10ms
  link = Link {
    speed: 4_000 << rng.below(8),
    wait,
    size_after: [none, some(wait / 2)][rng.below(2)],
    holds_bodies: rng.below(2) == 0,
    failing: :one_copy((rng.below(8), [0, 0, 1, 2][rng.below(4)])),
  }

  var app = App.new(Clip { letter: 'A', video }, link)
  app.line_up(Clip { letter: 'B', video })
  for _ in 0..2 {
    deadline = app.elapsed + 3m
    while not app.has_ended and app.elapsed < deadline { app.step() }
    expect app.has_ended and app.shown.size == 8
    if app.next is not none { app.move_on() }
  }
}
