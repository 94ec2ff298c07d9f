// How the times of a body's pieces decide whether it's waited for, and what's ordered next.

import ./script { Script }
import ./videos { video_of }

test "a download is canceled when the signal is lost between its pieces" {
  var script = Script.new()
  script.fetch(100ms)
  request = script.start()
  expect request.segment == 1 and request.quality == 2
  for time in [350ms, 600ms] { script.give(request, 5_000, time) }

  script.idle_until(2.1s)
  expect script.rig.order() == :cancel(request)
  retry = script.start()
  expect retry.segment == 1 and retry.quality == 0
}

test "bytes are taken to flow between a body's pieces" {
  var script = Script { ..Script.new(video_of(2)), is_playing: true }
  script.fetch(100ms)
  request = script.rig.request()
  expect request.segment == 1 and request.quality == 2
  script.rig.buffer.receive_size(request, 36_000, script.rig.now)
  for time in [700ms, 1.3s, 1.9s] { script.give(request, 12_000, time) }

  script.idle_until(4.1s)
  totals = script.rig.buffer.totals()
  expect script.rig.buffer.position() == 4s and totals.stalls == 0 and totals.abandoned == 0
}

test "a body's real size sets how long it's waited for" {
  (size, canceled) = each<(Size?, Duration)>((30_000, 3.6s), (none, 2.6s))
  var script = Script.new()
  script.fetch(100ms)
  request = script.rig.request()
  expect request.segment == 1 and request.quality == 2
  if size is some(bytes) {
    script.rig.buffer.receive_size(request, bytes, script.rig.now)
  }

  script.idle_until(canceled)
  expect script.rig.order() == :cancel(request)
}

test "a doubtful speed lasts only until the next sample" {
  var script = Script.new()
  first = script.start()
  script.give(first, 1_900, 600ms)
  script.give(first, 100, 610ms)
  expect script.fetch_lowest(2, 400ms) == "A1 A2"
}

test "a first reply's second piece isn't waited for without end" {
  var script = Script.new()
  first = script.start()
  for time in [100ms, 5s] { script.give(first, 1_000, time) }
  expect script.fetch_lowest(5, 10ms) == "A1 A2 A3 A4 A5" and script.elapsed() == 5.05s

  upgrade = script.start()
  expect upgrade.is_upgrade and upgrade.segment == 2 and upgrade.quality == 1
}
