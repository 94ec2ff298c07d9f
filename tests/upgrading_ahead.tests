// Which of the next video's segments are upgraded, when, and what a swipe does to such an upgrade.

import playbuffer { Settings, Video }
import ./rig { Rig, body, fast, roomy, slow }
import ./script { Script }
import ./videos { even_video, video_of }

// Stores the next video's opening in the lowest quality. The current one's last fetch then shows a
// fast connection, and leaves it whole or at the full level. It has one quality, so it has no
// upgrades or probes of its own. The viewer is paused.
fn improved(segments: Size, next: Video = video_of(5), settings: Settings = roomy) -> Rig {
  var rig = Rig.new(1, settings)
  rig.buffer.load(video_of(segments, qualities: 1), rig.now)
  rig.buffer.line_up(next)
  rig.fetch(min(segments, settings.full_level / 2s) + 1, slow)
  expect rig.buffer.next_ready() == 4s
  rig.now += 4s
  rig.fetch(1, fast)
  rig
}

test "no upgrade ahead starts below the safety level, even with the current video's rest stored" {
  var rig = improved(6)
  rig.watch(4s + each(0s, 1us))
  expect (rig.order() is not none) == (rig.buffer.buffered() == 8s)
}

test "an upgrade ahead that has started goes on below the safety level, with the rest stored" {
  var rig = improved(6)
  request = rig.request()
  rig.watch(12s)
  expect rig.trickle(request, 0, 1m) is none
}

test "an upgrade ahead needs time for itself and for the current video's next segment" {
  // With 10 s buffered, there's time for 50,000 bytes, and the current video's segment takes 2,000.
  (size, starts) = each((48_000, true), (48_001, false))
  var next = video_of(5)
  next.set_size(0, 2, size)
  var rig = Rig.new(1, Settings { ..roomy, full_level: 10s })
  rig.buffer.load(video_of(20, qualities: 1), rig.now)
  rig.buffer.line_up(next)
  rig.fetch(7, slow)
  expect rig.buffer.next_ready() == 4s
  rig.watch(2s)
  rig.now += 4s
  rig.fetch(1, fast)
  expect (rig.order() is not none) == starts
}

const tight = Settings { memory: 120_000, chunk_size: 500 }

test "an upgrade ahead needs room beside the old copy, and takes no lesser or later one instead" {
  // The current video has 12,000 bytes, and the opening 4,000.
  (size, starts) = each((104_000, true), (104_001, false))
  var next = video_of(5)
  next.set_size(0, 2, size)
  var rig = improved(6, next, tight)
  if not starts {
    expect rig.order() is none
    rig.watch(2s)
  }

  request = rig.request()
  expect request.is_for_next and request.segment == 0 and request.quality == 2
}

test "an upgrade ahead waits until the current video, playing on, won't need the memory" {
  // That will have 16 segments of 2,000 bytes at once, and is allowed one more for an upgrade.
  (size, starts) = each((84_000, true), (84_001, false))
  var next = video_of(5)
  next.set_size(0, 2, size)
  var rig = improved(40, next, tight)
  if not starts {
    while rig.buffer.position() < 50s {
      expect rig.order() is none
      rig.watch(2s)
      expect not rig.fetch(1, fast)[0].is_for_next
    }
  }

  request = rig.request()
  expect request.is_for_next and request.is_upgrade and request.segment == 0
}

test "an upgrade of the opening counts memory in whole chunks" {
  (memory, starts) = each((63_000, true), (61_500, false))
  var script = Script.new(video_of(40, qualities: 1), Settings { memory, chunk_size: 1_500 })
  script.rig.buffer.line_up(video_of(10, qualities: 2))
  expect script.fetch_lowest(8, 1s) == "A0 A1 A2 A3 A4 B0 B1 A5"
  expect script.fetch_lowest(9, 10ms) == "A6 A7 A8 A9 A10 A11 A12 A13 A14"
  if starts {
    request = script.fetch(10ms)
    expect request.is_for_next and request.is_upgrade and request.segment == 0
  }

  script.idle_until(20s)
}

test "a quality of the current video that the memory rules out doesn't hold up an upgrade ahead" {
  var rig = Rig.new(1, tight)
  rig.buffer.load(even_video([8_000, 400_000], 6), rig.now)
  rig.buffer.line_up(video_of(5))
  rig.fetch(7, slow)
  rig.now += 4s
  rig.fetch(1, fast)
  request = rig.request()
  expect request.is_for_next and request.is_upgrade
}

test "an upgrade ahead that doesn't fit is canceled, and takes nothing from the opening" {
  var rig = improved(6, settings: tight)
  request = rig.request()
  rig.buffer.receive_size(request, 104_001, rig.now)
  expect rig.order() == :cancel(request) and rig.order() is none
  expect rig.buffer.next_ready() == 4s and rig.stored(6) == "000000"

  rig.watch(2s)
  expect rig.request().segment == 0
}

test "no upgrade ahead starts while a segment of the opening is missing" {
  var rig = Rig.new(1, tight), next = video_of(5)
  for quality in 0..3 { next.set_size(1, quality, 120_000) }
  rig.buffer.load(video_of(6, qualities: 1), rig.now)
  rig.buffer.line_up(next)
  rig.fetch(6, slow)
  rig.now += 4s
  rig.fetch(1, fast)
  expect rig.buffer.next_ready() == 2s and rig.order() is none
}

test "an upgrade ahead comes after a probe" {
  // No better quality of the current video is within its share.
  var rig = Rig.new(1)
  rig.buffer.load(even_video([8_000, 400_000], 6), rig.now)
  rig.buffer.line_up(video_of(5))
  rig.fetch(7, slow)
  rig.now += 4s
  rig.fetch(1, fast)
  rig.watch(1s)
  is_probe_due = each(false, true)
  if is_probe_due { rig.now += 4s }
  request = rig.request()
  expect request.is_upgrade and request.is_for_next != is_probe_due
}

test "the current video takes an upgraded segment's memory as it would any other's" {
  var rig = improved(40, settings: tight)
  expect rig.fetch(2, fast).all(request => request.is_for_next and request.is_upgrade)
  rig.watch(2s)

  // 28,000 bytes can be played, and this leaves room for one segment of 20,000.
  request = rig.request()
  rig.buffer.receive_size(request, 72_000, rig.now)
  rig.buffer.receive(request, body(request, 72_000), rig.now)
  expect rig.buffer.buffered() == 30s and rig.buffer.next_ready() == 2s
}

test "an upgrade ahead that's refused partway leaves the old copy, and stops the upgrades" {
  var rig = improved(40)
  request = rig.request()
  rig.buffer.receive_size(request, 100, rig.now)
  rig.buffer.receive(request, body(request, 99), rig.now)
  expect rig.buffer.receive(request, "xx", rig.now) fails :too_many_bytes
  expect rig.order() == :cancel(request) and rig.order() is none
  expect rig.buffer.totals().upgrades == 0

  rig.buffer.move_on(rig.now)
  expect rig.stored(3) == "00." and rig.play(2s)?.bytes.size == 2_000
}

test "after a swipe, an upgrade ahead is canceled when its segment begins, and the old copy plays" {
  var rig = improved(6)
  request = rig.request()
  rig.buffer.receive_size(request, 20_000, rig.now)
  rig.buffer.move_on(rig.now)
  expect rig.order() is none and rig.play(1s)?.quality == 0
  expect rig.order() == :cancel(request)

  rig.buffer.receive(request, body(request, 20_000), rig.now)
  expect rig.play(1s)?.quality == 0 and rig.buffer.totals().upgrades == 0
}

test "after a swipe, an upgrade ahead replaces its segment if it's in time, and counts once" {
  var rig = improved(6, video_of(2))
  rig.fetch(1, fast)
  request = rig.request()
  rig.buffer.move_on(rig.now)
  rig.buffer.line_up(video_of(2))
  rig.watch(1s)
  rig.deliver(request, fast)
  expect rig.stored(2) == "22" and rig.buffer.totals().upgrades == 2
  expect rig.buffer.next_ready() == 0s

  rig.watch(1s)
  expect rig.play(2s)?.bytes == body(request, 20_000)
}

test "after a swipe, an upgrade ahead can be late, with its age counted from its order" {
  var rig = improved(6, video_of(2))
  rig.fetch(1, fast)
  request = rig.request()
  rig.buffer.receive_size(request, 20_000, rig.now)
  expect rig.trickle(request, 0, 5s) is none
  rig.buffer.move_on(rig.now)
  expect rig.order() == :cancel(request) and rig.stored(2) == "20"
}
