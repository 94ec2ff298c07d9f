import playbuffer { OutsideVideo, Settings, Totals }
import ./rig { Rig, body, faster, roomy, slow }
import ./videos { even_video, video_of }

test "a replay needs no downloads" {
  var rig = Rig.new(2)
  requests = rig.fetch(2, slow)
  rig.watch(4s)
  rig.buffer.seek(0s, rig.now)
  expect rig.order() is none and rig.buffer.buffered() == 4s
  expect rig.play(1s)?.bytes == body(requests[0], 2_000)
}

test "a seek goes to the start of its segment, or to the end" {
  var rig = Rig.new(3)
  (target, position) = each((0s, 0s), (1.999s, 0s), (2s, 2s), (5s, 4s), (6s, 6s))
  rig.buffer.seek(target, rig.now)
  expect rig.buffer.position() == position
  expect rig.buffer.seek(each(-1us, 6.001s), rig.now) fails OutsideVideo {}
  expect rig.buffer.position() == position
}

test "a seek cancels the download only if it's no longer the next that's needed" {
  var rig = Rig.new(9)
  rig.fetch(2, slow)
  request = rig.request()
  rig.buffer.seek(2s, rig.now)
  expect rig.order() is none

  rig.buffer.seek(12s, rig.now)
  expect rig.order() == :cancel(request)
  expect rig.request().segment == 6
}

test "going back to what was given up takes memory from the furthest segment" {
  var rig = Rig.new(6, Settings { ..roomy, memory: 6_000 })
  rig.fetch(3, slow)
  rig.watch(2s)
  rig.fetch(1, slow)
  rig.buffer.seek(0s, rig.now)
  expect rig.stored(6) == ".000.."
  rig.fetch(1, slow)
  expect rig.stored(6) == "000..." and rig.buffer.buffered() == 6s
}

test "the next video has all the memory and the known speed, and nothing of the last one" {
  var rig = Rig.new(9, Settings { ..roomy, memory: 120_000 })
  rig.fetch(5, faster)
  unfinished = rig.request()
  rig.buffer.receive_size(unfinished, 20_000, rig.now)
  :show(old_slice) = rig.buffer.play(1s, rig.now) else panic("expected a slice")

  rig.buffer.load(video_of(6), rig.now)
  rig.buffer.receive(unfinished, body(unfinished, 20_000), rig.now)
  expect rig.order() == :cancel(unfinished)
  expect rig.stored(6) == "......" and rig.buffer.position() == 0s
  rig.fetch(6, faster)
  expect rig.stored(6) == "222222"
  expect rig.buffer.segment_bytes(old_slice) fails _
}

test "leaving during a stall ends it, and the wait that follows isn't one" {
  var rig = Rig.new(3)
  rig.fetch(1, slow)
  rig.watch(2s)
  expect rig.play(1s) is none
  rig.now += 3s
  if each(true, false) {
    rig.buffer.seek(4s, rig.now)
  } else {
    rig.buffer.load(video_of(1), rig.now)
  }

  expect rig.play(1s) is none

  expect rig.changes() == [(0s, :started(0s)), (2s, :stalled), (2s, :left_stall(3s))]
  expect rig.buffer.totals() == Totals { stalls: 1, stalled_for: 3s }
}

test "the next video has its own bitrates and sizes, even if its segments are as long" {
  var heavy = video_of(3)
  heavy.set_size(0, 2, 900_000)
  (video, quality) = each(
    (video_of(3), 2),
    (video_of(3, qualities: 1), 0),
    (even_video([8_000, 16_000, 24_000, 32_000], 3), 3),
    (heavy, 1),
  )
  var rig = Rig.new(3)
  rig.fetch(1, faster)
  rig.buffer.load(video, rig.now)
  expect rig.request().quality == quality
}

test "a seek that's refused leaves the stall and the download going" {
  var rig = Rig.new(3)
  rig.fetch(1, slow)
  rig.watch(2s)
  request = rig.request()
  expect rig.play(1s) is none
  expect rig.buffer.seek(each(-1us, 6.001s), rig.now) fails OutsideVideo {}

  rig.deliver(request, slow)
  rig.watch(1s)
  expect rig.changes() == [(0s, :started(0s)), (2s, :stalled), (2s, :resumed(1s))]
}
