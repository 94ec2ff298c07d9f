import playbuffer { Request }
import ./rig { Rig, body, faster, slow }

// Buffers 6 s on a fast connection, and starts on 20,000 bytes of the best quality.
fn Rig.start_best(edit self) -> Request {
  @fetch(3, faster)
  request = @request()
  expect request.quality == 2
  request
}

test "a download that will be late is replaced by a lower quality" {
  var rig = Rig.new(9)
  request = rig.start_best()
  rig.buffer.receive_size(request, 20_000, rig.now)
  expect rig.trickle(request, slow, 2s) == :cancel(request)

  retry = rig.request()
  expect retry.segment == request.segment and retry.quality == 0
}

test "silence counts as being late, even before the size has arrived" {
  var rig = Rig.new(9)
  request = rig.start_best()
  expect rig.trickle(request, 0, 1.4s) is none
  expect rig.trickle(request, 0, 100ms) == :cancel(request)
}

test "a download that has slowed is kept if it will still be in time" {
  var rig = Rig.new(9)
  request = rig.start_best()
  rig.buffer.receive_size(request, 20_000, rig.now)
  expect rig.trickle(request, 32_000, 5s) is some(:fetch(_))
  expect rig.stored(4) == "0222"
}

test "a late download is kept if it has fewer bytes to go than a lower quality has in all" {
  var rig = Rig.new(9)
  request = rig.start_best()
  rig.buffer.receive_size(request, 20_000, rig.now)
  rig.buffer.receive(request, body(request, 18_000), rig.now)
  expect rig.trickle(request, 0, 1m) is none
}

test "the lowest quality is never abandoned for being late" {
  var rig = Rig.new(9)
  request = rig.request()
  expect rig.trickle(request, 0, 1m) is none
}

test "a download isn't judged in its first 500 ms, however late it looks" {
  var rig = Rig.new(9)
  rig.fetch(1, faster)
  request = rig.request()
  rig.buffer.receive_size(request, 900_000, rig.now)
  rig.now += 500ms - 1us
  expect rig.order() is none
  rig.now += 1us
  expect rig.order() == :cancel(request)
}

test "with 28 s buffered, a reply that takes 600 ms to begin is waited for" {
  var rig = Rig.new(30)
  rig.fetch(15, faster)
  rig.now += 4s
  rig.watch(2s)
  request = rig.request()
  expect request.quality == 2
  expect rig.trickle(request, 0, 600ms) is none
}

// The viewer watches some of what's buffered, the connection rests, and then a reply is slow.
data Turn { watched: u8, rest: u8, delay: u8 }

test "no download is abandoned for a delay that it has ample time for" (turns: List<Turn>) {
  // These lead to new segments, upgrades and probes.
  (segments, speed) = each((60, faster), (60, slow), (15, slow))
  var rig = Rig.new(segments)
  rig.fetch(15, speed)
  for turn in turns {
    rig.watch(min(Int(turn.watched) * 20ms, rig.buffer.buffered()))
    rig.now += Int(turn.rest) * 40ms
    :fetch(request) = (rig.order() else continue) else panic("expected a fetch")
    time_left = request.segment * 2s - rig.buffer.position()
    delay = min(time_left / 4, 3s) * Int(turn.delay) / 256
    expect rig.trickle(request, 0, delay) is none
    rig.deliver(request, faster)
  }
}

test "a late download is abandoned even if it's larger than a better quality's estimate" {
  var rig = Rig.new(9)
  rig.fetch(1, 300_000)
  rig.watch(2s)
  request = rig.request()
  expect request.quality == 1
  rig.buffer.receive_size(request, 400_000, rig.now)
  expect rig.trickle(request, 400_000, 500ms) == :cancel(request)
}

test "a download is judged by what's left of the usual wait, and by none once its reply begins" {
  var rig = Rig.new(9)
  first = rig.request()
  rig.now += 900ms
  rig.deliver(first, 1_600_000)

  request = rig.request()
  expect request.quality == 2
  rig.watch(1.3s)
  rig.now += 500ms

  // It has 700 ms. It needs 400 ms more of its wait and 100 ms of flow, or just 650 ms of flow.
  if each(true, false) { rig.buffer.receive_size(request, 130_000, rig.now) }
  expect rig.order() is none
}
