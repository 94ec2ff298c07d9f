import playbuffer { Request, Settings }
import ./faults { Fault, spoil }
import ./rig { Rig, fastest, roomy, slow }
import ./script { Script }
import ./videos { video_of }

test "a video starts even if its best quality always comes with a bad size" {
  var rig = Rig.new(1)
  rig.fetch(1, fastest)
  rig.buffer.load(video_of(1), rig.now)
  for _ in 0..5 {
    request = rig.request()
    expect request.quality == 2
    expect rig.buffer.receive_size(request, 0, rig.now) fails :bad_size
    expect rig.order() == :cancel(request)
  }

  poorer = rig.request()
  expect poorer.quality == 1
  rig.deliver(poorer, fastest)

  // The next video isn't blamed for it.
  rig.buffer.load(video_of(1), rig.now)
  expect rig.request().quality == 2
}

test "the lowest quality is asked for however often it fails" {
  var rig = Rig.new(1)
  for _ in 0..300 { rig.buffer.report_failure(rig.request(), rig.now) }
  expect rig.request().quality == 0
}

// Fails the next orders, and returns a digit for each one's quality.
fn Rig.fail_orders(edit self, count: Size, fault: Fault = :not_found) -> Text {
  var qualities = ""
  for _ in 0..count {
    request = @request()
    qualities.add("{request.quality}")

    // A reply that's quick until it's cut short would earn a better quality by its speed.
    @now += 1s
    spoil(edit self, request, fault)
  }

  qualities
}

test "every fifth failure of the lowest quality, of any kind, is followed by the next quality" {
  var rig = Rig.new(1)
  rig.fetch(1, slow)
  rig.buffer.load(video_of(1), rig.now)
  expect rig.fail_orders(42, each(Fault.all)) == "000001".repeat(5) + "0".repeat(12)
}

test "a fallback is skipped if there's no second quality, or the memory rules it out" {
  (qualities, memory, sixth) = each((1, 48_000, "0"), (2, 47_500, "0"), (2, 48_000, "1"))
  var rig = Rig.new(1, Settings { ..roomy, memory })
  rig.buffer.load(video_of(1, qualities), rig.now)
  expect rig.fail_orders(7) == "00000{sixth}0"
}

test "without room for a fallback, a safe buffer waits, and a low one tries five failures later" {
  stored = each(3, 4)
  var rig = Rig.new(1, Settings { ..roomy, memory: 48_000 }), video = video_of(9)
  video.set_size(stored, 1, 48_001 - stored * 2_000)
  rig.buffer.load(video, rig.now)
  rig.fetch(stored, slow)
  expect rig.fail_orders(5) == "00000"
  if rig.buffer.buffered() == 8s {
    expect rig.order() is none
  } else {
    expect rig.fail_orders(1) == "0"
  }

  rig.watch(2s)
  expect rig.fail_orders(5) == if stored == 4 { "10000" } else { "00001" }
}

test "a fallback is never abandoned for being late" {
  var rig = Rig.new(1)
  expect rig.fail_orders(5) == "00000"
  request = rig.request()
  expect request.quality == 1 and rig.trickle(request, 0, 1m) is none
}

test "a segment's failures count across a seek and a swipe, and not toward another segment" {
  var rig = Rig.new(1)
  rig.fetch(1, slow)
  rig.buffer.line_up(video_of(2))
  expect rig.fail_orders(2) == "00"
  rig.buffer.move_on(rig.now)
  expect rig.fail_orders(3) == "000"
  rig.buffer.seek(2s, rig.now)
  expect rig.fail_orders(4) == "0000"
  rig.buffer.seek(0s, rig.now)
  expect rig.fail_orders(2) == "10"
}

test "fetching ahead doesn't use up the current video's fallback" {
  var script = Script.new()
  script.rig.buffer.line_up(video_of(10))
  for second in 1..=5 {
    request = script.rig.request()
    expect not request.is_for_next and request.segment == 0 and request.quality == 0
    script.idle_until(second * 1s)
    script.rig.buffer.report_failure(request, script.rig.now)
  }

  script.rig.buffer.seek(18s, script.rig.now)
  expect script.fetch_lowest(3, 1s) == "A9 B0 B1" and script.elapsed() == 8s
  script.rig.buffer.seek(0s, script.rig.now)
  fallback = script.start()
  expect not fallback.is_for_next and fallback.segment == 0 and fallback.quality == 1
}

test "a quality that failed when the signal was lost is fetched once it's back" {
  var rig = Rig.new(15)
  rig.fetch(5, fastest)
  spoil(edit rig, rig.request(), :cut_short)
  for _ in 0..20 { spoil(edit rig, rig.request(), :not_found) }
  while rig.order() is some(:fetch(request)) { rig.deliver(request, fastest) }
  expect rig.stored(15) == "022222222222222"
}

test "a probe isn't spent on a broken quality" {
  var rig = Rig.new(10)
  rig.fetch(10, slow)
  for segment in [9, 9, 9, 9, 9, 8] {
    rig.watch(1ms)
    rig.now += 4s
    probe = rig.request()
    expect probe.segment == segment
    spoil(edit rig, probe, :not_found)
  }
}

// `faults` has a row for each segment, with what's wrong with its two better qualities.
test "broken qualities get a few tries each, and the video plays" (faults: [[Fault?; 2]; 8]) {
  var rig = Rig.new(faults.size), asked = List<(Int, Int)>()
  is_viewer_waiting = each(true, false)
  loop {
    while rig.order() is some(order) {
      :fetch(request) = order else continue
      Request { segment, quality, .. } = request
      asked.push((segment, quality))
      expect asked.count(other => other == (segment, quality)) <= 5
      if quality > 0 and faults[segment][quality - 1] is some(fault) {
        spoil(edit rig, request, fault)
      } else {
        rig.deliver(request, fastest)
      }

      if is_viewer_waiting { rig.watch(rig.buffer.buffered()) }
    }

    if rig.play(2s) is none { break }
  }

  expect rig.buffer.play(2s, rig.now) is :ended
}
