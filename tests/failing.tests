import playbuffer { Request }
import ./rig { Rig, body, usual_size, video_of }

const fast = 9_000_000

test "a video starts even if its best quality always comes with a bad size" {
  var rig = Rig.new(1)
  rig.fetch(1, fast)
  rig.buffer.load(video_of(1), rig.now)
  for _ in 0..5 {
    request = rig.request()
    expect request.quality == 2
    expect rig.buffer.receive_size(request, 0, rig.now) fails :bad_size
    expect rig.order() == :cancel(request)
  }

  fallback = rig.request()
  expect fallback.quality == 1
  rig.deliver(fallback, fast)

  // The next video isn't blamed for it.
  rig.buffer.load(video_of(1), rig.now)
  expect rig.request().quality == 2
}

test "the lowest quality is asked for however often it fails" {
  var rig = Rig.new(1)
  for _ in 0..300 { rig.buffer.report_failure(rig.request(), rig.now) }
  expect rig.request().quality == 0
}

test "a quality that failed when the signal was lost is fetched once it's back" {
  var rig = Rig.new(15)
  rig.fetch(5, fast)
  rig.spoil(rig.request(), :cut_short)
  for _ in 0..20 { rig.spoil(rig.request(), :not_found) }
  while rig.order() is some(:fetch(request)) { rig.deliver(request, fast) }
  expect rig.stored(15) == "022222222222222"
}

test "a probe isn't spent on a broken quality" {
  var rig = Rig.new(10)
  rig.fetch(10, 16_000)
  for segment in [9, 9, 9, 9, 9, 8] {
    rig.watch(1ms)
    rig.now += 4s
    probe = rig.request()
    expect probe.segment == segment
    rig.spoil(probe, :not_found)
  }
}

type Fault = not_found | cut_short | bad_size | no_size | size_given_twice | too_many_bytes

// Answers a request quickly, but in a way that makes it fail.
fn Rig.spoil(edit self, request: Request, fault: Fault) {
  size = usual_size(request)
  @now += 20ms
  if fault is :cut_short | :size_given_twice | :too_many_bytes {
    @buffer.receive_size(request, size, @now)
    @buffer.receive(request, body(request, size - 1), @now)
  }

  match fault {
    :not_found | :cut_short => @buffer.report_failure(request, @now)
    :bad_size | :size_given_twice => expect @buffer.receive_size(request, 0, @now) fails _
    :no_size | :too_many_bytes => expect @buffer.receive(request, "ab", @now) fails _
  }
}

// `faults` has a row for each segment, with what's wrong with its two better qualities.
test "broken qualities get a few tries each, and the video plays" (faults: [[Fault?; 2]; 8]) {
  var rig = Rig.new(faults.size), asked = List<(Int, Int)>()
  is_viewer_waiting = each(true, false)
  loop {
    while rig.order() is some(order) {
      :fetch(request) = order else continue
      Request { segment, quality, .. } = request
      asked.push((segment, quality))
      expect asked.count(other => other == (segment, quality)) <= 5
      if quality > 0 and faults[segment][quality - 1] is some(fault) {
        rig.spoil(request, fault)
      } else {
        rig.deliver(request, fast)
      }

      if is_viewer_waiting { rig.watch(rig.buffer.buffered()) }
    }

    if rig.play(2s) is none { break }
  }

  expect rig.buffer.play(2s, rig.now) is :ended
}
