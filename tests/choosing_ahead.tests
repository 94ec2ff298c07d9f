// Which of the next video's segments are fetched, when, and in which quality.

import playbuffer { Settings }
import ./rig { Rig, body, fast, roomy, slow }
import ./videos { video_of }

test "the opening is the segments that start within Settings.opening" {
  (opening, count) = each((0s, 0), (1us, 1), (4s, 2), (4s + 1us, 3), (1h, 5))
  var rig = Rig.new(1, Settings { ..roomy, opening })
  rig.buffer.line_up(video_of(5))
  rig.fetch(1, slow)
  for segment, request in rig.fetch(count, slow) {
    expect request.is_for_next and request.segment == segment
  }

  expect rig.order() is none and rig.buffer.next_ready() == count * 2s
}

test "a download ahead takes the best quality within an 80% share, or else the lowest" {
  (speed, quality) = each((4_000, 0), (39_000, 0), (40_000, 1), (99_000, 1), (100_000, 2))
  var rig = Rig.new(1)
  rig.buffer.line_up(video_of(1))
  expect rig.fetch(2, speed)[1].quality == quality
}

test "a download ahead doesn't take a quality that the memory couldn't hold a safe amount of" {
  (memory, quality) = each((120_000, 2), (119_500, 1), (47_500, 0))
  var rig = Rig.new(1, Settings { ..roomy, memory })
  rig.buffer.line_up(video_of(1))
  expect rig.fetch(2, fast)[1].quality == quality
}

test "a download ahead needs time for itself and the current video's next segment at its lowest" {
  // With 10 s buffered, there's time for 4,000 bytes, and the current video's segment takes half.
  (size, is_for_next) = each((2_000, true), (2_001, false))
  var rig = Rig.new(20), next = video_of(1)
  next.set_size(0, 0, size)
  rig.buffer.line_up(next)
  expect rig.fetch(5, slow).all(request => not request.is_for_next)
  expect rig.request().is_for_next == is_for_next
}

test "a download ahead may start with the buffer full" {
  var rig = Rig.new(20)
  rig.fetch(15, slow)
  expect rig.order() is none
  rig.buffer.line_up(video_of(1))
  expect rig.request().is_for_next
}

test "the opening comes before the current video's upgrades, and its own come after them" {
  var rig = Rig.new(5, Settings { ..roomy, opening: 10s })
  rig.fetch(5, slow)
  rig.buffer.line_up(video_of(5))
  var ahead = rig.fetch(2, slow)

  // After a rest, the next download replaces the speed.
  rig.now += 4s
  ahead += rig.fetch(3, fast)
  expect ahead.all(request => request.is_for_next)
  expect ahead.map(request => request.quality) == [0, 0, 0, 2, 2]
  var upgrades = List<(Bool, Size)>()
  while rig.order() is some(:fetch(request)) {
    expect request.is_upgrade
    upgrades.push((request.is_for_next, request.segment))
    rig.deliver(request, fast)
  }

  expect upgrades
    == [(false, 1), (false, 2), (false, 3), (false, 4), (true, 0), (true, 1), (true, 2)]
  rig.buffer.move_on(rig.now)
  expect rig.stored(5) == "22222"
}

test "a missing segment of the opening comes before a probe" {
  var rig = Rig.new(6)
  rig.fetch(6, slow)
  rig.watch(1s)
  rig.now += 4s
  is_lined_up = each(false, true)
  if is_lined_up { rig.buffer.line_up(video_of(1)) }
  request = rig.request()
  expect request.is_for_next == is_lined_up and request.is_upgrade != is_lined_up
}

test "without room, a download ahead takes no poorer quality, and holds up no new segment" {
  var rig = Rig.new(20, Settings { ..roomy, memory: 120_000 }), next = video_of(1)
  next.set_size(0, 2, 120_000)
  rig.buffer.line_up(next)
  for _ in 0..2 {
    while rig.order() is some(:fetch(request)) {
      expect not request.is_for_next
      rig.deliver(request, fast * 100)
    }

    expect rig.buffer.buffered() >= 10s
    rig.watch(4s)
  }
}

test "the reply to a download ahead counts toward the usual wait" {
  var rig = Rig.new(1, Settings { ..roomy, opening: 8s })
  rig.buffer.line_up(video_of(4))
  rig.fetch(1, fast)
  for _ in 0..2 {
    request = rig.request()
    expect request.quality == 2
    rig.now += 1s
    rig.deliver(request, fast * 100)
  }

  expect rig.request().quality < 2
}

test "moving on keeps the sizes that are known" {
  var rig = Rig.new(1)
  rig.buffer.line_up(video_of(1))
  rig.fetch(1, fast * 10)
  request = rig.request()
  rig.buffer.receive_size(request, roomy.memory + 1, rig.now)
  expect request.quality == 2 and rig.order() == :cancel(request)

  rig.buffer.move_on(rig.now)
  expect rig.request().quality == 1
}

test "moving on keeps the failures, which count toward giving up on a quality" {
  var rig = Rig.new(1)
  rig.buffer.line_up(video_of(1))
  rig.fetch(1, fast * 10)
  for count in 0..5 {
    if count == 2 { rig.buffer.move_on(rig.now) }
    request = rig.request()
    expect request.quality == 2 and request.is_for_next == (count < 2)
    expect rig.buffer.receive_size(request, 0, rig.now) fails :bad_size
    expect rig.order() == :cancel(request)
  }

  expect rig.request().quality == 1
}

test "a download that has carried on belongs to the current video, whatever is lined up next" {
  var rig = Rig.new(1)
  rig.buffer.line_up(video_of(1))
  rig.fetch(1, slow)
  request = rig.request()
  rig.buffer.move_on(rig.now)
  rig.buffer.line_up(video_of(1))
  if each(false, true) { rig.buffer.withdraw() }
  expect rig.order() is none

  rig.deliver(request, slow)
  expect rig.buffer.next_ready() == 0s and rig.play(2s)?.bytes == body(request, 2_000)
}
