import playbuffer { Request, Settings }
import ./rig { Rig, body, fastest, roomy, slow }

// Buffers 16 s of the lowest quality, and then the connection improves.
fn Rig.start_upgrade(edit self) -> Request {
  @fetch(8, slow)
  expect @stored(8) == "00000000"
  loop {
    request = @request()
    if request.is_upgrade { return request }
    @deliver(request, fastest)
  }
}

test "poor segments ahead of the viewer are replaced when the connection improves" {
  var rig = Rig.new(15)
  rig.fetch(6, slow)
  rig.watch(3s)
  while rig.order() is some(:fetch(request)) { rig.deliver(request, fastest) }
  expect rig.stored(15) == "002222222222222"
}

test "a segment with no time for the best quality is upgraded to one that there's time for" {
  (speed, expected) = each((90_000, "011111"), (150_000, "012222"))
  var rig = Rig.new(30)
  rig.fetch(6, slow)
  rig.now += 4s
  while rig.order() is some(:fetch(request)) { rig.deliver(request, speed) }
  expect rig.stored(6) == expected
}

test "no upgrade starts below the safety level, even with nothing else to fetch" {
  safety_level = each(20s, 20.001s)
  var rig = Rig.new(10, Settings { ..roomy, safety_level })
  rig.fetch(2, slow)
  rig.fetch(8, fastest)
  expect rig.stored(2) == "00" and rig.buffer.buffered() == 20s
  expect (rig.order() is some(:fetch(_))) == (safety_level == 20s)
}

test "the old segment plays if its replacement is a byte short, and the upgrade is canceled" {
  var rig = Rig.new(30)
  upgrade = rig.start_upgrade()
  bytes = body(upgrade, 5_000)
  rig.buffer.receive_size(upgrade, bytes.size, rig.now)
  rig.buffer.receive(upgrade, bytes[..4_999], rig.now)
  rig.watch(upgrade.segment * 2s)

  opening = try rig.play(1s)
  expect opening.segment == upgrade.segment and opening.quality == 0 and opening.bytes.size == 2_000
  rig.buffer.receive(upgrade, bytes[4_999..], rig.now)
  expect rig.play(1s)?.quality == 0
  expect rig.order() == :cancel(upgrade)
}

test "a replacement that's complete at the last moment is played" {
  var rig = Rig.new(30)
  upgrade = rig.start_upgrade()
  rig.watch(upgrade.segment * 2s)
  rig.deliver(upgrade, fastest)
  opening = try rig.play(1s)
  expect opening.quality == upgrade.quality and opening.bytes[..99] == body(upgrade, 99)
}

test "an upgrade that will be late is abandoned, and nothing is lost" {
  var rig = Rig.new(30)
  upgrade = rig.start_upgrade()
  before = rig.stored(30)
  rig.buffer.receive_size(upgrade, 20_000, rig.now)
  expect rig.trickle(upgrade, 800, 2s) == :cancel(upgrade)
  expect rig.stored(30) == before
}

test "an upgrade gives way after its first 500 ms if the buffer is no longer safe" {
  var rig = Rig.new(30, Settings { ..roomy, safety_level: 13s })
  rig.fetch(6, slow)
  rig.now += 4s
  rig.fetch(1, fastest)
  upgrade = rig.request()
  expect upgrade.is_upgrade and rig.buffer.buffered() == 14s
  rig.buffer.receive_size(upgrade, 9_000, rig.now)
  rig.buffer.receive(upgrade, body(upgrade, 8_999), rig.now)

  rig.watch(1.001s)
  expect rig.trickle(upgrade, 0, 400ms) is none
  expect rig.trickle(upgrade, 0, 100ms) == :cancel(upgrade)
}

test "an upgrade that has no room beside the old copy is canceled" {
  var rig = Rig.new(30)
  upgrade = rig.start_upgrade()
  before = rig.stored(30)
  rig.buffer.receive_size(upgrade, roomy.memory, rig.now)
  expect rig.order() == :cancel(upgrade) and rig.stored(30) == before
}

test "with the whole video stored, a probe finds that the connection has improved" {
  var rig = Rig.new(10)
  rig.fetch(10, slow)
  rig.watch(1s)
  rig.now += 3.9s
  expect rig.order() is none

  rig.now += 100ms
  probe = rig.request()
  expect probe.is_upgrade and probe.segment == 9 and probe.quality == 1
  rig.deliver(probe, fastest)
  while rig.order() is some(:fetch(request)) { rig.deliver(request, fastest) }
  expect rig.stored(10) == "0222222222"
}

test "a probe on a dead connection is dropped, and isn't repeated while the viewer is paused" {
  var rig = Rig.new(10)
  rig.fetch(9, slow)
  last = rig.request()

  // In one piece, the probe's body should take 4 s, so it's overdue after 8.5 s.
  (is_in_parts, patience) = each((true, 3s), (false, 8.5s))
  if is_in_parts {
    rig.buffer.receive_size(last, 2_000, rig.now)
    expect rig.trickle(last, slow, 1s) is none
  } else {
    rig.deliver(last, slow)
  }

  rig.watch(1s)
  rig.now += 4s
  probe = rig.request()
  expect rig.trickle(probe, 0, patience - 100ms) is none
  expect rig.trickle(probe, 0, 100ms) == :cancel(probe)
  rig.now += 1h
  expect rig.order() is none

  rig.watch(1s)
  expect rig.request().is_upgrade
}
