import ./rig { Rig, faster }

test "playback starts in the lowest quality, and climbs to what the connection can carry" {
  (speed, expected) =
    each((20_000, "000000"), (60_000, "011111"), (110_000, "011122"), (900_000, "022222"))
  var rig = Rig.new(6)
  var first_qualities = ""
  while rig.order() is some(:fetch(request)) {
    if not request.is_upgrade { first_qualities.add("{request.quality}") }
    rig.deliver(request, speed)
  }

  expect first_qualities == expected
}

test "the quality drops when the connection slows" {
  var rig = Rig.new(6)
  rig.fetch(3, faster)
  rig.fetch(3, 10_000)
  expect rig.stored(6) == "022200"
}

test "downloads that keep failing at once bring the quality down, so playback goes on" {
  var rig = Rig.new(6)
  rig.fetch(1, faster)
  for _ in 0..3 {
    request = rig.request()
    expect request.quality == 2
    rig.buffer.report_failure(request, rig.now)
  }

  expect rig.request().quality == 0
}
