fn at(time: Duration) -> MonotonicTime { MonotonicTime.distant_past() + time }

// Runs one download at a steady speed, from `start` to `end`.
fn Meter.run(edit self, bytes_per_second: Size, start: Duration, end: Duration) {
  @start(at(start))
  @begin_reply(at(start))
  for tick in 1..=(end - start) / 100ms { @count(bytes_per_second / 10, at(start + tick * 100ms)) }
}

test "a short pause between downloads isn't counted" {
  var meter = Meter.new()
  expect meter.speed() == 0.0
  meter.run(1_000, 0s, 1s)
  meter.run(1_000, 3s, 3.5s)
  expect meter.speed() == 1_000.0
}

test "the estimate falls in a second and a half, and takes four to rise" {
  var meter = Meter.new()
  meter.run(9_000, 0s, 4s)
  meter.run(0, 4s, 5.5s)
  expect meter.speed() == 0.0

  meter.run(1_000, 5.5s, 9.5s)
  meter.run(9_000, 9.5s, 11.5s)
  expect meter.speed() == 5_000.0
  meter.run(9_000, 11.5s, 13.5s)
  expect meter.speed() == 9_000.0
}

test "stale samples last until there's a new one" {
  var meter = Meter.new()
  meter.run(1_000, 0s, 4s)
  expect not meter.is_stale(at(7.9s)) and meter.is_stale(at(8s))
  meter.start(at(8s))
  meter.begin_reply(at(8s))
  expect meter.speed() == 1_000.0
  meter.finish(2_000, at(8.25s))
  expect meter.speed() == 8_000.0
}

test "a download that takes no time, or less, has a finite speed" {
  var meter = Meter.new()
  meter.start(at(1s))
  meter.begin_reply(at(1s))
  meter.finish(50, at(each(1s, 0.9s)))
  expect meter.speed() == 50_000.0
}

test "the last bytes of an abandoned download aren't counted toward the next" {
  var meter = Meter.new()
  meter.run(9_000, 0s, 400ms)
  meter.run(1_000, 1s, 1.5s)
  expect meter.speed() == 1_000.0
}
