fn at(time: Duration) -> MonotonicTime { MonotonicTime.distant_past() + time }

// Passes on what a read gave, which may be nothing.
fn Meter.pass_on(edit self, bytes: Size, now: MonotonicTime) {
  if bytes == 0 { @note_silence(now) } else { @note_bytes(bytes, now) }
}

// Runs one download at a steady speed, from `start` to `end`.
fn Meter.run(edit self, bytes_per_second: Size, start: Duration, end: Duration) {
  @start(1_000, at(start))
  @note_size(1_000, at(start))
  for tick in 1..=(end - start) / 100ms {
    @pass_on(bytes_per_second / 10, at(start + tick * 100ms))
  }
}

test "a short pause between downloads isn't counted" {
  var meter = Meter.new()
  expect meter.speed() == 0.0
  meter.run(1_000, 0s, 1s)
  meter.run(1_000, 3s, 3.5s)
  expect meter.speed() == 1_000.0
}

test "the estimate falls in a second and a half, and takes four to rise" {
  var meter = Meter.new()
  meter.run(9_000, 0s, 4s)
  meter.run(0, 4s, 5.5s)
  expect meter.speed() == 0.0

  meter.run(1_000, 5.5s, 9.5s)
  meter.run(9_000, 9.5s, 11.5s)
  expect meter.speed() == 5_000.0
  meter.run(9_000, 11.5s, 13.5s)
  expect meter.speed() == 9_000.0
}

test "stale samples last until there's a new one" {
  var meter = Meter.new()
  meter.run(1_000, 0s, 4s)
  expect not meter.is_stale(at(7.9s)) and meter.is_stale(at(8s))
  meter.start(1_000, at(8s))
  meter.note_size(1_000, at(8s))
  expect meter.speed() == 1_000.0
  meter.finish(2_000, at(8.25s))
  expect meter.speed() == 8_000.0
}

test "a download that takes no time, or less, has a finite speed" {
  var meter = Meter.new()
  meter.start(1_000, at(1s))
  meter.note_size(1_000, at(1s))
  meter.finish(50, at(each(1s, 0.9s)))
  expect meter.speed() == 50_000.0
}

test "the last bytes of an abandoned download aren't counted toward the next" {
  var meter = Meter.new()
  meter.run(9_000, 0s, 400ms)
  meter.run(1_000, 1s, 1.5s)
  expect meter.speed() == 1_000.0
}

// Starts a download, and counts silence every 100 ms for `time`.
fn Meter.wait_from(edit self, start: Duration, time: Duration) {
  @start(1_000, at(start))
  for tick in 1..=time / 100ms { @note_silence(at(start + tick * 100ms)) }
}

// Runs one download of 1,000 bytes, which flow for 100 ms after the wait, and come in two parts.
fn Meter.fetch(edit self, start: Duration, wait: Duration) {
  @wait_from(start, wait)
  @note_size(1_000, at(start + wait))
  @note_bytes(500, at(start + wait + 50ms))
  @finish(500, at(start + wait + 100ms))
}

// It has had one reply, which took 600 ms to begin and then flowed at 10,000 bytes a second.
fn slow_to_reply() -> Meter {
  var meter = Meter.new()
  meter.fetch(0s, 600ms)
  meter
}

test "the first reply's wait is left out of the speed, however long it is" {
  wait = each(0s, 499ms, 500ms, 600ms, 20s)
  var meter = Meter.new()
  meter.fetch(0s, wait)
  expect meter.speed() == 10_000.0 and meter.usual_wait() == wait
}

test "a later reply's wait is left out of the speed until it's overdue, and then it's all silence" {
  (wait, speed) = each((1.7s - 1us, 10_000.0), (1.7s, 2_000.0 / 1.9))
  var meter = slow_to_reply()
  meter.fetch(1s, wait)
  expect meter.speed() == speed and meter.usual_wait() == 600ms
}

test "a reply that never begins brings the speed to 0 a second after it's overdue" {
  var meter = slow_to_reply()
  meter.wait_from(1s, 2.6s)
  expect meter.speed() > 0.0
  meter.note_silence(at(3.7s))
  expect meter.speed() == 0.0
}

test "what's left of the usual wait runs down, and is gone once bytes come" {
  var meter = slow_to_reply()
  meter.start(1_000, at(1s))
  left = [1s, 1.2s, 1.6s, 9s].map(time => meter.rest_flows_from(at(time)) - at(time))
  expect left == [600ms, 400ms, 0s, 0s]
  meter.note_size(1_000, at(1.1s))
  expect meter.rest_flows_from(at(1.1s)) == at(1.6s)
  meter.note_bytes(1, at(1.2s))
  expect meter.rest_flows_from(at(1.2s)) == at(1.2s)
}

test "a reply that comes whole has no wait, and all of its time is flow" {
  var meter = slow_to_reply()
  meter.wait_from(1s, 900ms)
  meter.note_size(1_000, at(1.9s))
  meter.finish(3_000, at(1.9s))
  expect meter.speed() == 4_000.0 and meter.usual_wait() == 0s
}

test "a failure before any bytes is all silence, and one after some leaves out the wait" {
  (has_size, bytes, speed) = each((false, 0, 2_000.0), (true, 0, 2_000.0), (true, 500, 7_500.0))
  var meter = slow_to_reply()
  meter.wait_from(1s, 300ms)
  if has_size { meter.note_size(1_000, at(1.3s)) }
  meter.pass_on(bytes, at(1.35s))
  meter.break_off(at(1.4s))
  expect meter.speed() == speed
}

test "a rest is timed from when a wait was given up, and not from its order" {
  var meter = slow_to_reply()
  meter.wait_from(1s, 1.5s)
  expect not meter.is_stale(at(6.4s)) and meter.is_stale(at(6.5s))
}

test "a steady flow never reads as faster than it is, wherever the app's reads fall" {
  (wait, flow) = (600ms + each(0..10) * 1ms, each(1..=45) * 1ms)
  var meter = Meter.new(), given = 0
  size = flow.micros()  // A byte flows in each microsecond.
  meter.start(1_000, at(0s))
  var time = wait.round_up(10ms)
  meter.note_size(1_000, at(time))
  while time < wait + flow {
    meter.pass_on((time - wait).micros() - given, at(time))
    given = (time - wait).micros()
    time += 10ms
  }

  meter.finish(size - given, at(time))
  expect meter.speed().round() <= 1e6

  // The wait and the flow still add up to the time that it took.
  expected = meter.usual_wait().float_seconds() + F64(size) / meter.speed()
  expect (expected - time.float_seconds()).abs() < 1e-6
}

// It has had one body of 1,000 bytes, which came 2 s after a size that took 100 ms.
fn after_one_piece() -> Meter {
  var meter = Meter.new()
  meter.wait_from(0s, 100ms)
  meter.note_size(1_000, at(100ms))
  for tick in 2..=20 { meter.note_silence(at(tick * 100ms)) }

  // However many calls pass it on, it's one piece if they give the same time.
  first = each(0, 400)
  meter.pass_on(first, at(2.1s))
  meter.finish(1_000 - first, at(2.1s))
  meter
}

test "a body in one piece flowed from its size, and none of that time is silence" {
  meter = after_one_piece()
  expect meter.speed() == 500.0 and meter.usual_wait() == 100ms
}

test "after a held body, the next is overdue at twice its time, more if it's larger, and 500 ms" {
  (size, overdue) = each((10, 4.7s), (1_000, 4.7s), (3_000, 12.7s))
  var meter = after_one_piece()
  meter.start(size, at(3s))
  meter.note_silence(at(3s + overdue - 1us))
  expect meter.speed() == 500.0 and not meter.is_stale(at(3s + overdue))
  meter.note_silence(at(3s + overdue))
  expect meter.speed() == 0.0
}

test "after a held body, the next one's bytes are taken to flow from the end of the usual wait" {
  var meter = after_one_piece()
  meter.start(1_000, at(3s))
  expect [3s, 3.1s, 4s].all(time => meter.rest_flows_from(at(time)) == at(3.1s))
}

test "once a body comes in parts, the next is expected to as well" {
  var meter = after_one_piece()
  meter.fetch(3s, 100ms)
  expect meter.connection().held is none
}

test "a wait lasts until the bytes flow, however early the size is given" {
  var meter = Meter.new()
  for start in [0s, 1s, 2s] {
    meter.wait_from(start, 0s)
    meter.note_size(1_000, at(start + 50ms))
    for tick in 1..=6 { meter.note_silence(at(start + tick * 100ms)) }
    meter.note_bytes(500, at(start + 650ms))
    meter.finish(500, at(start + 700ms))
    expect meter.speed() == 10_000.0 and meter.usual_wait() == 600ms
  }
}

test "a block that took long to fill isn't taken for a wait, however short the rest is" {
  rest = each(30, 400, 499, 500, 1_000)  // A byte flows in each millisecond.
  var meter = Meter.new()
  meter.start(1_000 + rest, at(0s))
  meter.note_size(1_000 + rest, at(100ms))
  for time in 100..1_100 + rest {
    meter.pass_on(if time == 1_099 { 1_000 } else { 0 }, at((time + 1) * 1ms))
  }

  meter.finish(rest, at(1.1s + rest * 1ms))
  expect meter.usual_wait() == 100ms
}

test "a block that came with the size isn't taken for a wait, if the next is long in coming" {
  rest = each(300, 1_000, 1_900)  // A byte flows in each millisecond.
  var meter = Meter.new()
  meter.wait_from(0s, 2.1s)
  meter.note_size(2_000 + rest, at(2.1s))
  meter.note_bytes(2_000, at(2.1s))
  for tick in 1..rest / 100 { meter.note_silence(at(2.1s + tick * 100ms)) }
  meter.finish(rest, at(2.1s + rest * 1ms))
  expect meter.usual_wait() == 100ms and meter.speed().round() == 1_000.0
}

test "a read may be passed on in several calls" {
  var meter = Meter.new()
  meter.start(2_401, at(0s))
  meter.note_size(2_401, at(50ms))
  for time in [650ms, 700ms] {
    for _ in 0..12 { meter.note_bytes(100, at(time)) }
  }

  meter.finish(1, at(700ms))
  expect meter.usual_wait().ms() == 600
}
