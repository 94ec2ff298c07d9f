import playbuffer { Settings, SliceExpired }
import ./rig { Rig, Seen, body, roomy, slow }
import ./videos { video_of }

test "a segment plays once it's complete, and its first slice has its bytes" {
  var rig = Rig.new(1)
  request = rig.request()
  bytes = body(request, 1_234)
  rig.buffer.receive_size(request, bytes.size, rig.now)
  rig.buffer.receive(request, bytes[..1_233], rig.now)
  expect rig.buffer.play(1s, rig.now) is :waiting and rig.order() is none

  rig.buffer.receive(request, bytes[1_233..], rig.now)
  expect rig.play(1.5s) == Seen { segment: 0, quality: 0, start: 0s, end: 1.5s, bytes }
  expect rig.play(1.5s) == Seen { segment: 0, quality: 0, start: 1.5s, end: 2s, bytes: [] }
  expect rig.buffer.play(1s, rig.now) is :ended
}

test "fetching pauses at the full level" {
  var rig = Rig.new(9, Settings { ..roomy, safety_level: 4s, full_level: 6s })
  rig.fetch(3, slow)
  expect rig.order() is none
  rig.watch(1ms)
  expect rig.request().segment == 3
}

test "when memory is full, fetching waits for a segment to be watched, and takes its place" {
  var rig = Rig.new(6, Settings { ..roomy, memory: 6_499 })
  rig.fetch(3, slow)
  rig.watch(1.9s)
  expect rig.order() is none

  rig.watch(2.1s)
  expect rig.stored(6) == "000..."
  rig.fetch(1, slow)
  expect rig.stored(6) == ".000.."
}

test "a segment that's larger than expected waits until there's room for it" {
  var rig = Rig.new(3, Settings { ..roomy, memory: 4_000 })
  rig.fetch(1, slow)
  request = rig.request()
  rig.buffer.receive_size(request, 2_001, rig.now)
  expect rig.order() == :cancel(request)
  expect rig.order() is none

  rig.watch(2s)
  expect rig.request().segment == 1
}

test "a failed download is asked for again, and what's left of it is ignored" {
  var rig = Rig.new(1, Settings { ..roomy, memory: 2_000 })
  broken = rig.request()
  rig.buffer.receive_size(broken, 2_000, rig.now)
  rig.buffer.receive(broken, "old", rig.now)
  rig.buffer.report_failure(broken, rig.now)

  retry = rig.request()
  rig.buffer.receive_size(broken, 9, rig.now)
  rig.buffer.receive_size(retry, 3, rig.now)
  rig.buffer.receive(broken, "old", rig.now)
  rig.buffer.report_failure(broken, rig.now)
  rig.buffer.receive(retry, "new", rig.now)
  expect rig.play(1s)?.bytes == copy "new".bytes
}

test "a download that goes wrong is refused and canceled" {
  var rig = Rig.new(1)
  request = rig.request()
  match each(0..5) {
    0 => expect rig.buffer.receive_size(
      request,
      each(0, -1, Int.max_value()),
      rig.now,
    ) fails :bad_size
    1 => expect rig.buffer.receive_size(request, 1 << 56, rig.now) fails :larger_than_memory
    2 => expect rig.buffer.receive(request, "ab", rig.now) fails :no_size
    3 => {
      rig.buffer.receive_size(request, 1, rig.now)
      expect rig.buffer.receive_size(request, each(1, 0), rig.now) fails :size_given_twice
    }
    else => {
      rig.buffer.receive_size(request, 1, rig.now)
      expect rig.buffer.receive(request, "ab", rig.now) fails :too_many_bytes
    }
  }

  expect rig.order() == :cancel(request)
  expect rig.stored(1) == "." and rig.request().segment == 0
}

test "a slice that's kept too long can't read what took its segment's place" {
  var rig = Rig.new(2, Settings { ..roomy, memory: 2_000 })
  rig.fetch(1, slow)
  :show(slice) = rig.buffer.play(2s, rig.now) else panic("expected a slice")
  expect rig.buffer.segment_bytes(slice).count() == 4
  rig.fetch(1, slow)
  expect rig.buffer.segment_bytes(slice) fails SliceExpired {}
}

test "a slice can't read a later download of its segment, even in the same quality" {
  var rig = Rig.new(2, Settings { ..roomy, memory: 2_000 })
  rig.fetch(1, slow)
  :show(slice) = rig.buffer.play(2s, rig.now) else panic("expected a slice")
  if each(true, false) {
    rig.fetch(1, slow)
    rig.buffer.seek(0s, rig.now)
  } else {
    rig.buffer.load(video_of(2), rig.now)
  }

  rig.fetch(1, slow)
  expect rig.buffer.stored_quality(slice.segment) == slice.quality
  expect rig.buffer.segment_bytes(slice) fails SliceExpired {}
}

test "memory that doesn't make a whole chunk isn't used" {
  (memory, usable) = each((500, 500), (999, 500), (2_000, 2_000), (2_001, 2_000), (2_499, 2_000))
  var rig = Rig.new(1, Settings { ..roomy, memory })
  too_large = rig.request()
  expect rig.buffer.receive_size(too_large, usable + 1, rig.now) fails :larger_than_memory
  expect rig.order() == :cancel(too_large)

  request = rig.request()
  rig.buffer.receive_size(request, usable, rig.now)
  rig.buffer.receive(request, body(request, usable), rig.now)
  expect rig.play(1s)?.bytes == body(request, usable)
}
