// What stops fetching ahead, and what starts it again.

import playbuffer { Request, Settings }
import ./rig { Rig, body, roomy, slow }
import ./videos { video_of }

// Lines up a video, and fetches until the first order for it. The viewer is paused.
fn fetch_until_ahead(edit rig: Rig) -> Request {
  rig.buffer.line_up(video_of(3))
  loop {
    request = rig.request()
    if request.is_for_next { return request }
    rig.deliver(request, slow)
  }
}

type Setback = failure | bad_size | no_size | size_given_twice | too_many_bytes | too_large

fn suffer(edit rig: Rig, request: Request, setback: Setback) {
  if setback is :size_given_twice | :too_many_bytes { rig.buffer.receive_size(request, 9, rig.now) }
  match setback {
    :failure => rig.buffer.report_failure(request, rig.now)
    :bad_size => expect rig.buffer.receive_size(request, 0, rig.now) fails :bad_size
    :no_size => expect rig.buffer.receive(request, "x", rig.now) fails :no_size
    :size_given_twice => expect rig.buffer.receive_size(request, 9, rig.now) fails :size_given_twice
    :too_many_bytes =>
      expect rig.buffer.receive(request, body(request, 10), rig.now) fails :too_many_bytes
    :too_large =>
      expect rig.buffer.receive_size(request, roomy.memory + 1, rig.now) fails :larger_than_memory
  }

  if setback is not :failure { expect rig.order() == :cancel(request) }
}

test "a failure or a refusal stops it until the rest is stored, and a second one for good" {
  var rig = Rig.new(12)
  setback = each(Setback.all)
  suffer(edit rig, fetch_until_ahead(edit rig), setback)
  while rig.buffer.stored_quality(11) is none { expect not rig.fetch(1, slow)[0].is_for_next }

  // Its size is now known, so a segment that's too large has no room.
  if setback is not :too_large {
    again = rig.request()
    expect again.is_for_next and again.segment == 0
    suffer(edit rig, again, setback)
  }

  expect rig.order() is none
  rig.buffer.line_up(video_of(3))
  expect rig.request().is_for_next
}

test "with the rest already stored, it starts again at once" {
  var rig = Rig.new(2)
  suffer(edit rig, fetch_until_ahead(edit rig), :failure)
  expect rig.fetch(2, slow).all(request => request.is_for_next) and rig.buffer.next_ready() == 4s
}

test "once it has started again, a seek away from the end doesn't stop it" {
  var rig = Rig.new(40)
  suffer(edit rig, fetch_until_ahead(edit rig), :failure)
  rig.buffer.seek(78s, rig.now)
  expect rig.fetch(1, slow)[0].segment == 39
  rig.buffer.seek(0s, rig.now)
  expect rig.request().is_for_next
}

test "a real size that doesn't fit is canceled, and waits for room, which isn't a setback" {
  var rig = Rig.new(5, Settings { memory: 30_000, chunk_size: 500 })
  suffer(edit rig, fetch_until_ahead(edit rig), :failure)
  rig.fetch(1, slow)
  request = rig.request()
  rig.buffer.receive_size(request, 18_001, rig.now)
  expect rig.order() == :cancel(request) and rig.order() is none
  expect rig.stored(5) == "00000" and rig.buffer.next_ready() == 2s

  rig.watch(2s)
  again = rig.request()
  rig.buffer.receive_size(again, 18_001, rig.now)
  rig.buffer.receive(again, body(again, 18_001), rig.now)
  expect rig.stored(5) == ".0000" and rig.buffer.next_ready() == 4s
}
