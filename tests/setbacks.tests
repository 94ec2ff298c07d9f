// What stops fetching ahead, and what starts it again.

import playbuffer { Request, Settings }
import ./faults { Fault, spoil }
import ./rig { Rig, body, roomy, slow }
import ./videos { video_of }

// Lines up a video, and fetches until the first order for it. The viewer is paused.
fn fetch_until_ahead(edit rig: Rig) -> Request {
  rig.buffer.line_up(video_of(3))
  loop {
    request = rig.request()
    if request.is_for_next { return request }
    rig.deliver(request, slow)
  }
}

// Lines up a video, and has the first download for it fail at once.
fn fail_ahead(edit rig: Rig, fault: Fault = :not_found) {
  request = fetch_until_ahead(edit rig)
  spoil(edit rig, request, fault, delay: 0s)
}

// Fetches the rest of a video, and expects no download ahead meanwhile.
fn fetch_only_rest(edit rig: Rig, segments: Size) {
  while rig.buffer.stored_quality(segments - 1) is none {
    expect not rig.fetch(1, slow)[0].is_for_next
  }
}

fn expect_none_until_lined_up_anew(edit rig: Rig) {
  expect rig.order() is none
  rig.buffer.line_up(video_of(3))
  expect rig.request().is_for_next
}

test "a failure or a refusal stops fetching ahead until the rest is stored, and a second for good" {
  var rig = Rig.new(12)
  fault = each(Fault.all)
  fail_ahead(edit rig, fault)
  fetch_only_rest(edit rig, 12)

  again = rig.request()
  expect again.is_for_next and again.segment == 0
  spoil(edit rig, again, fault, delay: 0s)
  expect_none_until_lined_up_anew(edit rig)
}

test "a segment of the opening that's larger than the memory isn't asked for again" {
  var rig = Rig.new(12)
  request = fetch_until_ahead(edit rig)
  expect rig.buffer.receive_size(request, roomy.memory + 1, rig.now) fails :larger_than_memory
  expect rig.order() == :cancel(request)
  fetch_only_rest(edit rig, 12)
  expect_none_until_lined_up_anew(edit rig)
}

test "with the rest already stored, fetching ahead starts again straight after a failure" {
  var rig = Rig.new(2)
  fail_ahead(edit rig)
  expect rig.fetch(2, slow).all(request => request.is_for_next) and rig.buffer.next_ready() == 4s
}

test "once fetching ahead has started again, a seek away from the end doesn't stop it" {
  var rig = Rig.new(40)
  fail_ahead(edit rig)
  rig.buffer.seek(78s, rig.now)
  expect rig.fetch(1, slow)[0].segment == 39
  rig.buffer.seek(0s, rig.now)
  expect rig.request().is_for_next
}

test "a download ahead that doesn't fit is canceled, and waits for room, which isn't a setback" {
  var rig = Rig.new(5, Settings { memory: 30_000, chunk_size: 500 })
  fail_ahead(edit rig)
  rig.fetch(1, slow)
  request = rig.request()
  rig.buffer.receive_size(request, 18_001, rig.now)
  expect rig.order() == :cancel(request) and rig.order() is none
  expect rig.stored(5) == "00000" and rig.buffer.next_ready() == 2s

  rig.watch(2s)
  again = rig.request()
  rig.buffer.receive_size(again, 18_001, rig.now)
  rig.buffer.receive(again, body(again, 18_001), rig.now)
  expect rig.stored(5) == ".0000" and rig.buffer.next_ready() == 4s
}
