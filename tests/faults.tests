// The ways that a reply in any quality can go wrong.

import playbuffer { Request }
import ./rig { Rig, body, usual_size }

pub type Fault = not_found | cut_short | bad_size | no_size | size_given_twice | too_many_bytes

// Answers a request after a `delay`, in a way that makes it fail. If the buffer refuses the reply,
// this also takes the cancel that has to follow.
pub fn spoil(edit rig: Rig, request: Request, fault: Fault, delay: Duration = 20ms) {
  rig.now += delay
  (size, now) = (usual_size(request), rig.now)
  if fault is :cut_short | :size_given_twice | :too_many_bytes {
    rig.buffer.receive_size(request, size, now)
    rig.buffer.receive(request, body(request, size - 1), now)
  }

  match fault {
    :not_found | :cut_short => return rig.buffer.report_failure(request, now)
    :bad_size => expect rig.buffer.receive_size(request, 0, now) fails :bad_size
    :no_size => expect rig.buffer.receive(request, "ab", now) fails :no_size
    :size_given_twice => expect rig.buffer.receive_size(request, size, now) fails :size_given_twice
    :too_many_bytes => expect rig.buffer.receive(request, "ab", now) fails :too_many_bytes
  }

  expect rig.order() == :cancel(request)
}
