// Drives a buffer through its public calls, as an app would.

import playbuffer { Buffer, Change, Order, Quality, Request, Settings }
import ./videos { round_bitrates, video_of }

// Speeds in bits per second. At `slow`, only the lowest of the round bitrates is within an 80%
// share, and at the others they all are.
pub const slow = 16_000
pub const fast = 200_000
pub const faster = 900_000
pub const fastest = 9_000_000

pub const roomy = Settings { memory: 1_000_000, chunk_size: 500 }

pub data Rig { buffer: Buffer, now: MonotonicTime }

// What a call of `play` gave, with the bytes copied out.
pub data Seen { segment: Size, quality: Quality, start: Duration, end: Duration, bytes: List<u8> }

pub fn Rig.new(segments: Size, settings: Settings = roomy) -> Rig {
  Rig { buffer: Buffer.new(video_of(segments), settings), now: MonotonicTime.distant_past() }
}

pub fn Rig.order(edit self) -> Order? { @buffer.next_order(@now) }

pub fn Rig.request(edit self) -> Request {
  order = @order() else panic("expected an order")
  :fetch(request) = order else panic("expected a fetch")
  request
}

pub fn usual_size(request: Request) -> Size { round_bitrates[request.quality] / 4 }

// Every download has different bytes.
pub fn body(request: Request, size: Size) -> List<u8> {
  List.filled_by(size, at => u8.wrap(at + at / 251 + request.id * 37))
}

// Answers a request in full, at a speed in bits per second.
pub fn Rig.deliver(edit self, request: Request, speed: Int) {
  size = usual_size(request)
  @buffer.receive_size(request, size, @now)
  @now += size * 8_000_000 / speed * 1us
  @buffer.receive(request, body(request, size), @now)
}

// Lets a download run at a speed in bits per second, with the viewer paused, and returns the first
// order that's given within `time`.
pub fn Rig.trickle(edit self, request: Request, speed: Int, time: Duration) -> Order? {
  for _ in 0..time / 100ms {
    @now += 100ms
    if speed > 0 { @buffer.receive(request, body(request, speed / 80), @now) }
    if @order() is some(order) { return order }
  }

  none
}

// Carries out the next `count` orders, which have to be fetches. The viewer is paused meanwhile.
pub fn Rig.fetch(edit self, count: Size, speed: Int) -> ignorable List<Request> {
  var requests = List<Request>()
  for _ in 0..count {
    request = @request()
    @deliver(request, speed)
    requests.push(request)
  }

  requests
}

pub fn Rig.play(edit self, limit: Duration) -> ignorable Seen? {
  :show(slice) = @buffer.play(limit, @now) else return none
  var bytes = List<u8>()
  if slice.opens_segment {
    for piece in @buffer.segment_bytes(slice) { bytes.extend(piece) }
  }

  Seen { segment: slice.segment, quality: slice.quality, start: slice.start, end: slice.end, bytes }
}

// Moves the viewer on through what's buffered, with the clock stopped.
pub fn Rig.watch(edit self, time: Duration) {
  end = @buffer.position() + time
  while @buffer.position() < end { expect @play(end - @buffer.position()) is not none }
}

// A digit for the quality of each of the first segments, or a dot where none is stored.
pub fn Rig.stored(self, segments: Size) -> Text {
  var text = ""
  for segment in 0..segments {
    text.add(if @buffer.stored_quality(segment) is some(quality) { "{quality}" } else { "." })
  }

  text
}

// Reads all the unread events, and returns each one's position and change.
pub fn Rig.changes(edit self) -> List<(Duration, Change)> {
  var changes = List<(Duration, Change)>()
  while @buffer.next_event() is some(event) { changes.push((event.position, event.change)) }
  changes
}
