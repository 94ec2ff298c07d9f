// Plays a one-minute video on a simulated bus ride, swipes to a short one, and draws the buffer
// every two seconds. A real app has the same loop, with its HTTP client in place of Network.

import playbuffer { Buffer, Event, Request, Video }

const tick = 20ms
const round_trip = 100ms

const first_segments = 30
const next_segments = 5
const swipe_at = 65s

const bitrates: List<Int> = [250_000, 700_000, 1_500_000, 3_000_000]
const names: List<Text> = ["240p", "360p", "540p", "720p"]

// Each leg of the ride has the time that it ends, and its speed in bits per second.
const ride: List<(Duration, Int)> = [
  (6s, 2_500_000),
  (26s, 0),  // A tunnel.
  (44s, 600_000),
  (1h, 9_000_000),
]

fn signal(elapsed: Duration) -> Int { ride.first_where(leg => elapsed < leg.0)?.1 else 0 }

data Transfer { request: Request, answers_at: MonotonicTime, bytes_left: Size? = none }

type Network { transfer: Transfer? = none }

fn Network.take_orders(edit self, edit buffer: Buffer, now: MonotonicTime) {
  while buffer.next_order(now) is some(order) {
    @transfer = match order {
      :fetch(request) => Transfer { request, answers_at: now + round_trip }
      :cancel(_) => none
    }
  }
}

// Passes the buffer what arrives in one tick.
fn Network.deliver(edit self, edit buffer: Buffer, speed: Int, now: MonotonicTime) {
  edit transfer = @transfer else return
  if speed == 0 or now < transfer.answers_at { return }
  request = transfer.request
  bytes_left = transfer.bytes_left else {
    size = real_size(request)
    buffer.receive_size(request, size, now)
    size
  }

  count = min(bytes_left, speed / 8 * tick.ms() / 1_000)
  buffer.receive(request, List.filled(count, u8(0)), now)
  transfer.bytes_left = bytes_left - count
  if count == bytes_left { @transfer = none }
}

// Busy scenes take more bytes than the bitrate suggests, and still ones take fewer.
fn real_size(request: Request) -> Size {
  bitrates[request.quality] / 4 * (80 + request.segment * 17 % 41) / 100
}

// A digit is a stored segment's quality, and the bar is just before the viewer's segment.
fn picture(buffer: Buffer, segments: Size) -> Text {
  var text = ""
  for segment in 0..segments {
    if segment == buffer.position() / 2s { text.add("|") }
    text.add(if buffer.stored_quality(segment) is some(quality) { "{quality}" } else { "." })
  }

  if buffer.next_ready() > 0s { text.add("  next: {buffer.next_ready()}") }
  text
}

fn describe(event: Event) -> Text {
  match event.change {
    :started(wait) => "started after {wait}"
    :stalled => "stalled at {event.position}"
    :resumed(wait) => "resumed after {wait}"
    :left_stall(wait) => "left after {wait}"
    :switched(switch) => "switched from {names[switch.before]} to {names[switch.after]}"
  }
}

fn note(text: Str) { Console.print("{" ".repeat(60)}{text}") }

fn video_of(segments: Size) -> Video { Video.new(bitrates, List.filled(segments, 2s)) }

fn main() {
  var buffer = Buffer.new(video_of(first_segments)), segments: Size = first_segments
  var network = Network {}, elapsed = 0s, decoded = 0
  buffer.line_up(video_of(next_segments))
  start = Clock.monotonic()
  loop {
    now = start + elapsed
    if elapsed == swipe_at {
      note("swiped, with {buffer.next_ready()} ready")
      buffer.move_on(now)
      segments = next_segments
    }

    network.deliver(edit buffer, signal(elapsed), now)
    network.take_orders(edit buffer, now)
    match buffer.play(tick, now) {
      :show(slice) => if slice.opens_segment {
        for piece in buffer.segment_bytes(slice) { decoded += piece.size }
      }
      :waiting => {}
      :ended => break
    }

    if elapsed.ms() % 2_000 == 0 {
      speed = "{signal(elapsed) / 1_000}".pad_start(4)
      Console.print("{"{elapsed}".pad_start(3)} {speed} kbit/s  {picture(buffer, segments)}")
    }

    while buffer.next_event() is some(event) { note(describe(event)) }
    elapsed += tick
  }

  totals = buffer.totals()
  Console.print("Stalls: {totals.stalls}, for {totals.stalled_for}. Switches: {totals.switches}.")
  Console.print("Upgrades: {totals.upgrades}. Abandoned: {totals.abandoned}.")
  Console.print("Decoded {decoded.with_commas()} bytes.")
}
