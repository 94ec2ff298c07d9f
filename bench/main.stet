// Times whole videos through the default 16 MiB buffer, in packets of 1,400 bytes, with a frame and
// a check for orders every 16 ms of simulated time.

import playbuffer { Buffer, Request, Video }

const bitrates: List<Int> = [250_000, 700_000, 1_500_000, 3_000_000]
const frame = 16ms
const packets_per_frame = 12  // About 8 Mbit/s.

fn time_video(name: Str, segments: Size) {
  video = Video.new(bitrates, List.filled(segments, 2s))
  packet = List.filled(1_400, u8(1))
  var buffer = Buffer.new(video), running: Request? = none, bytes_left = 0
  var received = 0, decoded = 0, frames = 0
  start = Clock.monotonic()
  loop {
    now = start + frames * frame
    while buffer.next_order(now) is some(order) {
      running = none
      :fetch(request) = order else continue
      bytes_left = video.size(request.segment, request.quality)
      buffer.receive_size(request, bytes_left, now)
      running = request
    }

    for _ in 0..packets_per_frame {
      request = running else break
      bytes = packet.first_items(bytes_left)
      buffer.receive(request, bytes, now)
      received += bytes.size
      bytes_left -= bytes.size
      if bytes_left == 0 { running = none }
    }

    match buffer.play(frame, now) {
      :show(slice) => if slice.opens_segment {
        for piece in buffer.segment_bytes(slice) { decoded += piece.size }
      }
      :waiting => {}
      :ended => break
    }

    frames += 1
  }

  time = Clock.monotonic() - start
  Console.print(
    "{name}: {received / 1_000_000} MB in and {decoded / 1_000_000} MB out in {time}, or {time.micros() * 1_000 / frames} ns a frame"
  )
}

fn main() {
  time_video("1 minute", 30)
  time_video("2 hours", 3_600)
  time_video("24 hours", 43_200)
}
