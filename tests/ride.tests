// Plays a whole video over a simulated connection. Every 10 ms the app passes on the bytes that
// have come, asks for orders and plays. The viewer never pauses.

import playbuffer { Buffer, Quality, Request, Video }

pub const tick = 10ms

pub data Link {
  speed: Int,                   // In bits per second.
  wait: Duration,               // From an order until its reply begins.
  lost_from: Duration = 0s,     // Nothing moves from this time
  lost_until: Duration = 0s,    // until this one.
  holds_replies: Bool = false,  // The app gives a reply's size and bytes together, when it ends.
}

pub data Fetch { request: Request, ordered: Duration, canceled: Duration? = none }

// `played` has the quality that each segment was shown in.
pub data Ride { played: List<Quality>, fetches: List<Fetch>, stalls: Int }

// The qualities that segments were fetched in when they weren't stored yet.
pub fn Ride.new_qualities(self) -> List<Quality> {
  @fetches.filter(fetch => not fetch.request.is_upgrade).map(fetch => fetch.request.quality)
}

// `progress` is how long it has had a signal, and `given` is none until its size has been given.
data Transfer { request: Request, size: Size, progress: Duration = 0s, given: Int? = none }

// Passes on what has come, and returns whether that was the last of it.
fn Transfer.pass_on(edit self, edit buffer: Buffer, link: Link, now: MonotonicTime) -> Bool {
  if @progress < link.wait { return false }
  arrived = min((@progress - link.wait).micros() * link.speed / 8_000_000, @size)
  if link.holds_replies and arrived < @size { return false }
  if @given is none { buffer.receive_size(@request, @size, now) }
  buffer.receive(@request, List.filled(arrived - (@given else 0), u8(0)), now)
  @given = arrived
  arrived == @size
}

// Each segment has the size that its bitrate gives.
pub fn ride(video: Video, link: Link) -> Ride {
  var buffer = Buffer.new(video), running: Transfer? = none, elapsed = 0s
  var played = List<Quality>(), fetches = List<Fetch>()
  loop {
    now = MonotonicTime.distant_past() + elapsed
    has_signal = not link.lost_from <= elapsed < link.lost_until
    if has_signal and edit running is some(transfer) {
      transfer.progress += tick
      if transfer.pass_on(edit buffer, link, now) { running = none }
    }

    while buffer.next_order(now) is some(order) {
      match order {
        :fetch(request) => {
          expect not request.is_upgrade or buffer.buffered() >= 8s
          fetches.push(Fetch { request, ordered: elapsed })
          running = Transfer { request, size: video.size(request.segment, request.quality) }

          // With no wait, the reply begins now.
          if has_signal and edit running is some(transfer) {
            _ = transfer.pass_on(edit buffer, link, now)
          }
        }
        :cancel(_) => {
          fetches[fetches.size - 1].canceled = elapsed
          running = none
        }
      }
    }

    match buffer.play(tick, now) {
      :show(slice) => if slice.opens_segment { played.push(slice.quality) }
      :waiting => {}
      :ended => return Ride { played, fetches, stalls: buffer.totals().stalls }
    }

    elapsed += tick
  }
}
