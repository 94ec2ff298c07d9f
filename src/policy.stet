// Decides what's worth downloading. Nothing here changes any state.

part policy/current, policy/ahead, policy/abandoning

import ./budget { Budget }
import ./connection { Connection, Work }
import ./failures { fallback_quality }
import ./speed/held { Held }
import ./speed/samples { sample_period }
import ./speed/timing { quick_read }
import ./timeline { Timeline }
import ./track { Role, Track }
import ./video { Quality }

// The share of a segment's duration that its download may be expected to take. It grows with the
// buffer, from `empty_share` to `steady_share` at the safety level, and to `full_share` at the full
// level.
const empty_share = 0.5
const steady_share = 0.8
const full_share = 1.0

// With nothing buffered, any download is late. This is how long the viewer may be kept waiting for
// the sake of a better picture.
const acceptable_wait = 500ms

// A download fills the next missing segment, or upgrades one that's stored. A fallback is a fill in
// the second quality, in place of a lowest one that keeps failing.
pub type Purpose = fill | fallback | upgrade

pub data Choice { role: Role = :current, purpose: Purpose, segment: Size, quality: Quality }

// The facts that a decision rests on.
pub data Outlook {
  connection: Connection,
  budget: Budget,
  is_probe_due: Bool,  // The speed should be measured again.

  // The rest are about the video that's being watched.
  current: read Track,
  position: Duration,
  buffered: Duration,
  has_whole_rest: Bool,  // The buffer reaches the video's end.
  room: Int,             // The bytes that its download could have now, including the next video's.
}

// The next video's segments that start within `length`. Those that are stored take `memory_used`.
pub data Opening { track: read Track, length: Duration, memory_used: Size }

// What to download next, if anything. The opening's missing segments come first, and its upgrades
// last.
pub fn Outlook.choose(self, opening: Opening?) -> Choice? {
  proved require @has_whole_rest == @current.timeline.has_whole_rest() and @buffered >= 0s

  next = opening else return @choose_current()
  @choose_fill_ahead(next) else @choose_current() else @choose_upgrade_ahead(next)
}

fn Outlook.is_safe(self) -> Bool { @buffered >= @budget.safety_level }

fn Outlook.time_until(self, segment: Size) -> Duration {
  proved require segment < @current.video.spans.size

  @current.video.spans[segment].start - @position
}

// Whether a quality above the lowest is worth asking for, at any speed.
fn can_use(track: Track, budget: Budget, segment: Size, quality: Quality) -> Bool {
  proved require track.video.has(segment, quality) and quality > 0

  budget.can_hold(track.video, segment, quality)
    and not track.failures.is_given_up(segment, quality)
}

// Whether a download would end before the buffer runs out.
fn Outlook.is_in_time(self, work: Work) -> Bool { @connection.can_fetch(work, @time_left()) }

fn Outlook.time_left(self) -> Duration {
  if @buffered == 0s { acceptable_wait } else { @buffered }
}
