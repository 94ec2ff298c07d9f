// Plays videos over a simulated connection. Every 10 ms the app passes on the bytes that have come,
// asks for orders and plays.

import playbuffer { Buffer, Quality, Request, Settings, Slice, Video }
import ./videos { even_video }

pub const tick = 10ms

// Which downloads fail. Those ahead do so after 100 ms, and the others after 50 ms.
pub type Failing =
  | nothing
  | downloads_ahead
  | upgrades_ahead
  | one_copy((Size, Quality))  // This segment, in this quality.
  | all_until(Duration)

// How long a download runs before it fails, or none if it works.
fn Failing.delay(self, request: Request, now: MonotonicTime) -> Duration? {
  match self {
    :downloads_ahead if request.is_for_next => 100ms
    :upgrades_ahead if request.is_for_next and request.is_upgrade => 100ms
    :one_copy(broken) if broken == (request.segment, request.quality) => 50ms
    :all_until(end) if now < MonotonicTime.distant_past() + end => 50ms
    else => none
  }
}

pub data Link {
  speed: Int,                    // In bits per second.
  wait: Duration,                // From an order until its bytes begin to flow.
  size_after: Duration? = none,  // The size is given this early, and not with the first bytes.
  lost_from: Duration = 0s,      // Nothing moves from this time
  lost_until: Duration = 0s,     // until this one.
  holds_bodies: Bool = false,    // The app gives a body in one piece, when its last byte has come.
  block: Size = 1,               // Otherwise it gives whole blocks of this size, and then the rest.
  failing: Failing = :nothing,
}

// A video whose every byte is the letter that names it. Each segment has the size that its bitrate
// gives.
pub data Clip { letter: u8, video: Video }

pub fn Clip.new(letter: u8, bitrates: [Int], segments: Size, duration: Duration = 2s) -> Clip {
  Clip { letter, video: even_video(bitrates, segments, duration) }
}

// `name` is its clip's letter and its segment, as in "A0". `buffered` is as it was at the order.
pub data Fetch {
  name: Text,
  request: Request,
  ordered: Duration,
  buffered: Duration,
  canceled: Duration? = none,
}

// `played` has the quality that each segment was shown in.
pub data Ride { played: List<Quality>, fetches: List<Fetch>, stalls: Int, cancels: Int }

// The qualities that segments were fetched in when they weren't stored yet.
pub fn Ride.new_qualities(self) -> List<Quality> {
  @fetches.filter(fetch => not fetch.request.is_upgrade).map(fetch => fetch.request.quality)
}

// `progress` is how long it has had a signal, and `given` is none until its size has been given.
pub data Transfer {
  request: Request,
  letter: u8,
  size: Size,
  progress: Duration = 0s,
  microbits: Int = 0,  // What has flowed, in millionths of a bit.
  given: Int? = none,
}

// Passes on what has come, and returns whether the download has ended.
fn Transfer.pass_on(edit self, edit buffer: Buffer, link: Link, now: MonotonicTime) -> Bool {
  if link.failing.delay(@request, now) is some(delay) {
    if @progress >= delay {
      buffer.report_failure(@request, now)
      return true
    }

    // Until then a download ahead gets its bytes, and the others get no reply.
    if link.failing is :one_copy(_) | :all_until(_) { return false }
  }

  if @given is none and link.size_after is some(time) and @progress >= time {
    buffer.receive_size(@request, @size, now)
    @given = 0
  }

  if @progress < link.wait { return false }
  flowed = @microbits / 8_000_000
  arrived = if flowed < @size { flowed - flowed % link.block } else { @size }
  if link.holds_bodies and arrived < @size { return false }
  if @given is none { buffer.receive_size(@request, @size, now) }
  buffer.receive(@request, List.filled(arrived - (@given else 0), @letter), now)
  @given = arrived
  arrived == @size
}

// `shown` has the first slice of each segment of the current clip that was played.
pub data App {
  buffer: Buffer,
  settings: Settings,
  link: Link,
  current: Clip,
  next: Clip? = none,
  running: Transfer? = none,
  elapsed: Duration = 0s,
  is_paused: Bool = false,
  has_ended: Bool = false,
  fetches: List<Fetch> = [],
  shown: List<Slice> = [],
}

pub fn App.new(clip: Clip, link: Link, settings: Settings = Settings {}) -> App {
  App { buffer: Buffer.new(clip.video, settings), settings, link, current: clip }
}

pub fn App.now(self) -> MonotonicTime { MonotonicTime.distant_past() + @elapsed }

// Does one tick's work, and moves the clock on to the next.
pub fn App.step(edit self) {
  @pass_on(tick)
  while @buffer.next_order(@now()) is some(order) {
    match order {
      :fetch(request) => @start(request)
      :cancel(_) => {
        @fetches[@fetches.size - 1].canceled = @elapsed
        @running = none
      }
    }
  }

  if not @is_paused { @play() }
  @elapsed += tick
}

pub fn App.run_to_end(edit self) {
  while not @has_ended { @step() }
}

pub fn App.run_until(edit self, time: Duration) {
  while @elapsed < time { @step() }
}

// Runs until a segment such as "B0" has been asked for `count` times, and then until `time` after
// that order.
pub fn App.run_past(edit self, name: Str, time: Duration, count: Size = 1) {
  while @fetches_of(name).size < count {
    expect not @has_ended and @elapsed < 1m
    @step()
  }

  @run_until(@fetches_of(name)[count - 1].ordered + time)
}

pub fn App.line_up(edit self, clip: Clip) {
  @buffer.line_up(clip.video)
  @next = clip
}

pub fn App.move_on(edit self) {
  @buffer.move_on(@now())
  @current = @next.take() else panic("expected a refusal")
  @shown = []
  @has_ended = false
}

// The fetches of a segment such as "B0", or of a whole clip such as "B".
pub fn App.fetches_of(self, name: Str) -> List<Fetch> {
  @fetches.filter(fetch => fetch.name == name or fetch.name[..1] == name)
}

pub fn names(fetches: [Fetch]) -> Text { fetches.map(fetch => copy fetch.name).join(" ") }

fn App.start(edit self, request: Request) {
  buffered = @buffer.buffered()
  expect not request.is_upgrade or buffered >= @settings.safety_level
  clip = if request.is_for_next { @next else panic("none is lined up") } else { @current }
  letter = clip.letter
  size = clip.video.size(request.segment, request.quality)
  name = "{Char(letter)}{request.segment}"
  @fetches.push(Fetch { name, request, ordered: @elapsed, buffered })
  @running = Transfer { request, letter, size }

  // With no wait, the reply begins now.
  @pass_on(0s)
}

fn App.pass_on(edit self, time: Duration) {
  now = @now()
  if @link.lost_from <= @elapsed < @link.lost_until { return }
  edit transfer = @running else return
  transfer.progress += time
  transfer.microbits += min(max(transfer.progress - @link.wait, 0s), time).micros() * @link.speed
  if transfer.pass_on(edit @buffer, @link, now) { @running = none }
}

fn App.play(edit self) {
  playback = @buffer.play(tick, @now())
  @has_ended = playback is :ended
  :show(slice) = playback else return
  if not slice.opens_segment { return }

  var size = 0
  for piece in @buffer.segment_bytes(slice) { size += piece.count(byte => byte == @current.letter) }
  expect size == @current.video.size(slice.segment, slice.quality)
  @shown.push(slice)
}

// Plays a whole video. The viewer never pauses.
pub fn ride(video: Video, link: Link) -> Ride {
  var app = App.new(Clip { letter: 'A', video }, link)
  app.run_to_end()
  played = app.shown.map(slice => slice.quality)
  totals = app.buffer.totals()
  Ride { played, fetches: app.fetches, stalls: totals.stalls, cancels: totals.abandoned }
}
