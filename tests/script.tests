// Drives a buffer on a timetable. Every 10 ms the app passes on what has come, and asks for orders.
// Each test says when each piece of a body comes.

import playbuffer { Buffer, Request, Settings, Video }
import ./ride { tick }
import ./rig { Rig, body, usual_size }
import ./videos { video_of }

// Unless it `is_playing`, the viewer is paused.
pub data Script { rig: Rig, is_playing: Bool = false }

pub fn Script.new(video: Video = video_of(10), settings: Settings = Settings {}) -> Script {
  Script { rig: Rig { buffer: Buffer.new(video, settings), now: MonotonicTime.distant_past() } }
}

pub fn Script.elapsed(self) -> Duration { @rig.now - MonotonicTime.distant_past() }

// Takes the next order, which has to be a fetch, and gives its usual size at once.
pub fn Script.start(edit self) -> Request {
  request = @rig.request()
  @rig.buffer.receive_size(request, usual_size(request), @rig.now)
  request
}

// Moves the clock on to `time`, and expects no order before then.
pub fn Script.idle_until(edit self, time: Duration) {
  while @elapsed() < time {
    expect @rig.order() is none
    if @is_playing { @rig.play(tick) }
    @rig.now += tick
  }
}

// Passes on a piece of a body at `time`, and expects no order before then.
pub fn Script.give(edit self, request: Request, bytes: Size, time: Duration) {
  @idle_until(time)
  @rig.buffer.receive(request, body(request, bytes), @rig.now)
}

// Carries out the next order. Its body comes in one piece, after `duration`.
pub fn Script.fetch(edit self, duration: Duration) -> ignorable Request {
  request = @start()
  @give(request, usual_size(request), @elapsed() + duration)
  request
}

// Carries out `count` orders, which have to be for new segments in the lowest quality. Returns
// their names, as in "A0 B0", where B is the next video.
pub fn Script.fetch_lowest(edit self, count: Size, duration: Duration) -> Text {
  var names = List<Text>()
  for _ in 0..count {
    request = @fetch(duration)
    expect request.quality == 0 and not request.is_upgrade
    names.push("{if request.is_for_next { "B" } else { "A" }}{request.segment}")
  }

  names.join(" ")
}
