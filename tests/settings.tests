import playbuffer { Settings }
import sim
import tasks
import ./rig { Rig, body, roomy }
import ./videos { video_of }

test "the defaults are those in the README" {
  expect Settings {} == Settings {
    memory: 16_777_216,
    chunk_size: 16_384,
    safety_level: 8s,
    full_level: 30s,
    max_events: 256,
    opening: 4s,
  }
}

test "the smallest settings still play a video" {
  var rig = Rig.new(2, Settings {
    memory: 1,
    chunk_size: 1,
    safety_level: 0s,
    full_level: 1us,
    max_events: 1,
  })

  for _ in 0..2 {
    request = rig.request()
    rig.buffer.receive_size(request, 1, rig.now)
    rig.buffer.receive(request, body(request, 1), rig.now)
    expect rig.order() is none and rig.play(2s)?.bytes == body(request, 1)
  }

  expect rig.buffer.play(1s, rig.now) is :ended
}

fn settings_of(chunk_size: Size, safety_level: Duration, max_events: Size) -> Settings {
  Settings { ..roomy, chunk_size, safety_level, max_events }
}

test "settings that make no sense are refused" {
  (chunk_size, safety_level, max_events) =
    each((0, 8s, 1), (roomy.memory + 1, 8s, 1), (1, -1us, 1), (1, roomy.full_level, 1), (1, 8s, 0))
  sim.allow_panics(1)
  expect tasks.isolated(() => settings_of(chunk_size, safety_level, max_events)) fails _
}

fn settings_with(opening: Duration) -> Settings { Settings { opening } }

test "a negative opening is refused" {
  sim.allow_panics(1)
  expect tasks.isolated(() => settings_with(-1us)) fails _
}

type Misuse = play(Duration) | size((Size, Size)) | set_size((Size, Size, Size))

fn commit(misuse: Misuse) {
  var rig = Rig.new(2), video = video_of(2)
  match misuse {
    :play(limit) => _ = rig.play(limit)
    :size((segment, quality)) => _ = video.size(segment, quality)
    :set_size((segment, quality, size)) => video.set_size(segment, quality, size)
  }
}

test "a call that isn't valid panics, and doesn't reach another segment's size" {
  misuse = each(
    Misuse.play(0s),
    :play(-1us),
    :size((2, 0)),
    :size((0, 3)),
    :set_size((2, 0, 1)),
    :set_size((0, 3, 1)),
    :set_size((0, 0, 0)),
  )
  sim.allow_panics(1)
  expect tasks.isolated(() => commit(misuse)) fails tasks.StopReport(_)
}
