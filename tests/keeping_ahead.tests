// A better opening never costs the viewer the one that was ready, so long as they play on.

import playbuffer { Settings, Video }
import random
import ./ride { App, Clip, Link }
import ./videos { light_bitrates }

// The top quality takes 8,750 bytes a second, which is what the drawn memory is counted in.
const top_heavy_bitrates: List<Int> = light_bitrates[..3] + [70_000]

// Half of the videos have segments of one length.
fn draw_clip(edit rng: random.Rng, letter: u8, segments: Size) -> Clip {
  (shortest, spread) = ((5 + rng.below(30)) * 100ms, [1, 30][rng.below(2)])
  durations = List.filled_by(segments, _ => shortest + rng.below(spread) * 100ms)
  Clip { letter, video: Video.new(top_heavy_bitrates, durations) }
}

// The signal is weak at first, and then changes every 10 s. The memory holds 10 to 60 s of the top
// quality. Returns whether the opening was upgraded.
fn check_opening_stays(seed: Int) -> Bool {
  var rng = random.new(seed)
  settings = Settings {
    memory: 8_750 * (10 + rng.below(50)),
    chunk_size: 1 + rng.below(2_000),
    full_level: (10 + rng.below(25)) * 1s,
    opening: (1 + rng.below(8)) * 1s,
  }

  current = draw_clip(edit rng, 'A', 20 + rng.below(40))
  var app = App.new(current, Link { speed: 12_000, wait: 0s }, settings)
  app.line_up(draw_clip(edit rng, 'B', 20))

  // An earlier seek can leave more stored than the full level, and some of it beyond a gap.
  app.run_until(20s)
  if rng.below(2) == 0 {
    app.buffer.seek(current.video.duration() * rng.below(100) / 100, app.now())
    app.run_until(40s)
    app.buffer.seek(0s, app.now())
    app.has_ended = false
  }

  var ready: Duration? = none
  while not app.has_ended {
    if app.elapsed.ms() % 10_000 == 0 { app.link.speed = [12_000, 45_000, 400_000][rng.below(3)] }
    app.step()
    if ready is none and app.running is some(transfer) {
      if transfer.request.is_for_next and transfer.request.is_upgrade {
        ready = app.buffer.next_ready()
      }
    }

    if ready is some(time) { expect app.buffer.next_ready() == time }
  }

  ready is not none
}

test "once an upgrade of the opening is ordered, none of the opening is lost" {
  var upgraded = 0
  for seed in 0..300 {
    if check_opening_stays(seed) { upgraded += 1 }
  }

  // Never upgrading would lose nothing either.
  expect upgraded > 150
}
