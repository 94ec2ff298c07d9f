// A viewer watches A over a simulated connection, with B lined up from the start.

import playbuffer { Change, NothingLinedUp, Settings, SliceExpired }
import ./ride { App, Clip, Fetch, Link, names, tick }
import ./videos { usual_bitrates }

const good_link = Link { speed: 5_000_000, wait: 0s }

fn feed(segments: Size, link: Link = good_link, settings: Settings = Settings {}) -> App {
  var app = App.new(Clip.new('A', usual_bitrates, segments), link, settings)
  app.line_up(Clip.new('B', usual_bitrates, 10))
  app
}

// Reads all the unread events.
fn changes(edit app: App) -> List<Change> {
  var unread = List<Change>()
  while app.buffer.next_event() is some(event) { unread.push(event.change) }
  unread
}

test "the opening is fetched once, and plays at once after the swipe" {
  var app = feed(30)
  app.run_until(30s)
  ahead = app.fetches_of("B")
  expect names(ahead) == "B0 B1" and app.buffer.next_ready() == 4s
  expect ahead.all(fetch => fetch.request.quality == 3 and fetch.buffered >= 9.3s)

  old_slices = copy app.shown
  running = app.fetches.size - 1
  _ = changes(edit app)
  app.move_on()
  expect app.buffer.buffered() == 4s and app.buffer.next_ready() == 0s
  expect old_slices[0].segment == 0
  for slice in old_slices { expect app.buffer.segment_bytes(slice) fails SliceExpired {} }

  app.run_to_end()
  expect app.fetches[running].name.starts_with("A") and app.fetches[running].canceled == 30s
  expect names(app.fetches[running + 1..]) == "B2 B3 B4 B5 B6 B7 B8 B9"
  expect app.shown.map(slice => slice.quality) == List.filled(10, 3)
  expect changes(edit app) == [:started(0s)]
}

test "slow replies count toward the share of a download ahead" {
  var app = feed(30, Link { speed: 2_000_000, wait: 600ms })
  app.run_to_end()
  ahead = app.fetches_of("B")
  expect names(ahead) == "B0 B1" and ahead.all(fetch => fetch.request.quality == 1)
  expect app.buffer.totals().stalls == 0
}

test "a video that's too short to be safe fetches ahead once it's all stored" {
  var app = feed(2)
  app.run_past("B0", 1.2s)
  expect names(app.fetches) == "A0 A1 B0" and app.fetches[2].request.quality == 3
  last = app.fetches[1]
  expect app.fetches[2].ordered
    == last.ordered + 2s * usual_bitrates[last.request.quality] / good_link.speed

  expect app.buffer.next_ready() == 0s
  app.step()
  expect app.buffer.next_ready() == 2s
}

test "a download ahead carries on after the swipe" {
  var app = feed(2)
  app.run_past("B0", 1s)
  _ = changes(edit app)
  app.move_on()
  app.run_to_end()
  expect app.buffer.totals().abandoned == 0
  expect app.shown[0].request_id == app.fetches[2].request.id
  expect changes(edit app)[0] == :started(200ms)
}

test "after the swipe, a download ahead is late as any new segment's would be" {
  var app = feed(2)
  app.run_past("B0", 600ms)
  app.move_on()
  swiped = app.elapsed
  app.step()
  expect names(app.fetches) == "A0 A1 B0 B0" and app.fetches[2].canceled == swiped
  expect app.fetches[3].request.quality == 1 and not app.fetches[3].request.is_for_next
}

test "a seek to a missing segment cancels the download ahead, however young it is" {
  var app = feed(60)
  app.run_past("B1", 100ms)
  sought = app.elapsed
  app.buffer.seek(100s, app.now())
  app.step()
  expect names(app.fetches.last_items(2)) == "B1 A50" and app.fetches_of("B1")[0].canceled == sought
  expect app.buffer.next_ready() == 2s

  app.run_to_end()
  expect names(app.fetches_of("B")) == "B0 B1 B1"
}

test "a seek that leaves the buffer safe doesn't cancel the download ahead" {
  var app = feed(60)
  app.run_past("B0", 100ms)
  app.buffer.seek(0s, app.now())
  app.run_past("B1", 0s)
  expect names(app.fetches.last_items(2)) == "B0 B1" and app.buffer.totals().abandoned == 0
}

test "with no signal, a download ahead is canceled once the buffer is below the safety level" {
  var app = feed(30)
  app.run_past("B0", 100ms)
  app.link = Link { ..good_link, lost_from: app.elapsed, lost_until: 18s }
  while app.buffer.buffered() >= 8s { app.step() }
  expect app.fetches.last()?.name == "B0" and app.fetches_of("B0")[0].canceled is none

  low = app.elapsed
  missing = (app.buffer.position() + app.buffer.buffered()) / 2s
  app.step()
  expect names(app.fetches.last_items(2)) == "B0 A{missing}"
  expect app.fetches_of("B0")[0].canceled == low

  app.run_to_end()
  ahead = app.fetches_of("B")
  expect names(ahead) == "B0 B0 B1 B0 B1" and ahead[1].ordered >= 18s

  // The speed still read low when the opening was fetched, so it's upgraded later.
  expect ahead.map(fetch => fetch.request.is_upgrade) == [false, false, false, true, true]
  expect ahead.map(fetch => fetch.request.quality) == [3, 0, 1, 3, 3]
  expect app.buffer.next_ready() == 4s and app.buffer.totals().stalls == 0
}

test "with a safety level of 0, an empty buffer still cancels the download ahead" {
  var app = feed(60, good_link, Settings { safety_level: 0s })
  app.run_past("B0", 100ms)
  app.buffer.seek(100s, app.now())
  app.step()
  expect names(app.fetches.last_items(2)) == "B0 A50"
}

test "with the rest of the video stored, a download ahead is never late" {
  var app = feed(2)
  app.run_past("B0", 100ms)
  app.link = Link { ..good_link, lost_from: app.elapsed, lost_until: 60s }
  app.run_until(65s)
  expect names(app.fetches) == "A0 A1 B0 B1" and app.buffer.next_ready() == 4s
}

test "the current video takes the next one's memory, from its last segment" {
  settings = Settings { memory: 625_000, chunk_size: 62_500 }
  var app = App.new(Clip.new('A', usual_bitrates[..1], 12), good_link, settings)
  app.line_up(Clip.new('B', usual_bitrates[..1], 10))
  app.is_paused = true
  for (name, ready) in [("A7", 4s), ("A8", 2s), ("A9", 0s)] {
    app.run_past(name, 0s)
    expect app.buffer.next_ready() == ready
  }

  app.run_until(5s)
  expect names(app.fetches) == "A0 A1 A2 A3 A4 B0 B1 A5 A6 A7 A8 A9"

  before = app.fetches.size
  app.is_paused = false
  app.run_to_end()
  expect names(app.fetches[before..]) == "A10 A11 B0 B1"
}

test "a download ahead that fails is tried once more, when the current video's rest is stored" {
  var app = feed(30, Link { ..good_link, failing: :downloads_ahead })
  while app.buffer.stored_quality(29) is none {
    expect app.fetches_of("B").size <= 1
    app.step()
  }

  expect app.fetches.last()?.name == "B0"
  app.run_to_end()
  expect names(app.fetches_of("B")) == "B0 B0" and app.buffer.totals().stalls == 0

  before = app.fetches.size
  app.move_on()
  app.step()
  expect names(app.fetches[before..]) == "B0"
}

test "lining up another video cancels the download ahead, and gives up what was ready" {
  var app = feed(30)
  app.run_past("B1", 100ms)
  app.line_up(Clip.new('C', usual_bitrates, 1))
  expect app.buffer.next_ready() == 0s
  replaced = app.elapsed
  app.run_until(30s)
  expect app.fetches_of("B1")[0].canceled == replaced
  expect names(app.fetches_of("C")) == "C0" and app.buffer.next_ready() == 2s

  app.move_on()
  app.step()
  expect app.move_on() fails NothingLinedUp {}
  app.run_to_end()
  expect app.shown.size == 1 and app.buffer.position() == 2s and app.fetches_of("C").size == 1
}

// The signal is weak until 20 s, so B's opening is first stored in the lowest quality.
fn improving_feed(segments: Size, link: Link = Link { speed: 9_000_000, wait: 0s }) -> App {
  var app = feed(segments, Link { ..link, speed: 600_000 })
  app.run_until(20s)
  expect names(app.fetches_of("B")) == "B0 B1" and app.buffer.next_ready() == 4s
  expect app.fetches_of("B").all(fetch => fetch.request.quality == 0)
  app.link = link
  app
}

fn upgrades_ahead(app: App) -> List<Fetch> {
  app.fetches.filter(fetch => fetch.request.is_for_next and fetch.request.is_upgrade)
}

test "when the signal improves, the opening is upgraded last, and plays in the better quality" {
  var app = improving_feed(30)
  app.run_past("B0", 0s, count: 2)
  (first, upgrades) = (app.fetches.size - 1, app.buffer.totals().upgrades)
  expect upgrades > 0 and app.buffer.stored_quality(29) is not none
  app.run_past("B1", 0s, count: 2)
  expect app.buffer.totals().upgrades == upgrades + 1

  app.run_until(45s)
  expect app.fetches[first..] == upgrades_ahead(app) and names(upgrades_ahead(app)) == "B0 B1"
  expect upgrades_ahead(app).all(fetch => fetch.request.quality == 3)
  expect app.buffer.totals().upgrades == upgrades + 2 and app.buffer.next_ready() == 4s

  _ = changes(edit app)
  app.move_on()
  app.run_to_end()
  expect app.shown.map(slice => slice.quality) == List.filled(10, 3)
  expect app.shown[..2].map(slice => slice.request_id)
    == upgrades_ahead(app).map(fetch => fetch.request.id)
  expect changes(edit app) == [:started(0s)]
}

test "all of the opening is ready at every moment, whether its upgrades complete or fail" {
  link = Link { speed: 9_000_000, wait: 0s, failing: each(:nothing, :upgrades_ahead) }
  var app = improving_feed(30, link)
  while not app.has_ended {
    app.step()
    expect app.buffer.next_ready() == 4s
  }

  expect upgrades_ahead(app).size == 2
}

test "the opening is upgraded once, to the best quality within its share" {
  var app = improving_feed(30, Link { speed: 2_500_000, wait: 0s })
  app.run_until(50s)
  expect names(app.fetches_of("B")) == "B0 B1 B0 B1"
  expect upgrades_ahead(app).map(fetch => fetch.request.quality) == [2, 2]

  app.move_on()
  app.run_to_end()
  expect app.shown.map(slice => slice.quality) == List.filled(10, 2)
}

test "on a steady connection the opening is fetched only once, and never probed" {
  (speed, quality) = each((600_000, 0), (5_000_000, 3))
  var app = feed(30, Link { speed, wait: 0s })
  app.run_to_end()
  expect names(app.fetches_of("B")) == "B0 B1"
  expect app.fetches_of("B").all(fetch => fetch.request.quality == quality)

  // No better quality is within its share, so these are probes.
  if quality == 0 {
    expect app.fetches_of("A").any(fetch => fetch.request.is_upgrade)
  }
}

test "an upgrade ahead that fails is tried once more, when the current video's rest is stored" {
  var app = improving_feed(60, Link { speed: 9_000_000, wait: 0s, failing: :upgrades_ahead })
  while app.buffer.stored_quality(59) is none { app.step() }
  expect names(upgrades_ahead(app)) == "B0 B0" and upgrades_ahead(app)[0].buffered >= 30s
  expect app.fetches.last() == upgrades_ahead(app)[1]
  expect upgrades_ahead(app)[1].ordered == app.elapsed - tick

  app.run_to_end()
  expect names(upgrades_ahead(app)) == "B0 B0"
  app.move_on()
  app.run_to_end()
  expect app.shown[..2].map(slice => slice.quality) == [0, 0]
}

test "a seek to a missing segment cancels an upgrade ahead, and the opening stays ready" {
  var app = improving_feed(60)
  app.run_past("B0", 100ms, count: 2)
  sought = app.elapsed
  app.buffer.seek(100s, app.now())
  app.step()
  expect names(app.fetches.last_items(2)) == "B0 A50" and upgrades_ahead(app)[0].canceled == sought
  expect app.buffer.next_ready() == 4s

  while app.buffer.stored_quality(59) is none {
    expect upgrades_ahead(app).size == 1
    app.step()
  }

  app.run_to_end()
  expect names(upgrades_ahead(app)) == "B0 B0 B1"
  app.move_on()
  expect app.buffer.stored_quality(0) == 3 and app.buffer.stored_quality(1) == 3
}

test "after the swipe, an upgrade is canceled as any other would be below the safety level" {
  var app = improving_feed(30)
  app.run_past("B1", 100ms, count: 2)
  running = app.fetches.size - 1
  _ = changes(edit app)
  app.move_on()
  app.run_to_end()
  (upgrade, after) = (app.fetches[running], app.fetches[running + 1])
  expect upgrade.canceled == upgrade.ordered + 500ms
  expect after.name == "B2" and after.ordered == upgrade.canceled
  expect changes(edit app)[0] == :started(0s) and app.buffer.totals().stalls == 0
  expect app.shown[..2].map(slice => slice.quality) == [3, 0]
}

test "when memory is short, the opening stays ready, and is upgraded later" {
  (top, memory) = each((4_000_000, 16 << 20), (3_000_000, 12 << 20))
  rates = usual_bitrates[..3] + [top]
  current = Clip.new('A', rates, 60)
  var app = App.new(current, Link { speed: 600_000, wait: 0s }, Settings { memory })
  app.line_up(Clip.new('B', rates, 10))
  while app.buffer.next_ready() < 4s { app.step() }
  while not app.has_ended {
    if app.elapsed == 20s { app.link.speed = 9_000_000 }
    app.step()
    expect app.buffer.next_ready() == 4s
  }

  _ = changes(edit app)
  app.move_on()
  app.run_to_end()
  expect app.shown.map(slice => slice.quality) == List.filled(10, 3)
  expect changes(edit app) == [:started(0s)]
}
