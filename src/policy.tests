import ./chunks { Pool }
import ./timeline { Source }
import ./video { Video }

// The qualities take 1,000, 4,000 and 10,000 bytes a second.
fn sample_track() -> Track {
  Track.new(Video.new([8_000, 32_000, 80_000], List.filled(20, 2s)))
}

fn outlook(track: Track, speed: F64, buffered: Duration, usual_wait: Duration = 0s) -> Outlook {
  memory = 1_000_000
  Outlook {
    connection: Connection { speed, usual_wait },
    budget: Budget { memory, chunk_size: 1, safety_level: 8s, full_level: 30s },
    is_probe_due: false,
    current: track,
    position: 0s,
    buffered,
    has_whole_rest: false,
    room: memory,
  }
}

fn Outlook.with_memory(self, memory: Size) -> Outlook {
  Outlook { ..self, budget: Budget { ..@budget, memory } }
}

// A download whose reply has begun.
fn flowing(bytes: Int) -> Work { Work { wait: 0s, bytes } }

test "the same speed buys a better quality as the buffer fills" {
  track = sample_track()
  expect outlook(track, 11_000.0, 0s).fill_quality(5, none) == 0
  expect outlook(track, 11_000.0, 2s).fill_quality(5, none) == 1
  expect outlook(track, 11_000.0, 8s).fill_quality(5, none) == 1
  expect outlook(track, 11_000.0, 28s).fill_quality(5, none) == 2
}

test "the same buffer buys a better quality as the speed rises" {
  track = sample_track()
  qualities = [0.0, 4_999.0, 5_000.0, 12_499.0, 12_500.0].filter_map(
    speed => outlook(track, speed, 8s).fill_quality(5, none)
  )
  expect qualities == [0, 0, 1, 1, 2]
}

test "a deep buffer holds a quality that it wouldn't step up to" {
  track = sample_track()
  expect outlook(track, 11_000.0, 28s).fill_quality(5, 2) == 2
  expect outlook(track, 11_000.0, 28s).fill_quality(5, 1) == 1
}

test "a bitrate may take half the speed with an empty buffer, and all of it with a full one" {
  var track = sample_track()
  track.set_size(5, 2, 1)
  (buffered, needed) = each((0s, 20_000.0), (8s, 12_500.0), (30s, 10_000.0), (1h, 10_000.0))
  expect outlook(track, needed, buffered).fill_quality(5, none) == 2
  expect outlook(track, needed - 1.0, buffered).fill_quality(5, none) != 2
}

test "an empty buffer waits up to 500 ms for a better quality" {
  track = sample_track()
  expect outlook(track, 40_000.0, 0s).fill_quality(5, none) == 2
  expect outlook(track, 39_999.0, 0s).fill_quality(5, none) == 1
}

test "a segment may take all of the memory, or all of the room, but no more" {
  var track = sample_track()
  track.set_size(5, 2, 1_000_000)
  expect outlook(track, 1e9, 10s).fill_quality(5, none) == 2
  expect outlook(track, 1e9, 10s).upgrade_quality(5, 0) == 2

  track.set_size(5, 2, 1_000_001)
  expect outlook(track, 1e9, 10s).fill_quality(5, none) == 1
  expect outlook(track, 1e9, 10s).upgrade_quality(5, 0) == 1
}

test "a late download isn't dropped for the same quality, and the lowest never is" {
  track = sample_track()
  expect not outlook(track, 0.0, 8s).should_abandon_fill(5, 0, none, flowing(2_000), 3s)
  expect not outlook(track, 5_000.0, 8s).should_abandon_fill(5, 0, none, flowing(50_000), 3s)
  expect outlook(track, 5_000.0, 8s).should_abandon_fill(5, 2, none, flowing(50_000), 3s)
}

test "a late download is dropped even if the next choice has to wait for room" {
  var track = sample_track()
  track.set_size(5, 2, 50_000)
  short = Outlook { ..outlook(track, 5_000.0, 8s), room: 7_999 }
  expect short.fill_quality(5, none) is none
    and short.should_abandon_fill(5, 2, none, flowing(50_000), 3s)
}

test "a late download gives way to a smaller one" (sizes: [u8; 3]) {
  var track = sample_track()
  for quality, size in sizes { track.set_size(5, quality, Int(size) * 2_000 + 1) }
  speed = each(0, 6_000, 11_000, 50_000)
  buffered = each(0s, 2s, 9s, 28s)
  running = each(1, 2)
  missing = track.video.size(5, running).ceil_div(each(1, 2))
  is_late = missing * 1s > speed * max(buffered, 500ms)
  facts = outlook(track, F64(speed), buffered)
  previous: Quality? = each(none, some(0), some(2))
  if facts.should_abandon_fill(5, running, previous, flowing(missing), 3s) {
    expect is_late and track.video.size(5, try facts.fill_quality(5, previous)) < missing
  } else {
    expect not is_late or missing <= track.video.size(5, 0)
  }
}

test "a segment that's too large to arrive in time is fetched in a lower quality" {
  var track = sample_track()
  track.set_size(5, 2, 200_001)
  expect outlook(track, 20_000.0, 10s).fill_quality(4, none) == 2
  expect outlook(track, 20_000.0, 10s).fill_quality(5, none) == 1
}

test "a small memory rules out a quality that it can't hold a safe amount of" {
  track = sample_track()
  fast = outlook(track, 1e9, 10s)
  expect fast.with_memory(120_000).fill_quality(5, none) == 2
  expect fast.with_memory(119_999).fill_quality(5, none) == 1
}

test "short of room, a safe buffer waits and a low one takes what fits" {
  track = sample_track()
  expect Outlook { ..outlook(track, 1e9, 8s), room: 9_000 }.fill_quality(5, none) is none
  expect Outlook { ..outlook(track, 1e9, 7s), room: 9_000 }.fill_quality(5, none) == 1
  expect Outlook { ..outlook(track, 1e9, 7s), room: 1_999 }.fill_quality(5, none) is none
}

test "an upgrade goes straight to the best quality that the connection can sustain" {
  track = sample_track()
  expect outlook(track, 12_500.0, 20s).upgrade_quality(5, 0) == 2
  expect outlook(track, 12_499.0, 20s).upgrade_quality(5, 0) == 1
  expect outlook(track, 12_499.0, 20s).upgrade_quality(5, 1) is none
  expect Outlook { ..outlook(track, 12_500.0, 20s), room: 19_999 }.upgrade_quality(5, 0) is none
}

test "an upgrade needs twice the time that it should take, and has to leave the buffer safe" {
  track = sample_track()
  expect outlook(track, 20_000.0, 20s).upgrade_quality(1, 0) == 2
  expect outlook(track, 19_999.0, 20s).upgrade_quality(1, 0) == 1
  expect outlook(track, 7_999.0, 20s).upgrade_quality(1, 0) is none

  expect outlook(track, 20_000.0, 9s).upgrade_quality(3, 0) == 2
  near_safety = outlook(track, 20_000.0, 8.9s)
  expect near_safety.upgrade_quality(3, 0) is none
  expect Outlook { ..near_safety, has_whole_rest: true }.upgrade_quality(3, 0) == 2
}

test "with a deep buffer, a faster connection never makes an upgrade poorer" (sizes: [u8; 2]) {
  var track = sample_track()
  segment = each(1, 2, 5)
  for at, size in sizes { track.set_size(segment, at + 1, (Int(size) + 1) * 2_000) }
  has_whole_rest = each(true, false)
  qualities = List.filled_by(50, step => {
    facts = Outlook { ..outlook(track, F64(step * 1_000), 20s), has_whole_rest }
    facts.upgrade_quality(segment, 0) else 0
  })

  expect qualities.is_sorted()
}

test "an upgrade gives way when it will be late, or when the buffer is no longer safe" {
  track = sample_track()
  expect not outlook(track, 1_000.0, 8s).should_abandon_upgrade(3, flowing(6_000), 3s)
  expect outlook(track, 1_000.0, 8s).should_abandon_upgrade(3, flowing(6_001), 3s)

  low = outlook(track, 1_000.0, 7.9s)
  expect low.should_abandon_upgrade(3, flowing(1), each(500ms, 3s))
  expect not Outlook { ..low, has_whole_rest: true }.should_abandon_upgrade(3, flowing(1), 3s)
}

test "a download isn't called late in a quarter of the time that it has, or at most 3 s" {
  track = sample_track()
  (segment, patience) = each((2, 1s), (5, 2.5s), (6, 3s), (15, 3s))
  age = patience - each(0s, 1us)
  silent = outlook(track, 0.0, 30s)
  expect silent.should_abandon_upgrade(segment, flowing(9_000), age) == (age == patience)
  expect silent.should_abandon_fill(segment, 2, none, flowing(9_000), age) == (age == patience)
}

// Has its first segments stored in these qualities.
fn track_with(qualities: [Int]) -> Track {
  var track = sample_track(), pool = Pool.new(qualities.size, 1)
  for segment, quality in qualities {
    var chain = pool.reserve(1)
    pool.append(edit chain, "x")
    track.store(edit pool, segment, Source { request_id: segment, quality }, chain)
  }

  track
}

test "a probe takes the poorest segment one step up, and the furthest among equals" {
  (stored, expected) = each(
    ([0, 0, 0, 0, 0], some(Choice { purpose: :upgrade, segment: 4, quality: 1 })),
    ([1, 1, 0, 1, 1], Choice { purpose: :upgrade, segment: 2, quality: 1 }),
    ([1, 1, 1, 0, 2], Choice { purpose: :upgrade, segment: 3, quality: 1 }),
    ([2, 2, 1, 1, 2], Choice { purpose: :upgrade, segment: 3, quality: 2 }),
    ([2, 2, 2, 2, 2], none),
  )
  expect outlook(track_with(stored), 0.0, 10s).choose_probe() == expected
}

test "a probe leaves alone a segment that's less than 4 s ahead" {
  track = track_with([0, 0, 0, 1, 2])
  probing = outlook(track, 0.0, 10s)
  expect probing.choose_probe()?.segment == 2
  expect Outlook { ..probing, position: 1us }.choose_probe()?.segment == 3
}

test "a probe needs room for its segment, and memory for a safe amount of its quality" {
  var track = track_with([0, 0, 0, 0])
  track.set_size(3, 1, 8_001)
  probing = outlook(track, 0.0, 8s)
  expect Outlook { ..probing, room: 8_001 }.choose_probe()?.segment == 3
  expect Outlook { ..probing, room: 8_000 }.choose_probe()?.segment == 2
  expect Outlook { ..probing, room: 7_999 }.choose_probe() is none

  expect probing.with_memory(48_000).choose_probe()?.segment == 3
  expect probing.with_memory(47_999).choose_probe() is none
}

test "a step up is judged from the quality of the segment before" {
  (stored, quality) = each(([1, 2], 2), ([2, 1], 1))
  track = track_with(stored)
  expect outlook(track, 11_000.0, 28s).choose(none)
    == Choice { purpose: :fill, segment: 2, quality }
}

// A connection whose replies take 400 ms to begin, which is a fifth of a segment.
fn slow_to_reply(track: Track, speed: F64, buffered: Duration) -> Outlook {
  outlook(track, speed, buffered, usual_wait: 400ms)
}

test "the usual wait takes its part of a segment's share" {
  track = sample_track()
  (buffered, previous, needed) =
    each((4s, 2, 22_223.0), (8s, 2, 16_667.0), (30s, 2, 12_500.0), (30s, 1, 16_667.0))
  expect slow_to_reply(track, needed, buffered).fill_quality(5, previous) == 2
  expect slow_to_reply(track, needed - 1.0, buffered).fill_quality(5, previous) == 1
}

test "no speed makes up for a wait that takes the whole share" {
  track = sample_track()
  facts = outlook(track, 1e12, 30s, usual_wait: 2s)
  expect facts.fill_quality(5, 2) == 0 and facts.upgrade_quality(5, 0) is none
}

test "the usual wait is part of the 500 ms that an empty buffer waits" {
  track = sample_track()
  expect slow_to_reply(track, 200_000.0, 0s).fill_quality(5, none) == 2
  expect slow_to_reply(track, 199_999.0, 0s).fill_quality(5, none) == 1
}

test "an upgrade counts the usual wait in its share, its deadline and the safety level" {
  track = sample_track()
  (segment, buffered, needed, otherwise) =
    each((5, 20s, 16_667.0, 1), (1, 20s, 33_334.0, 1), (3, 8.9s, 40_000.0, 0))
  expect slow_to_reply(track, needed, buffered).upgrade_quality(segment, 0) == 2
  expect (slow_to_reply(track, needed - 1.0, buffered).upgrade_quality(segment, 0) else 0)
    == otherwise
}

test "a running download is late by the wait that it has left, and not by the usual one" {
  track = sample_track()
  facts = slow_to_reply(track, 1_000.0, 8s)
  (wait, bytes) = each((0s, 8_000), (250ms, 7_750))
  extra = each(0, 1)
  left = Work { wait, bytes: bytes + extra }
  expect facts.should_abandon_upgrade(4, left, 3s) == (extra == 1)
  expect facts.should_abandon_fill(4, 1, none, left, 3s) == (extra == 1)
}

test "a late download is kept if a smaller one would be no sooner after its own wait" {
  track = sample_track()

  // The lowest quality has 2,000 bytes, and its wait is worth 400 more.
  facts = slow_to_reply(track, 1_000.0, 1s)
  (wait, bytes) = each((0s, 2_400), (150ms, 2_250))
  expect not facts.should_abandon_fill(1, 1, none, Work { wait, bytes }, 3s)
  expect facts.should_abandon_fill(1, 1, none, Work { wait, bytes: bytes + 1 }, 3s)
}
