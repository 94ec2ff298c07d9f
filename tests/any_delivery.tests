// What a viewer gets on a steady connection, for any bitrates and however its replies come.

import playbuffer { Settings }
import random
import ./ride { Link, ride, tick }
import ./trip { Trip, clip_segments }
import ./videos { even_video, light_bitrates }

// The lowest quality takes up to a segment's duration, of which any part may be the wait. The
// bitrates are low, so that there are fewer bytes to copy.
fn draw_trip(edit rng: random.Rng) -> Trip {
  var bitrates: List<Int> = [4_000]
  most_percent = [20, 60, 200][rng.below(3)]
  for below in 0..=rng.below(3) {
    bitrates.push(bitrates[below] * (101 + rng.below(most_percent)) / 100)
  }

  duration = (1 + rng.below(20)) * 1s
  time = duration * (2 + rng.below(99)) / 100
  wait = time * rng.below([1, 10, 100][rng.below(3)]) / 100
  speed = (bitrates[0] * duration.micros()).ceil_div((time - wait).micros())
  size_after = [none, some(wait), some(wait * rng.below(100) / 100)][rng.below(3)]
  Trip {
    bitrates,
    duration,
    link: Link { speed, wait, size_after, holds_bodies: rng.below(3) > 0 },
  }
}

// Half of the rides have a video lined up, and go on to watch that.
fn check_drawn_trip(seed: Int, is_in_blocks: Bool = false) {
  var rng = random.new(seed)
  var trip = draw_trip(edit rng)
  if is_in_blocks {
    // A block is up to one and a half segments of the lowest quality.
    block = 1 + rng.below(trip.duration.ms() * 3 / 4)
    size_after = trip.link.size_after else trip.link.wait
    trip.link = Link { ..trip.link, holds_bodies: false, block, size_after }
  }

  safety_level = [8s, rng.below(800) * tick][rng.below(2)]
  opening = [4s, rng.below(40) * 1s][rng.below(2)]
  swipe: Duration? = if rng.below(2) == 0 {
    trip.duration * rng.below(clip_segments * 100) / 100
  } else {
    none
  }

  trip.check_no_stall(Settings { safety_level, opening }, swipe)
}

test "there's no stall if the lowest quality alone would have none" {
  check_drawn_trip(each(0..300))
}

// On these, a long wait after the size was taken for lost signal.
test "early headers cause no stall on a steady connection" {
  check_drawn_trip(each(372, 609, 692, 906))
}

test "bodies in blocks of any size cause no stall on a steady connection" {
  check_drawn_trip(each(0..300), is_in_blocks: true)
}

// On these, the first reply's second block was given up on, and its wait was taken as flow.
test "blocks after early headers cause no stall on a steady connection" {
  check_drawn_trip(each(5_542, 13_791, 16_871), is_in_blocks: true)
}

// On these, the bytes after the first block came at once, which looked like a fast connection.
test "segments that are just over a block cause no stall on a steady connection" {
  check_drawn_trip(
    each(2_561, 6_755, 8_152, 17_454, 24_367, 28_604, 34_018, 99_770),
    is_in_blocks: true,
  )
}

// Its samples ended between blocks, so the speed read high enough to fetch ahead too soon.
test "small blocks and a low safety level cause no stall on a steady connection" {
  check_drawn_trip(48_405, is_in_blocks: true)
}

fn check_quality(trip: Trip) {
  // A tick of the lowest quality is more of a better one, and the wait may be a tick out too.
  seen = trip.check_settled_quality(
    trip.settled() + 8,
    quality => tick * trip.bitrates[quality] / trip.bitrates[0] + tick,
  )

  // Only an upgrade may be a gamble.
  expect seen.fetches.all(fetch => fetch.request.is_upgrade or fetch.canceled is none)
}

test "bodies in one piece play in the best quality that's within its share" {
  var rng = random.new(each(0..200))
  var trip = draw_trip(edit rng)
  trip.link.holds_bodies = true
  check_quality(trip)
}

test "bodies in parts play in the best quality within its share, however early their size comes" {
  var rng = random.new(each(0..200))
  var trip = draw_trip(edit rng)
  trip.link.holds_bodies = false
  check_quality(trip)
}

// With the usual bitrates, these speeds would be 7 to 49 Mbit/s.
test "bodies that take only a few reads play in the best quality, wherever the reads fall" {
  link = Link { speed: each(7..50) * 20_000, wait: each(600ms, 601ms, 607ms), size_after: 50ms }
  video = even_video(light_bitrates, 12)
  expect ride(video, link).played[9..] == [3, 3, 3]
}
