// What a viewer gets on any steady connection, however slow its replies are.

import playbuffer { Settings }
import ./ride { App, Link, tick }
import ./trip { Trip }
import ./videos { light_bitrates }

type Seconds = Int where 1 <= it <= 6

// From the lowest bitrate to about 100 times that, in steps of 1.8%.
fn speed_of(pick: u8) -> Int {
  (5_000.0 * 1.018.powi(Int(pick))).to_int() else panic("it's small")
}

fn light_trip(link: Link, duration: Duration) -> Trip {
  Trip { bitrates: light_bitrates, duration, link }
}

// Only the app's ticks blur what's measured. One tick of a segment is nearly three of the next
// quality's, and the wait may be a tick out too.
const blur = tick * 4

fn check_steady_ride(link: Link, duration: Duration) {
  trip = light_trip(link, duration)
  seen = trip.check_settled_quality(45, _ => blur)
  if trip.can_keep_up() { expect seen.stalls == 0 }
  for quality in 1..trip.bitrates.size {
    if trip.time_for(quality) > duration + blur { expect not seen.new_qualities().has(quality) }
  }
}

test "a steady connection plays the best quality that's within its share, with no stall" (
  speed: u8,
  wait: u8,
  seconds: Seconds,
) {
  duration = seconds * 1s
  check_steady_ride(Link { speed: speed_of(speed), wait: duration * Int(wait) / 255 }, duration)
}

// Drawn numbers tend to be small, so these cover the whole range.
test "each of a grid of speeds and waits plays the best quality within its share, with no stall" {
  link = Link { speed: speed_of(u8(each(0..16) * 17)), wait: each(0..14) * 145ms }
  check_steady_ride(link, 2s)
}

fn check_steady_feed(link: Link, duration: Duration, safety_level: Duration, swipe: Duration) {
  trip = light_trip(link, duration)
  if trip.can_keep_up() { trip.check_no_stall(Settings { safety_level }, swipe) }
}

test "a video that's lined up causes no stall, before the swipe or after it" (
  speed: u8,
  wait: u8,
  seconds: Seconds,
  safety: u8,
  swipe: u8,
) {
  duration = seconds * 1s
  link = Link { speed: speed_of(speed), wait: duration * Int(wait) / 255 }
  check_steady_feed(link, duration, 8s * Int(safety) / 255, duration * Int(swipe) / 16)
}

test "a video that's lined up causes no stall on a grid of speeds and waits" {
  link = Link { speed: speed_of(u8(each(0..16) * 17)), wait: each(0..7) * 290ms }
  check_steady_feed(link, 2s, each(0s, 8s), 21s)
}

// On these, both downloads were expected just in time, and the second came one tick late.
test "a video that's lined up causes no stall with a safety level of 0" {
  (speed, wait, duration) = each((119_694, 58_823us, 1s), (51_752, 2_274_509us, 4s))
  check_steady_feed(Link { speed, wait }, duration, 0s, duration * each(0..16))
}

// A segment this long can take longer than the safety level, so a cancel at that level is too late.
test "a video that's lined up causes no stall with segments of 10 s that come whole" {
  (speed, wait) = each((15_384, 6_196_078us), (5_500, 0s), (6_305, 0s), (7_810, 2_505_882us))
  check_steady_feed(Link { speed, wait, holds_bodies: true }, 10s, 8s, 150s)
}

// A reply that comes whole hides its wait, so the speed reads higher as the segments get larger,
// and the opening is upgraded with no better signal.
test "a swipe during an upgrade of the opening causes no stall" {
  var swipes = 0
  for pick in 0..64 {
    for (safety_level, wait) in [(1s, 0s), (8s, 0s), (1s, 500ms), (8s, 500ms)] {
      trip = light_trip(Link { speed: speed_of(u8(pick * 3)), wait, holds_bodies: true }, 4s)
      if not trip.can_keep_up() { continue }
      var app = App.new(trip.clip('A'), trip.link, Settings { safety_level, opening: 12s })
      app.line_up(trip.clip('B'))
      while not app.has_ended and not is_upgrading_ahead(app) { app.step() }
      if not app.has_ended { swipes += 1 }
      app.move_on()
      app.run_to_end()
      expect app.buffer.totals().stalls == 0
    }
  }

  expect swipes >= 10
}

fn is_upgrading_ahead(app: App) -> Bool {
  app.running is some(transfer) and transfer.request.is_for_next and transfer.request.is_upgrade
}
