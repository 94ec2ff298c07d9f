import playbuffer { Video }
import ./ride { Link, ride }
import ./videos { even_video, usual_bitrates }

fn two_minutes() -> Video { even_video(usual_bitrates, 60) }

test "at 20 Mbit/s with replies of 600 ms, the best quality plays from the tenth segment" {
  trip = ride(two_minutes(), Link { speed: 20_000_000, wait: 600ms })
  expect trip.played[9..] == List.filled(51, 3) and trip.stalls == 0
}

test "at 5 Mbit/s with replies of 600 ms, 1,500 kbit/s plays, and no new segment is better" {
  trip = ride(two_minutes(), Link { speed: 5_000_000, wait: 600ms })
  expect trip.played[9..].all(quality => quality >= 2)
  expect trip.new_qualities().max() == 2 and trip.stalls == 0
}

test "at 2 Mbit/s with replies of 600 ms, 700 kbit/s plays, and no new segment is better" {
  trip = ride(two_minutes(), Link { speed: 2_000_000, wait: 600ms })
  expect trip.played[9..].all(quality => quality >= 1)
  expect trip.new_qualities().max() == 1 and trip.stalls == 0
}

test "at 400 kbit/s with replies of 600 ms, every new segment is in the lowest quality" {
  trip = ride(two_minutes(), Link { speed: 400_000, wait: 600ms })
  expect trip.new_qualities().max() == 0 and trip.stalls == 0
}

test "with slow replies, a download gives way when the signal is lost, and the quality recovers" {
  link = Link { speed: 20_000_000, wait: 600ms, lost_from: 40s, lost_until: 60s }
  trip = ride(two_minutes(), link)

  // It's the last one to be ordered by 40 s, unless that had ended by then.
  at = try trip.fetches.find_where(fetch => fetch.ordered + 900ms >= 40s)
  (caught, retry) = (trip.fetches[at], trip.fetches[at + 1].request)
  expect caught.canceled is some(time) and time - caught.ordered <= 4s
  expect retry.segment == caught.request.segment and retry.quality == 0
  expect trip.played[45..] == List.filled(15, 3) and trip.stalls == 0
}

test "replies that the app holds back at 400 kbit/s aren't taken for a fast connection" {
  trip = ride(two_minutes(), Link { speed: 400_000, wait: 0s, holds_bodies: true })
  expect trip.new_qualities().max() == 0 and trip.stalls == 0
}

test "at 5 Mbit/s with replies that begin at once, the best quality plays from the third segment" {
  trip = ride(two_minutes(), Link { speed: 5_000_000, wait: 0s })
  expect trip.played[2..] == List.filled(58, 3) and trip.stalls == 0
}

test "wherever the signal is lost, the download gives way, and the picture recovers in time" {
  // These fall before a reply, within one and between two downloads.
  lost_from = 40s + each(0..10) * 200ms
  lost_until = lost_from + each(6s, 20s)
  trip = ride(two_minutes(), Link { speed: 20_000_000, wait: 600ms, lost_from, lost_until })
  at = try trip.fetches.find_where(fetch => fetch.canceled is not none)
  expect trip.fetches[at].canceled is some(time) and time - trip.fetches[at].ordered <= 4s
  expect trip.fetches[at + 1].request.quality == 0

  // What was fetched in a poor quality meanwhile is upgraded before it plays.
  expect trip.played[1..] == List.filled(59, 3) and trip.stalls == 0
}

test "a first reply that a loss of signal stretched doesn't hold the quality down" {
  trip = ride(two_minutes(), Link { speed: 20_000_000, wait: 600ms, lost_until: 20s })
  expect trip.played[2..] == List.filled(58, 3) and trip.stalls == 0
}

test "bytes that come with a reply's size don't make the connection look faster than it is" {
  // The first segment flows for 18 ms, and half of it has come when the app reads its size.
  video = Video.new([250_000, 3_000_000], [1.5s, 8s])
  expect ride(video, Link { speed: 21_000_000, wait: 601ms }).stalls == 0
}

test "early headers don't hold the quality down" {
  (speed, best) = each((20_000_000, 3), (5_000_000, 2))
  trip = ride(two_minutes(), Link { speed, wait: 600ms, size_after: 50ms })
  expect trip.played[9..].all(quality => quality >= best) and trip.stalls == 0
}
