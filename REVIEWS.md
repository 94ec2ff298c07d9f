# Reviews

## 2027-01-08, at 89a2264
Two bugs were found. Both can be seen with `App` in tests/ride.tests. Unless a case says otherwise,
the settings are the defaults, the bitrates are 250, 700, 1,500 and 3,000 kbit/s, and segments last
2 s and have the sizes that their bitrates give.

### Bugs
**1. An app that gets replies whole stalls at nearly every segment, on a steady connection.**
- Input: 12 segments of 10 s at 300 and 600 kbit/s, with nothing lined up, over
  `Link { speed: 320_000, wait: 100ms, holds_replies: true }`.
- Right answer: no stall, by rule 8 in NOTES.md. The lowest quality alone has none on this link, and
  nor do both qualities when the bytes are passed on as they come. It's neither of the rule's two
  exceptions, nor the third case in the open questions.
- What it did: 10 stalls, for 14.39 s in all. It canceled 10 downloads, and played every segment in
  the lowest quality.
- Closer bitrates do it with shorter segments. Each of these has 12 segments:

  | Segments | Bitrates, kbit/s | Link, kbit/s | Wait | Stalls |
  |-|-|-|-|-|
  | 8 s | 300, 450 | 320 | 100 ms | 10, for 11.68 s |
  | 6 s | 300, 375 | 340 | 300 ms | 3, for 0.9 s |
  | 3 s | 300, 330 | 350 | 100 ms | 5, for 1.48 s |

  The ticket says that such apps stay as they are, but it leaves only two cases out of the rule.

**2. Upgrading the opening can lose all of it, with the default settings.**
- Input: the top bitrate is 4,000 kbit/s. A has 60 segments, and B, of 10, is lined up from the
  start. The connection is 600 kbit/s until 20 s, and then 9 Mbit/s. Replies begin at once.
- Right answer: 4 s of B stay ready from 9.24 s on, as they did before the ticket (5738162). The
  ticket says "Improving the opening never makes less of it ready", which is rule 12.
- What it did: it ordered an upgrade of B's segment 0 at 42.84 s. At 43.73 s, as that completed,
  `next_ready()` fell from 4 s to 0, and it stayed 0 until 91.73 s. So for 48 s a swipe would find
  nothing to play. The upgrade was never shown, and both segments were downloaded again.
- The ticket's own bitrates do it with 12 MiB of memory, from 35.51 s to 91.51 s. With the default
  memory, 57 of 372 such rides lost some of an opening that the old code kept. Those had segments of
  2 to 6 s and a top bitrate of 3.2 to 4.1 Mbit/s.
- An open question in NOTES.md reads rule 12 as leaving this out "when memory is short". It's listed
  as a bug because the ticket makes no exception, and the default memory is enough to show it.

### Known gaps, for the owner to decide
- **One broken copy in the lowest quality blocks the video.** If segment 0's always fails after
  50 ms, it's asked for 1,200 times in a minute, and nothing plays, though its other qualities work.
  README.md leaves giving up to the app, but the app can't ask for another quality.
- **A very fast link with slow replies plays the lowest quality.** At 100 Mbit/s with a wait of
  805 ms, the first 18 of 30 segments did. At 20 Mbit/s and 800 ms, only the first did.
- **Whole replies stall in the cases that README.md names.** Eight segments of 15 s at 270 kbit/s,
  with a wait of 100 ms, had 6 stalls, for 10.93 s. NOTES.md's third case had one of 0.41 s. I
  couldn't get one from a safety level of 0 with a video lined up, in 282 rides.
- **Segments of different lengths can stall.** README.md's example does, for 0.15 s.
- **The opening isn't upgraded in the current video's last 8 s, or after it ends.** A lasts 20 s,
  and the connection goes from 600 kbit/s to 9 Mbit/s at 12 s. A swipe at 40 s still starts B in
  250 kbit/s.
- **A buffer accepts another buffer's request.** Given the other's first request and bytes, it
  played those bytes as its own segment 0, with no error.
- **A reply with no Content-Length is refused,** with `no_size`. The app's only way round that is to
  pass it on whole, which leads to bug 1.

### Also tried, with nothing found
- About 200,000 random steady rides with bytes passed on as they come, and three sets of bitrates.
  They varied segments from 0.5 to 10 s, waits, swipes, seeks, memory, the levels and the opening.
  Some read in blocks of 16 or 64 KiB, read every 100 ms, or asked for orders every 250 ms. One
  stalled where the lowest quality alone didn't, for 0.15 s. It had orders every 250 ms, a full
  level of one segment, and downloads that took 98% of a segment's time, so I don't count it.
- Thousands of rides for the quality that a steady connection settles on, and thousands with a
  change of speed and sizes up to 60% off their estimates. All reached the end. One settled a step
  low, where the better quality was within 1% of its share.
- A top quality that always fails, a memory of 1 byte, segments of 1 µs, the largest durations, a
  clock that goes back, a repeated last byte and moving on twice.
- A video of 24 hours, which took 2.4 s, the demo, and README.md's example in a new project.

## 2027-01-08, a second review, at 8e27460
This one looked where the first didn't: other ways for a reply to arrive, replays, pauses and quick
failures. It found two more bugs, which are numbered on from those above. The settings, bitrates and
segments are the same unless a case says otherwise.

Both can be seen with `App` in tests/ride.tests, once it can give a reply's size at a time of its
own, before any bytes. Below, "the size at 50 ms" means `receive_size` 50 ms after the order.

### Bugs
**3. Slow replies keep a fast connection in the lowest quality, if their headers come early.**
- Input: 60 segments over `Link { speed: 20_000_000, wait: 600ms }`, with the size at 50 ms, as from
  a server that sends its headers before it has the body. The app passes everything on as it comes,
  as README.md asks.
- Right answer: 3,000 kbit/s from the tenth segment on. It takes 0.9 s, or 45% of a segment, and
  rule 7 only leaves out replies whose size and last byte come together. With the size at 600 ms,
  and every byte as late as before, all but the first segment do play in it.
- What it did: the first 48 segments played in 250 kbit/s. At 5 Mbit/s it was 48 again. That's the
  very fault of the ticket in 16da467.
- NOTES.md ends a reply's wait when its size is given, and the program follows that. It's listed as
  a bug because rule 7 has to hold too, and README.md's limits don't name this case.

**4. An app that gives the size at once, and then the body in one piece, stays in the lowest quality
and can stall.**
- Input: 12 segments of 10 s over `Link { speed: 2_000_000, wait: 100ms, holds_replies: true }`,
  with the size at 100 ms. Many HTTP clients give the headers first and then the whole body.
- Right answer: 1,500 kbit/s, which takes 76% of a segment, by rule 7. The size and the last byte
  come seconds apart, so its exception doesn't apply. When the bytes are passed on as they come, all
  but the first segment play in that or better.
- What it did: it canceled 15 downloads, and played every segment in 250 kbit/s.
- Shorter segments do it too. These have the same wait:

  | Segments | Link | Bytes as they come | Body in one piece |
  |-|-|-|-|
  | 30 of 4 s | 1 Mbit/s | 28 in 700 kbit/s or better | 29 in 250 kbit/s, and 12 cancels |
  | 20 of 6 s | 1 Mbit/s | 19 in 700 kbit/s or better | All in 250 kbit/s, and 12 cancels |
  | 30 of 6 s | 5 Mbit/s | 29 in 3,000 kbit/s | None in that, 26 switches and 30 cancels |

- It breaks rule 8 as well. Bug 1's first input, with the size at 100 ms, has 11 stalls, for
  16.28 s, where the lowest quality alone has none.
- A comment in README.md's example says to pass on each part as it arrives, but the example's own
  calls are the ones above, and no limit warns of them.

### Known gaps, for the owner to decide
- **Replaying a video can lose the next one's opening for good.** Take the ticket's case 1, but let
  A end, at 60.85 s, and seek to 0, as a feed that loops does. `next_ready()` falls from 4 s to 0 by
  62 s. It's still 0 at 10 minutes, though nothing is ordered after 78.85 s. The rules allow it, as
  fetching ahead starts again only once.
- **So can 100 ms offline.** A has 5 segments, over 9 Mbit/s with a wait of 50 ms. From 3 s to
  3.1 s, each download fails within 10 ms. Nothing of B is ready for a swipe at 15 s.
- **Whole replies can keep the lowest quality with no wait at all.** README.md only says this of
  slow ones. Bug 4's input does it with no wait and the size given with the body, after 14 cancels.
- **One download may use up a full buffer.** A has 45 segments, on the ticket's connection, which
  falls to 150 kbit/s at 34.6 s. A download in 3,000 kbit/s is running, with 28 s buffered. It's
  never canceled, and 9 stalls follow, for 11.77 s. The lowest quality alone has none.
- **One wrong Content-Length stops all downloads until the buffer is empty.** At 600 kbit/s with a
  wait of 100 ms, segment 30's lowest quality is once said to be 20 MB, as when a server ignores a
  range. That's refused with `larger_than_memory`. Nothing is fetched for 30 s, and the viewer stalls
  for 0.94 s. After `report_failure` in its place, it's fetched again at once, with no stall.
- **A first segment from a cache can cause a stall.** It comes in 10 ms, and the rest at 300 kbit/s
  with a wait of 100 ms. That stalls for 0.87 s, and doesn't without the cache.

### Also tried, with nothing found
- About 17,700 random steady feeds in which A and B have different bitrates and segment lengths,
  with pauses, seeks, and lining up late or twice. Half drew the player's limit from 10 ms to a whole
  segment. All ended, and none stalled where the lowest quality alone didn't.
- Stalls with early headers. There were none in 3,620 feeds with segments of one length. Six of 7,280
  random ones stalled, for up to 0.8 s, but A's and B's lengths differed, so I don't count them.
- 123 replays in which every upgrade of the opening fails. None ended with less ready than before
  the ticket (5738162).
- 96 outages of 0.1 to 10 s, silent or with quick failures, and an app suspended for 10 minutes. All
  played to the end.
- A top quality that fails after 50 ms, 1 s or 4 s, in one segment or all, and a last segment of 100
  to 500 ms. None stalled.
- A two-hour video with a full level of 3 hours, which took under 9 s with orders every 10 ms.
