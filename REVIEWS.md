# Reviews

## 2027-01-08, at 89a2264
Two bugs were found. Both can be seen with `App` in tests/ride.tests. Unless a case says otherwise,
the settings are the defaults, the bitrates are 250, 700, 1,500 and 3,000 kbit/s, and segments last
2 s and have the sizes that their bitrates give.

### Bugs
**1. An app that gets replies whole stalls at nearly every segment, on a steady connection.**
- Input: 12 segments of 10 s at 300 and 600 kbit/s, with nothing lined up, over
  `Link { speed: 320_000, wait: 100ms, holds_replies: true }`.
- Right answer: no stall, by rule 8 in NOTES.md. The lowest quality alone has none on this link, and
  nor do both qualities when the bytes are passed on as they come. It's neither of the rule's two
  exceptions, nor the third case in the open questions.
- What it did: 10 stalls, for 14.39 s in all. It canceled 10 downloads, and played every segment in
  the lowest quality.
- Closer bitrates do it with shorter segments. Each of these has 12 segments:

  | Segments | Bitrates, kbit/s | Link, kbit/s | Wait | Stalls |
  |-|-|-|-|-|
  | 8 s | 300, 450 | 320 | 100 ms | 10, for 11.68 s |
  | 6 s | 300, 375 | 340 | 300 ms | 3, for 0.9 s |
  | 3 s | 300, 330 | 350 | 100 ms | 5, for 1.48 s |

  The ticket says that such apps stay as they are, but it leaves only two cases out of the rule.

**2. Upgrading the opening can lose all of it, with the default settings.**
- Input: the top bitrate is 4,000 kbit/s. A has 60 segments, and B, of 10, is lined up from the
  start. The connection is 600 kbit/s until 20 s, and then 9 Mbit/s. Replies begin at once.
- Right answer: 4 s of B stay ready from 9.24 s on, as they did before the ticket (5738162). The
  ticket says "Improving the opening never makes less of it ready", which is rule 12.
- What it did: it ordered an upgrade of B's segment 0 at 42.84 s. At 43.73 s, as that completed,
  `next_ready()` fell from 4 s to 0, and it stayed 0 until 91.73 s. So for 48 s a swipe would find
  nothing to play. The upgrade was never shown, and both segments were downloaded again.
- The ticket's own bitrates do it with 12 MiB of memory, from 35.51 s to 91.51 s. With the default
  memory, 57 of 372 such rides lost some of an opening that the old code kept. Those had segments of
  2 to 6 s and a top bitrate of 3.2 to 4.1 Mbit/s.
- An open question in NOTES.md reads rule 12 as leaving this out "when memory is short". It's listed
  as a bug because the ticket makes no exception, and the default memory is enough to show it.

### Known gaps, for the owner to decide
- **One broken copy in the lowest quality blocks the video.** If segment 0's always fails after
  50 ms, it's asked for 1,200 times in a minute, and nothing plays, though its other qualities work.
  README.md leaves giving up to the app, but the app can't ask for another quality.
- **A very fast link with slow replies plays the lowest quality.** At 100 Mbit/s with a wait of
  805 ms, the first 18 of 30 segments did. At 20 Mbit/s and 800 ms, only the first did.
- **Whole replies stall in the cases that README.md names.** Eight segments of 15 s at 270 kbit/s,
  with a wait of 100 ms, had 6 stalls, for 10.93 s. NOTES.md's third case had one of 0.41 s. I
  couldn't get one from a safety level of 0 with a video lined up, in 282 rides.
- **Segments of different lengths can stall.** README.md's example does, for 0.15 s.
- **The opening isn't upgraded in the current video's last 8 s, or after it ends.** A lasts 20 s,
  and the connection goes from 600 kbit/s to 9 Mbit/s at 12 s. A swipe at 40 s still starts B in
  250 kbit/s.
- **A buffer accepts another buffer's request.** Given the other's first request and bytes, it
  played those bytes as its own segment 0, with no error.
- **A reply with no Content-Length is refused,** with `no_size`. The app's only way round that is to
  pass it on whole, which leads to bug 1.

### Also tried, with nothing found
- About 200,000 random steady rides with bytes passed on as they come, and three sets of bitrates.
  They varied segments from 0.5 to 10 s, waits, swipes, seeks, memory, the levels and the opening.
  Some read in blocks of 16 or 64 KiB, read every 100 ms, or asked for orders every 250 ms. One
  stalled where the lowest quality alone didn't, for 0.15 s. It had orders every 250 ms, a full
  level of one segment, and downloads that took 98% of a segment's time, so I don't count it.
- Thousands of rides for the quality that a steady connection settles on, and thousands with a
  change of speed and sizes up to 60% off their estimates. All reached the end. One settled a step
  low, where the better quality was within 1% of its share.
- A top quality that always fails, a memory of 1 byte, segments of 1 µs, the largest durations, a
  clock that goes back, a repeated last byte and moving on twice.
- A video of 24 hours, which took 2.4 s, the demo, and README.md's example in a new project.
