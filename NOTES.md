# Notes

## Open questions
- **Should a very fast reply be told from one that was held back?** If a size and its last byte come
  at the same time, all of the reply's time is flow. That can also happen when a whole segment falls
  between two of the app's reads: from 50 Mbit/s, for 62,500 bytes and reads every 10 ms. Slow
  replies then keep the viewer in the lowest quality, against rule 7. The two look the same, so rule
  8 wins. The alternative is for the app to say when it has held a reply back.
- **Does rule 8 have to hold when segments differ widely in length?** A choice only looks at its own
  segment, and may use all the time that's buffered. So three segments of 1 s and then one of 12 s
  stall at 1.4 Mbit/s, where the lowest quality alone wouldn't. A download that's expected just in
  time can also miss by one read. Keeping time in hand would change the choices where replies begin
  at once, which have to stay as they are.

## Rules that must always hold
1. From one seek to the next, I see every moment of the video once and in order.
2. A segment never changes quality while I'm watching it, and its bytes are those of one complete
   download.
3. What I could have watched stays playable until its replacement is complete.
4. No upgrade starts while the buffer is below its safety level.
5. What's behind me is given up before anything that's ahead of me.
6. The video's bytes never take more memory than the buffer was given.
7. On a steady connection, slow replies don't keep me in a poor quality when a better one would
   arrive within its share of the time.
8. On a steady connection that can play the lowest quality without a stall, with segments of the
   sizes that their bitrates give, I get no stall.

## Other rules
- Playback starts, and resumes, as soon as the viewer's segment is complete.
- A download is expected to take the usual wait once, plus its bytes at the speed. A running one has
  what's left of the usual wait since its order, and none once its reply has begun.
- A reply's wait runs from its order until its size is given and accepted. The usual wait is the
  median of the last 5, or of all if there are fewer. Of two in the middle it's the shorter, and
  with none it's 0. A rest or a `load` doesn't clear them.
- A reply is overdue once it has waited twice the usual wait plus 500 ms.
- The speed is the lower of the averages of the last 3 and the last 8 samples. A sample ends after
  500 ms, or when its download completes or fails. After 4 s with no download, the next sample
  replaces them all.
- The samples leave out a reply's wait, unless it becomes overdue or the download fails during it.
  Then all of it counts as time in which nothing flowed. A buffer's first reply has no usual wait to
  go by, so if it's overdue, that and any earlier silence are forgotten when it begins.
- If a reply's size and its last byte come at the same time, all of its time is flow, and its wait
  is 0. If only some bytes come with the size, the end of the wait is taken as their flow: as long
  as they'd take at the pace of the next bytes to come, but no longer than those took.
- Going by its bitrate, a download may be expected to take 50% of its segment's duration with an
  empty buffer, 80% at the safety level and 100% at the full level. A step up, or an upgrade, never
  takes more than 80%.
- A new segment has to be expected before the buffer runs out, or within 500 ms if it's empty.
  Otherwise, or if no speed is known, it's fetched in the lowest quality.
- A quality above the lowest isn't used if the memory couldn't hold the safety level and two
  segments of it. That goes by its bitrate, and leaves out the unused end of a segment's last chunk.
- A quality above the lowest that has failed five times for a segment isn't asked for again there,
  until the next `load`. A reply that's refused counts as a failure.
- When memory is short, a safe buffer waits for room, and a low one takes a quality that fits.
- A new segment's download is abandoned if it will be late, and the quality that would be fetched
  instead is expected sooner, after a wait of its own. With a speed of 0, that's the one with fewer
  bytes to go. The lowest quality is never abandoned for lateness.
- No download is called late until it has run for a quarter of the time that's left before its
  segment plays. That wait is at least 500 ms, and at most 3 s.
- Upgrades come before new segments, from the nearest. One takes the best quality that's expected in
  half the time until its segment plays. It waits until that has room, and would leave the buffer
  safe unless the rest of the video is stored.
- The safety level holds back upgrades near a video's end too, when all that's left is buffered. By
  default, then, a video shorter than 8 s is never upgraded.
- An upgrade is abandoned when it will be late, when its segment begins, or when the buffer is below
  the safety level with segments still missing. In its first 500 ms, only the second counts, so it
  keeps that time when the buffer falls below the safety level.
- With the rest of the video stored, no download for 4 s and something played since the last one
  began, the poorest segment that's at least 4 s ahead is upgraded one step, to find out the speed.
- "Watched" means behind the viewer, whether it was seen or skipped. Those segments are given up
  from the earliest. Then go those beyond a gap, from the furthest, seen or not.
- The viewer may go back as well as forward. A seek goes to the start of its segment, and cancels a
  download that's no longer of use there.
- A stall, or the wait for a first picture, lasts until the viewer's segment is complete or they go
  elsewhere. A pause only counts while that segment is missing. An earlier time can't shorten it.
- The wait after a start, a seek or a load isn't a stall, and a new quality there isn't a switch.
- When the ring of events is full, the oldest is lost and counted. Totals run on across videos.
- A reply's size has to come before its bytes. One with no Content-Length isn't supported.
- A request or a slice goes back only to the buffer that it came from.
