# Notes

## Open questions
- When does "memory rule out" the next quality up, after the lowest keeps failing? It's read as the
  limit on any better quality: the memory has to hold the safety level and two segments of it. So
  with less, a broken lowest copy blocks the video, even where one segment of the next would fit.
- Is rule 8 only for apps that give a reply's size when its headers come, or with the whole body?
  It's read so. One that keeps the size back until a large first part can still stall, when a little
  more follows at once. Those are the very calls of a slow reply on a fast connection, which rule 7
  covers.

## Rules that must always hold
1. From one seek to the next, I see every moment of the video once and in order.
2. A segment never changes quality while I'm watching it, and its bytes are those of one complete
   download.
3. What I could have watched stays playable until its replacement is complete.
4. No upgrade starts while the buffer is below its safety level, not even one of the next video.
5. What's behind me is given up before anything that's ahead of me.
6. The videos' bytes never take more memory than the buffer was given.
7. On a steady connection, slow replies don't keep me in a poor quality when a better one would
   arrive within its share of the time. That leaves out a wait that's hidden by a body in one piece:
   any after its size, or all of it if they come together.
8. On a steady connection that can play the lowest quality without a stall, with segments of one
   length and of the sizes that their bitrates give, I get no stall, even with a video lined up.
   That holds whether a body comes in parts or in one piece.
9. The next video never keeps me from the one I'm on. While I'm waiting for a segment, no download
   for the next video outlasts the next order, and its segments never deny mine memory.
10. I only ever get the bytes of the video that I'm on. After moving on, what was ready plays
    without being downloaded again.
11. With no video lined up, the rules for the next video change no answer.
12. Improving the opening never makes less of it ready, whether the download completes, fails or is
    canceled. Nor does it later cost me the one that was ready, so long as I play on and sizes are
    as their bitrates give.
13. One broken copy doesn't keep me from a segment whose next quality works and fits.

## Other rules
- Playback starts, and resumes, as soon as the viewer's segment is complete.
- A download is expected to take the usual wait once, plus its bytes at the speed. A running one has
  what's left of the usual wait since its order, and none once some of its bytes have come.
- A reply's wait runs from its order until its bytes begin to flow, however early its size is given.
  The usual wait is the median of the last 5, or of all if there are fewer. Of two in the middle
  it's the shorter, and with none it's 0. A rest or a `load` doesn't clear them.
- A reply is overdue once it has waited twice the usual wait plus 500 ms, unless it's expected to be
  held (see below).
- The speed is the lower of the averages of the last 3 and the last 8 samples. A sample ends after
  500 ms, or when its download completes or fails. After 4 s with no download, the next sample
  replaces them all.
- The samples leave out a reply's wait, unless it becomes overdue or the download fails during it.
  Then all of it counts as time in which nothing flowed. A buffer's first reply has no usual wait to
  go by, so if it's overdue, that and any earlier silence are forgotten once its bytes flow.
- A body's first bytes are all that come at the earliest time that any do. They flowed at the pace
  of the rest of their sample, which lasts at least 250 ms after them unless the download ends. If
  the rest took at most 20 ms, or 250 ms where they came with the size, that's for no longer than
  the rest took.
- They flowed from no earlier than the size, or the order if they came with the size. With no others
  in their sample, as when a body comes in one piece, they flowed from just then. A buffer's first
  reply waits twice that long for others. If some of their flow had been counted as silence, their
  sample replaces all the others.
- A body is held if it's in one piece, or its first bytes flowed for 250 ms or more. The next is
  then expected to be held too. It's taken to be flowing at the speed from the end of the usual
  wait, or from its size if that's sooner. So it can be late before it's overdue, as when it's very
  large.
- Its first piece is overdue after twice the usual wait, twice the last first piece's flow and
  500 ms. That flow is scaled up if this body is larger, but never down. Once it's overdue, the
  speed is 0.
- If a body's first bytes flowed for over 20 ms, each later piece may take twice that. Until then
  its bytes are taken to be flowing, and a sample only ends when some come.
- A body may end within its first sample, with more than half of it in its first bytes. If those
  came over 20 ms after its size, it counts as held for all the time since then, and the next sample
  replaces all the others.
- Going by its bitrate, a download may be expected to take 50% of its segment's duration with an
  empty buffer, 80% at the safety level and 100% at the full level. A step up, or an upgrade, never
  takes more than 80%.
- A new segment has to be expected before the buffer runs out, or within 500 ms if it's empty.
  Otherwise, or if no speed is known, it's fetched in the lowest quality. A choice only looks at its
  own segment, and may use all the time that's buffered. After a held body, it also has to be in
  time with that body's flow and 20 ms more, scaled up if it's larger.
- A quality above the lowest isn't used if the memory couldn't hold the safety level and two
  segments of it. That goes by its bitrate, and leaves out the unused end of a segment's last chunk.
- A quality above the lowest that has failed five times for a segment isn't asked for again there,
  until that video is loaded or lined up anew. A reply that's refused counts as a failure.
- After every fifth failure of a missing segment's lowest quality, the current video's next order
  for that segment is a fallback: it's in the next quality up, whatever the speed, and is never
  abandoned for lateness. That's skipped if there's no such quality, or the two limits above rule it
  out. If it only has no room yet, a safe buffer waits, and a low one skips it. The lowest quality
  is never given up on.
- When memory is short, a safe buffer waits for room, and a low one takes a quality that fits.
- A new segment's download is abandoned if it will be late, and the quality that would be fetched
  instead is expected sooner, after a wait of its own. With a speed of 0, that's the one with fewer
  bytes to go. The lowest quality is never abandoned for lateness.
- No download is called late until it has run for a quarter of the time that's left before its
  segment plays. That wait is at least 500 ms, and at most 3 s.
- Upgrades come before new segments, from the nearest. One takes the best quality that's expected in
  half the time until its segment plays. It waits until that has room, and would leave the buffer
  safe unless the rest of the video is stored.
- The safety level holds back upgrades near a video's end too, when all that's left is buffered. By
  default, then, a video shorter than 8 s is never upgraded.
- An upgrade is abandoned when it will be late, when its segment begins, or when the buffer is below
  the safety level with segments still missing. In its first 500 ms, only the second counts, so it
  keeps that time when the buffer falls below the safety level.
- With the rest of the video stored, no download for 4 s and something played since the last one
  began, the poorest segment that's at least 4 s ahead is upgraded one step, to find out the speed.
- "Watched" means behind the viewer, whether it was seen or skipped. Those segments are given up
  from the earliest. Then go those beyond a gap, from the furthest, seen or not.
- The viewer may go back as well as forward. A seek goes to the start of its segment, and cancels a
  download that's no longer of use there.
- A stall, or the wait for a first picture, lasts until the viewer's segment is complete or they go
  elsewhere. A pause only counts while that segment is missing. An earlier time can't shorten it.
- The wait after a start, a seek or a load isn't a stall, and a new quality there isn't a switch.
- When the ring of events is full, the oldest is lost and counted. Totals run on across videos.
- A reply's size has to come before its bytes. One with no Content-Length isn't supported.
- A request or a slice goes back only to the buffer that it came from.

## The next video
- One video can be lined up. Withdrawing it, lining up another or a `load` gives up its segments,
  and cancels its download.
- Its opening is the segments that start within its first `Settings.opening`, which is 4 s by
  default. They're fetched in order.
- A download ahead takes the best quality within an 80% share, or else the lowest. The limits on a
  quality for memory and failures apply. It counts toward the speed and the usual wait.
- It may start when the rest of the current video is stored. Before then, it and the current video's
  next missing segment, in the lowest quality, must both be expected before the buffer falls to the
  safety level. Each has a wait of its own. For rule 8, a level under 500 ms counts as 500 ms here.
- If the last body was held, the two must also end before the buffer runs out, even if its
  flow was really a wait. So each is given the usual wait and that flow, scaled up if it's larger.
- When one for a missing segment may start and has room, it comes before upgrades, probes and new
  segments. Otherwise it holds none of them up, and doesn't settle for a poorer quality.
- Once the whole opening is stored, a download ahead may be an upgrade. It's for the earliest
  segment that's stored in a poorer quality than a download ahead would take now, and takes that
  quality. Its order says both that it's for the next video and that it's an upgrade, and when it
  completes, it counts among the upgrades. There are no probes for the next video.
- Such an upgrade comes last, when the current video has no new segment, upgrade or probe to order,
  even if that's for want of room. It needs the safety level buffered, the time that any download
  ahead needs, and room beside the old copy. Without them it waits, and doesn't settle for a poorer
  quality or a later segment. So by default, none starts in the current video's last 8 s.
- It also waits until the upgraded opening would fit beside the most that the current video could
  need, playing on. That's its largest run of segments to come, and one more copy of the largest so
  far, for an upgrade. A run ends with a segment that's ordered just below the full level, and any
  that are stored after it. Each counts in whole chunks, in the largest quality that the memory
  doesn't rule out.
- While segments are missing ahead of the viewer, and the buffer is empty or below the safety level,
  the next order cancels a download ahead, however young it is. It's never late, and a seek alone
  doesn't cancel it.
- The current video's choices count the next video's memory as room. Its segments are given up after
  what's behind the viewer and what's beyond a gap, from the last. A download ahead takes only those
  two, and is canceled if its real size doesn't fit.
- Fetching ahead stops when one of its downloads fails or is refused with an error, or one of its
  segments is given up for room. A cancel doesn't stop it. It starts again only once for that video,
  as soon as the rest of the current one is stored, which may be at once. While it's stopped, the
  opening isn't upgraded.
- Moving on makes the next video current, at its start, with its stored segments, known sizes and
  failures. None is then lined up. With none lined up, it's refused and changes nothing.
- The old video's segments are then given up, its slices expire and its download is canceled. The
  record treats it as a load.
- A download ahead carries on under the same request, which still says that it was for the next
  video. From then it's judged as any other new segment or upgrade, with its age counted from its
  order.
- Position, seconds buffered and stored qualities are always the current video's.
