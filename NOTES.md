# Notes

## Rules that must always hold
1. From one seek to the next, I see every moment of the video once and in order.
2. A segment never changes quality while I'm watching it, and its bytes are those of one complete
   download.
3. What I could have watched stays playable until its replacement is complete.
4. No upgrade starts while the buffer is below its safety level, not even one of the next video.
5. What's behind me is given up before anything that's ahead of me.
6. The videos' bytes never take more memory than the buffer was given.
7. On a steady connection, slow replies don't keep me in a poor quality when a better one would
   arrive within its share of the time. That leaves out a wait that's hidden by a body in one piece:
   any after its size, or all of it if they come together.
8. On a steady connection that can play the lowest quality without a stall, with segments of one
   length and of the sizes that their bitrates give, I get no stall, even with a video lined up.
   That holds whether a body comes in parts or in one piece, so long as the app gives its size when
   the headers come, or with the whole body.
9. The next video never keeps me from the one I'm on. While I'm waiting for a segment, no download
   for the next video outlasts the next order, and its segments never deny mine memory.
10. I only ever get the bytes of the video that I'm on. After moving on, what was ready plays
    without being downloaded again.
11. Improving the opening never makes less of it ready, whether the download completes, fails or is
    canceled. Nor does it later cost me the one that was ready, so long as I play on and sizes are
    as their bitrates give.
12. One broken copy doesn't keep me from a segment whose next quality works and fits. It fits if the
    memory could hold the safety level and two segments of it, as for any quality above the lowest.

## Other rules
These are the rules that neither SPEC.md nor README.md gives. README.md explains their terms.

### Measuring the connection
- A reply's wait runs from its order until its bytes begin to flow, however early its size is given.
  The usual wait is the median of the last 5, or of all if there are fewer. Of two in the middle
  it's the shorter, and with none it's 0. A rest or a `load` doesn't clear them.
- The speed is the lower of the averages of the last 3 and the last 8 samples. A sample ends after
  500 ms, or when its download completes or fails. After 4 s with no download, the next sample
  replaces them all.
- The samples leave out a reply's wait, unless the download fails during it or the reply becomes
  overdue, at twice the usual wait plus 500 ms. Then all of the wait counts as silence. A buffer's
  first reply has no usual wait to go by, so if it's overdue, that and any earlier silence are
  forgotten once its bytes flow.
- A body's first bytes are all that come at the earliest time that any do. They flowed at the pace
  of the rest of their sample, which lasts at least 250 ms after them unless the download ends.
  - If the rest took at most 20 ms, or 250 ms where the first came with the size, they flowed for no
    longer than the rest took.
  - They flowed from no earlier than the size, or the order if they came with the size. With no
    others in their sample, they flowed from just then. A buffer's first reply waits twice that long
    for others.
  - If some of their flow had been counted as silence, their sample replaces all the others.
- A body is *held* if it's in one piece, or if its first bytes flowed for 250 ms or more. It's also
  held if it ends within its first sample, and its first bytes were most of it but not all, and came
  over 20 ms after its size. In that case all the time since its size counts as their flow, and the
  next sample replaces all the others. After a held body, the next is expected to be held too:
  - Its *longest flow* is that of the held body's first bytes, scaled up if it's larger, but never
    down.
  - It's taken to be flowing at the speed from the end of the usual wait, or from its size if that's
    sooner. So it can be late before it's overdue, as when it's very large.
  - It has twice its longest flow more before it's overdue, and then the speed is 0 at once.
- If a body's first bytes flowed for over 20 ms, each later piece may take twice that. Until then
  its bytes are taken to be flowing, and a sample only ends when some come.
- A download is expected to take the usual wait once, plus its bytes at the speed. A running one has
  what's left of the usual wait since its order, and none once some of its bytes have come.

### Choosing a download for the current video
- A quality above the lowest is *ruled out* for a segment if the memory couldn't hold the safety
  level and two segments of it. That goes by its bitrate, and leaves out the unused end of a
  segment's last chunk. It's also ruled out once it has failed five times there, until that video is
  loaded or lined up anew. A reply that's refused counts as a failure.
- A download's share is 50% with an empty buffer, 80% at the safety level and 100% at the full
  level. A step up, or an upgrade, never has more than 80%. A quality is judged by its bitrate here.
- A new segment has to be expected before the buffer runs out, or within 500 ms if it's empty. After
  a held body, it also has to be in time at its longest flow, with the held body's taken as 20 ms
  longer. Otherwise, or if no speed is known, it's fetched in the lowest quality. A choice only
  looks at its own segment.
- When memory is short, a safe buffer waits for room, and a low one takes a quality that fits. That
  goes for a fallback too, and one that's skipped isn't due again for five more failures.
- Upgrades come before new segments, from the nearest. One takes the best quality that's expected in
  half the time until its segment plays. It waits until that has room, and would leave the buffer
  safe unless the rest of the video is stored. Rule 4 holds near a video's end too, so by default a
  video shorter than 8 s is never upgraded.
- A probe is due when the rest of the video is stored, there has been no download for 4 s, and
  something has played since the last one began.

### Abandoning a download
- A new segment's download is abandoned if it will be late, and the quality that would be fetched
  instead is expected sooner, after a wait of its own. With a speed of 0, that's the one with fewer
  bytes to go.
- An upgrade is abandoned when its segment begins. After its first 500 ms, it's also abandoned when
  it will be late, or when the buffer is below the safety level with segments still missing.
- A seek cancels a download of the current video that's no longer of use there.

### Making room
- "Watched" means behind the viewer, whether it was seen or skipped. Those segments are given up
  from the earliest. Then go those beyond a gap, from the furthest, seen or not.
- The current video's choices count the next video's memory as room.

### The record
- A stall, or the wait for a first picture, lasts until the viewer's segment is complete or they go
  elsewhere. A pause only counts while that segment is missing. An earlier time can't shorten it.
- The wait after a start, a seek, a load or moving on isn't a stall, and a new quality there isn't a
  switch.
- When the ring of events is full, the oldest is lost and counted. Totals run on across videos.

### Fetching ahead
- A download ahead takes the best quality that's within an 80% share and isn't ruled out, or else
  the lowest. It counts toward the speed and the usual wait. An upgrade is for the earliest segment
  that's stored in a poorer quality than that. There are no probes for the next video.
- A download ahead starts when it has its turn, the time and the memory. Until then it holds nothing
  up, and doesn't settle for a poorer quality or a later segment.
  - Its turn: a missing segment comes before all of the current video's downloads. An upgrade comes
    last, when the current video has nothing to order, even if that's for want of room.
  - The time: there's always time once the rest of the current video is stored. Before then, it and
    the current video's next missing segment, in the lowest quality, must both be expected before
    the buffer falls to the safety level, or to 500 ms if that's more. Each has a wait of its own.
    After a held body, they must also end before the buffer runs out at their longest flows.
  - The memory: it needs room beside all that's ready of both videos. For an upgrade, the upgraded
    opening must also fit beside the most that the current video could need, playing on. That's its
    largest run of segments to come, and one more copy of the largest so far. A run ends with a
    segment that's ordered just below the full level, and any that are stored after it. Each counts
    in whole chunks, in the largest quality that the memory doesn't rule out.
- Fetching ahead stops, and its upgrades with it, when one of its downloads fails or is refused with
  an error, or one of its segments is given up for room. A cancel doesn't stop it. It starts again
  only once for that video, as soon as the rest of the current one is stored, which may be at once.
- After moving on, a download that carries on is judged as any other new segment or upgrade, with
  its age counted from its order. Its request still says that it was for the next video.
