# Notes

## Open questions
- **Does the safety level still hold back upgrades near the end of a video,** when everything that's
  left is already buffered? SPEC.md makes no exception, so it does.
- **May the viewer go back?** SPEC.md doesn't say, but watched material is only worth keeping if
  they may. So the player can seek, and "each moment once" holds from one seek to the next.

## Rules that must always hold
1. I see every moment of the video once and in order, unless I seek.
2. A segment never changes quality while I'm watching it, and its bytes are those of one complete
   download.
3. What I could have watched stays playable until its replacement is complete.
4. No upgrade starts while the buffer is below its safety level.
5. What I've watched is given up before anything that I'm still to watch.
6. The buffer never uses more memory than it was given.
