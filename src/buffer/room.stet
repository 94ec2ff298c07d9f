// Finds the memory for a download.

part of playbuffer

// The bytes that a download for a video could have, once everything outside the current one's run
// has been given up. Only the current video may take the next one's segments too.
fn Buffer.room(self, role: Role) -> Int {
  outside_run = @pool.capacity() - @current.timeline.chunks_in_run() * @settings.chunk_size
  if role is :current { outside_run } else { outside_run - @next_memory() }
}

fn Buffer.next_memory(self) -> Size {
  (@next?.timeline.chunks_in_run() else 0) * @settings.chunk_size
}

// Frees chunks for the running download. The next video's go last, and never to a download ahead.
fn Buffer.make_room(edit self, chunks: Size) {
  spec kept = (old self).chunks_kept()

  proved require @download?.chain is none
  claim if chunks <= @pool.chunk_count() - kept { chunks <= @pool.free_chunks }
  claim @current.timeline.keeps_run(old @current.timeline) and @buffered() == (old self).buffered()
  claim @current.timeline.gave_up_watched_first(old @current.timeline)
  claim @gave_up_next_last(old self)

  @current.make_room(edit @pool, chunks)
  if not @is_fetching_ahead() and edit @next is some(next) {
    // The two videos share no chunk, so freeing the next one's can't harm the current one's.
    prove next.timeline.shares_nothing_with(@current.timeline)
    if next.shorten_run(edit @pool, chunks) { @tries_ahead.stop() }
    prove @current.timeline.is_held_by(@pool)
  }
}

// The chunks that the running download can't have. The next video's never deny the current one.
spec fn Buffer.chunks_kept(self) -> Int {
  @current.timeline.chunks_needed() + if @is_fetching_ahead() { @next_chunks() } else { 0 }
}

// Whether the next video has lost nothing since `before`, unless it was to the current video, after
// all that's behind the viewer or beyond a gap.
spec fn Buffer.gave_up_next_last(self, before: Buffer) -> Bool {
  every segment: Int {
    @next_source(segment) == before.next_source(segment)
      or (@next_source(segment) is none
        and @current.timeline.has_only_run()
        and not before.is_fetching_ahead())
  }
}
