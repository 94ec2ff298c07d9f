// Which segments are stored, and where the viewer is among them.
//
// The "run" is the unbroken stretch of stored segments that starts at the viewer's. It's what can
// be played without another download, and it's never given up.

import ./chunks { Chain, Pieces, Pool }
import ./video { Quality, Span, Video, are_consecutive }

// Says which download a stored segment came from.
pub data Source { request_id: Int, quality: Quality }

// A complete download. A slot has at most one, which is why a segment can't mix qualities.
type Stored { source: Source, chain: Chain }
  claim @chain.written == @chain.size

type Slot { span: Span, stored: Stored? = none }

// `current` is the segment that contains `position`, or the number of segments at the video's end.
pub type Timeline { slots: List<Slot>, pub readonly current: Size, pub readonly position: Duration }
  claim @current <= @slots.size and @slots.size > 0
  claim every slot in @slots { 0s <= slot.span.start < slot.span.end }
  claim every at in 1..@slots.size { @slots[at].span.start == @slots[at - 1].span.end }
  claim if @current < @slots.size {
    @slots[@current].span.start <= @position < @slots[@current].span.end
      and (@position == @slots[@current].span.start or @slots[@current].stored is not none)
  } else {
    @position == @slots[@slots.size - 1].span.end
  }

  // No chunk is in two segments.
  claim are_apart(@slots)

// The part of the video from `start` up to `end`, all within one segment.
pub data Slice {
  segment: Size,
  quality: Quality,
  start: Duration,
  end: Duration,
  opens_segment: Bool,  // This is the segment's first slice, so the decoder needs its bytes now.
  request_id: Int,      // The download that the segment came from.
}

pub fn Timeline.new(spans: [Span]) -> Timeline {
  proved require spans.size > 0 and are_consecutive(spans)

  Timeline { slots: spans.map(span => Slot { span }), current: 0, position: 0s }
}

pub fn Timeline.segment_count(self) -> Size { @slots.size }

pub fn Timeline.source(self, segment: Int) -> Source? { @slots.get(segment)?.stored?.source }

// The bytes that a segment was stored with, which is none of them if it isn't stored.
pub spec fn Timeline.contents(self, segment: Int) -> [u8] {
  if @slots.get(segment)?.stored is some(stored) { stored.chain.contents } else { [] }
}

// The quality that a segment is stored in, or none if it isn't stored.
pub fn Timeline.quality(self, segment: Int) -> Quality? { @source(segment)?.quality }

pub fn Timeline.is_at_end(self) -> Bool { @current == @slots.size }

// Whether the viewer is partway through the current segment.
pub fn Timeline.is_mid_segment(self) -> Bool {
  claim result == (@current < @slots.size and @position != @span(@current).start)

  not @is_at_end() and @position > @slots[@current].span.start
}

pub spec fn Timeline.is_showing(self, segment: Int) -> Bool {
  segment == @current and @is_mid_segment()
}

// Whether only what's stored differs from `before`.
pub spec fn Timeline.has_same_place(self, before: Timeline) -> Bool {
  @position == before.position
    and @current == before.current
    and @slots.size == before.slots.size
    and every segment in 0..@slots.size { @span(segment) == before.span(segment) }
}

pub spec fn Timeline.has_same_copy(self, before: Timeline, segment: Int) -> Bool {
  @source(segment) == before.source(segment) and @contents(segment) == before.contents(segment)
}

// Whether everything in the run of `before` is still stored, as the same copy.
pub spec fn Timeline.keeps_run(self, before: Timeline) -> Bool {
  every segment in before.current..before.run_end() { @source(segment) == before.source(segment) }
}

// Whether nothing ahead of the viewer has been lost since `before`, unless all that's behind has.
pub spec fn Timeline.gave_up_watched_first(self, before: Timeline) -> Bool {
  (every segment in @current..@slots.size { @source(segment) == before.source(segment) })
    or every segment in 0..@current { @source(segment) is none }
}

// Whether nothing is stored behind the viewer or beyond a gap.
pub spec fn Timeline.has_only_run(self) -> Bool {
  every last: Int {
    if @source(last) is not none {
      last >= @current and every segment in @current..last { @source(segment) is not none }
    }
  }
}

// Whether these are a video's segments, and each is stored only in a quality that the video has.
pub spec fn Timeline.is_of(self, video: Video) -> Bool {
  @slots.size == video.spans.size
    and (every segment in 0..@slots.size { @span(segment) == video.spans[segment] })
    and every segment: Int {
      if @quality(segment) is some(quality) { video.has(segment, quality) }
    }
}

// Whether the pool has every stored segment's chunks and bytes.
pub spec fn Timeline.is_held_by(self, pool: Pool) -> Bool {
  every slot in @slots { slot.is_held_by(pool) }
}

// Whether no stored segment has any of a chain's chunks.
pub spec fn Timeline.is_apart_from(self, chain: Chain) -> Bool {
  every slot in @slots { slot.is_apart_from(chain) }
}

// Whether no chunk is in a segment of both.
pub spec fn Timeline.shares_nothing_with(self, other: Timeline) -> Bool {
  every slot in other.slots {
    if slot.stored is some(stored) { @is_apart_from(stored.chain) }
  }
}

pub spec fn Timeline.chunks_stored(self) -> Int { chunks_in(@slots) }

// The chunks of the run, which can't be given up.
pub spec fn Timeline.chunks_needed(self) -> Int { chunks_in(@slots[@current..@run_end()]) }

spec fn are_apart(slots: [Slot]) -> Bool {
  every i in 0..slots.size {
    every j in 0..slots.size {
      if i != j and slots[j].stored is some(stored) { slots[i].is_apart_from(stored.chain) }
    }
  }
}

spec fn chunks_in(slots: [Slot]) -> Int { slots.sum(slot => slot.chunks()) }

// The pool's chunks that are neither free nor in one of these segments.
pub spec fn Timeline.chunks_elsewhere(self, pool: Pool) -> Int {
  pool.chunk_count() - pool.free_chunks - @chunks_stored()
}

// Whether each of the pool's chunks is either free or in a stored segment, but for `others`.
pub spec fn Timeline.accounts_for(self, pool: Pool, others: Int) -> Bool {
  @is_held_by(pool) and @chunks_elsewhere(pool) == others and others >= 0
}

// Whether the pool still holds each chain that it held `before`, other than these segments.
pub spec fn Timeline.spared_others(self, before: Pool, pool: Pool) -> Bool {
  pool.has_same_shape(before) and every other: Chain {
    if before.holds(other) and @is_apart_from(other) { pool.holds(other) }
  }
}

// Whether these segments have no chunk that they didn't have `before`.
pub spec fn Timeline.is_within(self, before: Timeline) -> Bool {
  every other: Chain {
    if before.is_apart_from(other) { @is_apart_from(other) }
  }
}

// The first segment that the viewer has seen nothing of, so the first that may change.
pub fn Timeline.first_unopened(self) -> Size {
  if @is_mid_segment() { @current + 1 } else { @current }
}

// The first segment after the run. If the run reaches the video's end, it's the number of segments.
pub fn Timeline.run_end(self) -> Size {
  claim @current <= result <= @segment_count() and @source(result) is none
  claim every segment in @current..result { @source(segment) is not none }

  var segment = @current
  while segment < @slots.size and @slots[segment].stored is not none { segment += 1 }
  segment
}

// Whether the run reaches the video's end.
pub fn Timeline.has_whole_rest(self) -> Bool { @run_end() == @segment_count() }

pub spec fn Timeline.span(self, segment: Int) -> Span { @slots[segment].span }

// How long the run takes to play.
pub fn Timeline.buffered(self) -> Duration {
  claim result == if @source(@current) is none { 0s } else { @span(@run_end() - 1).end - @position }
  claim (result > 0s) == (@source(@current) is not none)

  end = @run_end()
  if end == @current { 0s } else { @slots[end - 1].span.end - @position }
}

// Moves the viewer on by at most `limit`, and never past the end of a segment. Returns none, and
// stays put, if the viewer's segment isn't stored.
pub fn Timeline.advance(edit self, limit: Duration) -> Slice? {
  require limit > 0s

  segment = @current
  Source { request_id, quality } = try @source(segment)
  span = @slots[segment].span
  start = @position
  @position = min(start + limit, span.end)
  if @position == span.end { @current += 1 }
  Slice { segment, quality, start, end: @position, opens_segment: start == span.start, request_id }
}

// Moves the viewer to the start of the segment that contains `target`, or to the video's end.
pub fn Timeline.seek(edit self, target: Duration) {
  segment = @slots.partition_point(slot => slot.span.end <= target)
  @position = if segment < @slots.size {
    @slots[segment].span.start
  } else {
    @slots[segment - 1].span.end
  }

  @current = segment
}

// Reads the copy of its segment that a slice was cut from, if that's still stored.
pub fn Timeline.pieces(self, pool: Pool, slice: Slice) -> Pieces? {
  from pool
  proved require @is_held_by(pool)
  claim (result is not none) == (@source(slice.segment)?.request_id == slice.request_id)
  claim if result is some(pieces) { pieces.unread == @contents(slice.segment) }

  slot = try @slots.get(slice.segment)
  stored = try slot.stored
  if stored.source.request_id == slice.request_id { pool.pieces(stored.chain) } else { none }
}

// Stores a complete download. Any older copy of the segment is released in the same step.
pub fn Timeline.store(
  edit self,
  edit pool: Pool,
  segment: Size,
  source: Source,
  take chain: Chain,
) {
  require chain.missing() == 0
  proved require segment < @segment_count() and not @is_showing(segment)
  proved require pool.holds(chain) and @is_apart_from(chain)
  proved require @is_held_by(pool) and @chunks_elsewhere(pool) >= chain.chunks
  claim @accounts_for(pool, (old self).chunks_elsewhere(old pool) - chain.chunks)
  claim (old self).spared_others(old pool, pool)
  claim every other: Chain {
    if (old self).is_apart_from(other) and chain.is_apart_from(other) { @is_apart_from(other) }
  }

  claim @source(segment) == source and @contents(segment) == chain.contents
  claim @has_same_place(old self) and @buffered() >= (old self).buffered()
  claim every other: Int { other == segment or @has_same_copy(old self, other) }

  @slots[segment].give_up(edit pool)
  @slots[segment].stored = Stored { source, chain }
}

// How many chunks the run takes up.
pub fn Timeline.chunks_in_run(self) -> Int {
  proved require @chunks_stored() <= Int.max_value()
  claim result == @chunks_needed() and 0 <= result <= @chunks_stored()
  claim if @has_only_run() { result == @chunks_stored() } by {
    prove chunks_in(@slots[..@current]) == 0 and chunks_in(@slots[@run_end()..]) == 0
  }

  var chunks = 0
  for slot in @slots[@current..@run_end()] { chunks += slot.chunks() }
  chunks
}

// Gives up segments until `chunks` are free or only the run is left. Watched ones go first, from
// the oldest. Then go those that a seek has left beyond a gap, from the furthest.
pub fn Timeline.make_room(edit self, edit pool: Pool, chunks: Size) {
  spec others = (old self).chunks_elsewhere(old pool)

  proved require @is_held_by(pool) and @chunks_elsewhere(pool) >= 0
  claim @accounts_for(pool, others) and (old self).spared_others(old pool, pool)
  claim @is_within(old self)
  claim @has_same_place(old self) and @keeps_run(old self) and @gave_up_watched_first(old self)

  // Room is found whenever there's enough outside the run.
  claim chunks <= pool.free_chunks
    or (@chunks_stored() == (old self).chunks_needed() and @has_only_run())
  claim every segment: Int {
    @source(segment) is none or @has_same_copy(old self, segment)
  }

  run_end = @run_end()
  for segment in 0..@current {
    invariant @accounts_for(pool, others) and are_apart(@slots)
    invariant (old self).spared_others(old pool, pool) and @is_within(old self)
    invariant every done in 0..segment { @source(done) is none }

    if pool.free_chunks >= chunks { return }
    @slots[segment].give_up(edit pool)
  }

  for segment in reverse run_end..@slots.size {
    invariant @accounts_for(pool, others) and are_apart(@slots)
    invariant (old self).spared_others(old pool, pool) and @is_within(old self)
    invariant every done in segment..@slots.size { @slots[done].stored is none }

    if pool.free_chunks >= chunks { return }
    @slots[segment].give_up(edit pool)
  }

  // Only the run is left.
  prove chunks_in(@slots[..@current]) == 0 and chunks_in(@slots[run_end..]) == 0
  prove every segment in @current..run_end {
    @slots[segment].chunks() == (old @slots)[segment].chunks()
  }

  prove chunks_in(@slots[@current..run_end]) == (old self).chunks_needed()
  prove @chunks_stored() == (old self).chunks_needed()
}

// Gives up the run of a video that hasn't begun, from its end, until `chunks` are free.
pub fn Timeline.shorten_run(edit self, edit pool: Pool, chunks: Size) {
  spec others = (old self).chunks_elsewhere(old pool)

  proved require @is_held_by(pool) and @chunks_elsewhere(pool) >= 0
  proved require @current == 0 and not @is_mid_segment() and @has_only_run()
  claim @accounts_for(pool, others) and (old self).spared_others(old pool, pool)
  claim @is_within(old self) and @has_same_place(old self) and @has_only_run()
  claim chunks <= pool.free_chunks or @chunks_stored() == 0
  claim every segment: Int {
    @source(segment) is none or @has_same_copy(old self, segment)
  }

  for segment in reverse 0..@run_end() {
    invariant @accounts_for(pool, others) and are_apart(@slots)
    invariant (old self).spared_others(old pool, pool) and @is_within(old self)
    invariant every done in segment..@slots.size { @slots[done].stored is none }
    invariant every left in 0..segment { @slots[left].stored is not none }

    if pool.free_chunks >= chunks { return }
    @slots[segment].give_up(edit pool)
  }
}

// Gives up everything.
pub fn Timeline.release(take self, edit pool: Pool) {
  proved require @is_held_by(pool) and @chunks_elsewhere(pool) >= 0
  claim pool.free_chunks == old pool.free_chunks + (old self).chunks_stored()
  claim (old self).spared_others(old pool, pool)

  for segment in 0..@slots.size {
    // The prover only sometimes finds these by itself.
    invariant @is_held_by(pool) and are_apart(@slots)
    invariant @chunks_elsewhere(pool) == (old self).chunks_elsewhere(old pool)
    invariant (old self).spared_others(old pool, pool) and @is_within(old self)

    // So in the end every one of its chunks is free.
    invariant every done in 0..segment { @slots[done].stored is none }

    @slots[segment].give_up(edit pool)
  }
}

fn Slot.chunks(self) -> Size { @stored?.chain.chunks else 0 }

spec fn Slot.is_held_by(self, pool: Pool) -> Bool {
  if @stored is some(stored) { pool.holds(stored.chain) } else { true }
}

spec fn Slot.is_apart_from(self, chain: Chain) -> Bool {
  if @stored is some(stored) { stored.chain.is_apart_from(chain) } else { true }
}

fn Slot.give_up(edit self, edit pool: Pool) {
  proved require @is_held_by(pool) and pool.free_chunks + @chunks() <= pool.chunk_count()

  if @stored.take() is some(stored) { pool.release(take stored.chain) }
}
