import ./video { Video }

// Each segment lasts 2 s, and each chunk holds 4 bytes.
type Fixture { timeline: Timeline, pool: Pool }

fn Fixture.new(segments: Size, chunks: Size) -> Fixture {
  video = Video.new([1], List.filled(segments, 2s))
  Fixture { timeline: Timeline.new(video.spans), pool: Pool.new(chunks, 4) }
}

fn Fixture.store(edit self, segment: Size, quality: Quality, bytes: Str) {
  var chain = @pool.reserve(bytes.size)
  @pool.append(edit chain, bytes)
  @timeline.store(edit @pool, segment, Source { request_id: quality, quality }, chain)
}

fn Fixture.stored(self) -> List<Int> {
  List
    .filled_by(@timeline.segment_count(), segment => segment)
    .filter(segment => @timeline.quality(segment) is not none)
}

fn Fixture.advance(edit self, limit: Duration) -> (Size, Quality, Duration, Duration)? {
  slice = try @timeline.advance(limit)
  (slice.segment, slice.quality, slice.start, slice.end)
}

test "a slice stops at its segment's end, and the viewer waits at a gap" {
  var f = Fixture.new(4, 8)
  f.store(0, 1, "a")
  f.store(1, 0, "b")
  f.store(3, 2, "d")
  expect f.timeline.buffered() == 4s

  expect f.advance(1.5s) == (0, 1, 0s, 1.5s)
  expect f.timeline.buffered() == 2.5s
  expect f.advance(1.5s) == (0, 1, 1.5s, 2s)
  expect f.advance(1h) == (1, 0, 2s, 4s)
  expect f.timeline.advance(1s) is none and f.timeline.position == 4s
  expect f.timeline.buffered() == 0s and not f.timeline.is_at_end()
}

test "a replacement frees the old copy's chunks" {
  var f = Fixture.new(1, 4)
  f.store(0, 0, "poor")
  f.store(0, 1, "much better")
  expect f.timeline.quality(0) == 1 and f.pool.free_chunks == 1
  pieces = try f.timeline.pieces(f.pool, try f.timeline.advance(1s))
  expect pieces.map(piece => piece.utf8_lossy()) == ["much", " bet", "ter"]
}

test "room comes from the oldest watched segments, and never from the one being watched" {
  var f = Fixture.new(4, 4)
  for segment in 0..4 { f.store(segment, 0, "x") }
  for limit in [2s, 2s, 1s] { _ = f.timeline.advance(limit) }
  expect f.timeline.chunks_in_run() == 2

  f.timeline.make_room(edit f.pool, 1)
  expect f.stored() == [1, 2, 3]
  f.timeline.make_room(edit f.pool, 4)
  expect f.stored() == [2, 3]
}

test "segments beyond a gap are given up after the watched ones, from the furthest" {
  var f = Fixture.new(7, 6)
  for segment in [0, 1, 2, 3, 5, 6] { f.store(segment, 0, "x") }
  f.timeline.seek(5s)
  f.timeline.make_room(edit f.pool, 3)
  expect f.stored() == [2, 3, 5]
  f.timeline.make_room(edit f.pool, 6)
  expect f.stored() == [2, 3]
}
