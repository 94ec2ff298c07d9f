test "segments follow one another, and their sizes are estimated until they're known" {
  var video = Video.new([8_000, 80_000], [2s, 500ms])
  expect video.spans == [Span { start: 0s, end: 2s }, Span { start: 2s, end: 2.5s }]
  expect video.size(0, 0) == 2_000 and video.size(1, 1) == 5_000

  video.set_size(1, 0, 77)
  expect video.size(1, 0) == 77 and video.size(0, 1) == 20_000
}

test "a manifest that makes no sense is refused" {
  expect Video.new([], [1s]) fails :no_qualities
  expect Video.new([1], []) fails :no_segments
  expect Video.new([0], [1s]) fails :bitrates_not_rising
  expect Video.new([5, 5], [1s]) fails :bitrates_not_rising
  expect Video.new([9, 5], [1s]) fails :bitrates_not_rising
  expect Video.new([1], [1s, 0s]) fails :empty_segment(1)
  expect Video.new([Int.max_value()], [1h]) fails :too_large
  expect Video.new([1], [Duration.from_ms(Int.max_value()), 1s]) fails :too_large
}

test "no manifest causes a panic" (bitrates: List<Int>, durations: List<Duration>) {
  video = Video.new(bitrates, durations) catch _ { return }
  expect video.spans.map(span => span.duration()) == durations
}

test "an estimate is rounded up, so it's never 0" {
  video = Video.new([1, 9], [1s])
  expect video.size(0, 0) == 1 and video.size(0, 1) == 2
}
