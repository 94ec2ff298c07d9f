// Takes a buffer through arbitrary steps, and checks the rules in NOTES.md after each one. The
// model is a plain list of what has been downloaded, and calls nothing of the package's.

import playbuffer {
  Buffer, Change, Event, NothingLinedUp, OutsideVideo, Request, Settings, Slice, SliceExpired,
  Switch, Video,
}
import random
import ./rig { body }

const bitrates: List<Int> = [80, 240, 800]
const chunk_size = 16
const safety_level = 3s
const max_events = 4
const opening = 3s

type Step =
  | order
  | answer(u8)  // Gives the size, which may be far from the estimate.
  | send(u8)
  | finish
  | break_off
  | bad_reply(Bool)
  | late_reply
  | play(u8)
  | wait(u8)
  | turn_clock_back(u8)
  | seek(u8)
  | seek_outside(Bool)
  | load(u8)
  | line_up(u8)
  | withdraw
  | move_on
  | read_event
  | read_old_slice(u8)

data Copy { request_id: Int, quality: Int, bytes: List<u8> }
data Transfer { request: Request, bytes: List<u8> = [], sent: Int = 0 }

data LinedUp {
  bounds: List<Duration>,
  copies: List<Copy> = [],  // Those of its first segments.
  is_stopped: Bool = false,
  has_restarted: Bool = false,
}

type World {
  buffer: Buffer,
  memory: Size,
  now: MonotonicTime = MonotonicTime.distant_past() + 1h,
  bounds: List<Duration>,  // Where each segment starts, and then where the video ends.
  copies: List<Copy?>,
  next: LinedUp? = none,
  position: Duration = 0s,
  shown_quality: Int? = none,
  slices: List<Slice> = [],
  waits: List<MonotonicTime> = [],  // The times given since the player first asked in vain.
  past_stalls: Duration = 0s,
  events: List<Event> = [],  // Those that haven't been read.
  events_lost: Int = 0,
  stalls: Int = 0,
  switches: Int = 0,
  upgrades: Int = 0,
  cancels: Int = 0,
  transfer: Transfer? = none,
  is_transfer_dead: Bool = false,   // It can't be used any more, though it's yet to be canceled.
  is_transfer_ahead: Bool = false,  // It's for the video that's lined up.
  ended_request: Request? = none,
  segments_carried: Int = 0,
  downloads_carried: Int = 0,
  segments_taken: Int = 0,  // From the next video, to make room.
  upgrades_ordered_ahead: Int = 0,
  upgrades_carried: Int = 0,
}

fn durations(pick: Int) -> List<Duration> {
  List.filled_by(pick % 14 + 1, segment => [1s, 2s, 700ms][(segment + pick) % 3])
}

fn bounds_of(lengths: [Duration]) -> List<Duration> {
  var bounds: List<Duration> = [0s]
  for at, length in lengths { bounds.push(bounds[at] + length) }
  bounds
}

fn no_copies(count: Size) -> List<Copy?> { List<Copy?>.filled(count, none) }

fn World.new(video: Int, chunks: Size) -> World {
  lengths = durations(video)
  memory = chunks * chunk_size
  spare = (video + chunks) % chunk_size  // This is less than a chunk, so it's of no use.
  settings = Settings {
    memory: memory + spare,
    chunk_size,
    safety_level,
    full_level: 9s,
    max_events,
    opening,
  }

  buffer = Buffer.new(Video.new(bitrates, lengths), settings)
  World { buffer, memory, bounds: bounds_of(lengths), copies: no_copies(lengths.size) }
}

fn World.segment_at(self, position: Duration) -> Int {
  @bounds.count(bound => bound <= position) - 1
}

fn World.first_gap(self) -> Int {
  var segment = @segment_at(@position)
  while segment < @copies.size and @copies[segment] is not none { segment += 1 }
  segment
}

fn World.buffered(self) -> Duration { max(@bounds[@first_gap()] - @position, 0s) }

fn World.has_rest(self) -> Bool { @first_gap() == @copies.size }

fn memory_of(stored: Copy?) -> Int { (stored?.bytes.size else 0).round_up(chunk_size) }

fn World.next_memory(self) -> Int { @next?.copies.sum(stored => memory_of(stored)) else 0 }

fn World.used_memory(self) -> Int { @copies.sum(stored => memory_of(stored)) + @next_memory() }

// What could be played without a download is never given up, so a download has the rest.
fn World.room(self) -> Int {
  @memory - @copies[@segment_at(@position)..@first_gap()].sum(stored => memory_of(stored))
}

fn World.take_step(edit self, step: Step) {
  match step {
    :order => @take_orders()
    :answer(pick) => @answer(pick)
    :send(count) => @send(count)
    :finish => {
      @answer(100)
      @send(1_000_000)
    }
    :break_off => if @transfer is some(transfer) and not @is_transfer_dead {
      @buffer.report_failure(transfer.request, @now)
      if @is_transfer_ahead { @stop_ahead() }
      @end_transfer()
    }
    :bad_reply(is_size) => @reply_badly(is_size)
    :late_reply => if @ended_request is some(request) {
      @buffer.receive_size(request, 1, @now)
      @buffer.receive(request, "x", @now)
      @buffer.report_failure(request, @now)
    }
    :play(pick) => @play((Int(pick) + 1) * 10ms)
    :wait(pick) => @now += Int(pick) * 10ms
    :turn_clock_back(pick) => @now -= Int(pick) * 10ms
    :seek(pick) => {
      target = @bounds[@copies.size] * Int(pick) / 255
      @buffer.seek(target, @now)
      @extend_wait()
      @restart_ahead()
      @jump(@bounds[@segment_at(target)])
      if @transfer is some(transfer) and not @is_transfer_ahead {
        if not @segment_at(@position) <= transfer.request.segment <= @first_gap() {
          @is_transfer_dead = true
        }
      }
    }
    :seek_outside(is_before) => {
      target = if is_before { -1us } else { @bounds[@copies.size] + 1us }
      expect @buffer.seek(target, @now) fails OutsideVideo {}
    }
    :load(pick) => {
      lengths = durations(pick)
      @buffer.load(Video.new(bitrates, lengths), @now)
      @extend_wait()
      (@bounds, @copies) = (bounds_of(lengths), no_copies(lengths.size))
      @jump(0s)
      @drop_next()
      @is_transfer_dead = @transfer is not none
    }
    :line_up(pick) => {
      @buffer.line_up(Video.new(bitrates, durations(pick)))
      @drop_next()
      @next = LinedUp { bounds: bounds_of(durations(pick)) }
    }
    :withdraw => {
      @buffer.withdraw()
      @drop_next()
    }
    :move_on => @move_on()
    :read_event => {
      expect @buffer.next_event() == @events.first()
      if not @events.is_empty() { _ = @events.remove(0) }
    }
    :read_old_slice(pick) => if not @slices.is_empty() {
      @check_bytes(@slices[@slices.size - 1 - Int(pick) % @slices.size])
    }
  }

  // Only `answer` lets the model lose a segment, so this shows that nothing else does.
  for segment, stored in @copies { expect @buffer.stored_quality(segment) == stored?.quality }
  expect @buffer.position() == @position and @buffer.buffered() == @buffered()
  totals = @buffer.totals()
  expect totals.stalls == @stalls and totals.switches == @switches and totals.upgrades == @upgrades
  expect totals.stalled_for == @past_stalls + @stall_length() and totals.events_lost == @events_lost
  expect totals.abandoned == @cancels + if @is_transfer_dead { 1 } else { 0 }
  expect @used_memory() <= @memory
  expect @buffer.next_ready() == (@next.map(next => next.bounds[next.copies.size]) else 0s)
}

fn World.drop_next(edit self) {
  @next = none
  if @is_transfer_ahead { (@is_transfer_dead, @is_transfer_ahead) = (true, false) }
}

fn World.move_on(edit self) {
  next = @next.take() else {
    expect @buffer.move_on(@now) fails NothingLinedUp {}
    return
  }

  @buffer.move_on(@now)
  @extend_wait()
  @bounds = next.bounds
  @copies = List.filled_by(next.bounds.size - 1, segment => copy next.copies.get(segment))
  @jump(0s)
  if @transfer is not none and not @is_transfer_ahead { @is_transfer_dead = true }
  @is_transfer_ahead = false
  @segments_carried += next.copies.size
  if @transfer is some(transfer) and not @is_transfer_dead {
    @downloads_carried += 1
    if transfer.request.is_upgrade { @upgrades_carried += 1 }
  }
}

fn World.stop_ahead(edit self) {
  if edit @next is some(next) { next.is_stopped = true }
}

fn World.restart_ahead(edit self) {
  if @has_rest() and edit @next is some(next) and next.is_stopped and not next.has_restarted {
    (next.is_stopped, next.has_restarted) = (false, true)
  }
}

// The segment of the next video that may be fetched, given time and room.
fn World.wanted_ahead(self) -> Int? {
  next = try @next
  segment = next.copies.size
  is_in_opening = segment < next.bounds.size - 1 and next.bounds[segment] < opening
  if is_in_opening and not next.is_stopped { segment } else { none }
}

// Whether the next video's segments may be fetched again, given time and room.
fn World.may_upgrade_ahead(self) -> Bool {
  next = @next else return false
  not next.is_stopped and @wanted_ahead() is none and @buffered() >= safety_level
}

fn World.jump(edit self, position: Duration) {
  if @is_stalled() { @end_stall(is_resumed: false) }
  (@position, @shown_quality, @waits) = (position, none, [])
}

fn World.is_stalled(self) -> Bool { @shown_quality is not none and not @waits.is_empty() }

// A wait only goes on while there's nothing to watch.
fn World.extend_wait(edit self) {
  if not @waits.is_empty() and @buffered() == 0s { @waits.push(@now) }
}

// A wait lasts until the latest time that was given during it.
fn World.wait_length(self) -> Duration {
  if @waits.max() is some(latest) { latest - @waits[0] } else { 0s }
}

fn World.stall_length(self) -> Duration {
  if @is_stalled() { @wait_length() } else { 0s }
}

fn World.end_stall(edit self, is_resumed: Bool) {
  length = @stall_length()
  @past_stalls += length
  @add_event(if is_resumed { :resumed(length) } else { :left_stall(length) })
}

fn World.add_event(edit self, change: Change) {
  @events.push(Event { time: @now, position: @position, change })
  if @events.size > max_events {
    _ = @events.remove(0)
    @events_lost += 1
  }
}

// A slice reads the download that it was cut from, or else nothing.
fn World.check_bytes(self, slice: Slice) {
  if @copies.get(slice.segment) is some(some(stored)) and stored.request_id == slice.request_id {
    expect @buffer.segment_bytes(slice).list().flat_map(piece => copy piece) == stored.bytes
  } else {
    expect @buffer.segment_bytes(slice) fails SliceExpired {}
  }
}

fn World.end_transfer(edit self) {
  @ended_request = @transfer.take()?.request
  (@is_transfer_dead, @is_transfer_ahead) = (false, false)
}

// There's at most a cancel and then a fetch, so a caller's loop over the orders ends.
fn World.take_orders(edit self) {
  @restart_ahead()
  var order = @buffer.next_order(@now)
  if @is_transfer_ahead and not @is_transfer_dead {
    expect (order is not none) == (not @has_rest() and @buffered() < safety_level)
  }

  if order is some(:cancel(request)) {
    expect request == @transfer?.request
    @cancels += 1
    @end_transfer()
    order = @buffer.next_order(@now)
  }

  expect not @is_transfer_dead

  // With the rest stored, only room can hold it up, and no segment here has 500 bytes.
  if @transfer is none
      and @has_rest()
      and @wanted_ahead() is not none
      and @room() - @next_memory() >= 500 {
    expect order is some(:fetch(request)) and request.is_for_next
  }

  if order is none { return }
  :fetch(request) = order else panic("expected a fetch")
  expect @transfer is none and @buffer.next_order(@now) is none
  if request.is_for_next {
    if @next?.copies.get(request.segment) is some(stored) {
      expect request.is_upgrade and request.quality > stored.quality and @may_upgrade_ahead()
      @upgrades_ordered_ahead += 1
    } else {
      expect not request.is_upgrade and request.segment == @wanted_ahead()
    }

    expect @has_rest() or @buffered() > safety_level
  } else if @copies[request.segment] is some(stored) {
    expect request.is_upgrade and request.quality > stored.quality
    expect @buffered() >= safety_level and @bounds[request.segment] > @position
  } else {
    expect not request.is_upgrade and request.segment == @first_gap()
  }

  @transfer = Transfer { request }
  @is_transfer_ahead = request.is_for_next
}

fn World.answer(edit self, pick: Int) {
  transfer = @transfer else return
  if not transfer.bytes.is_empty() { return }
  request = transfer.request
  size = min(
    bitrates[request.quality] * pick / 500 + 1,
    if request.quality == 0 { @memory } else { 999 },
  )
  @buffer.receive_size(request, size, @now)
  @transfer = Transfer { request, bytes: body(request, size) }
  if @is_transfer_dead { return }

  if size > @room() - if @is_transfer_ahead { @next_memory() } else { 0 } {
    @is_transfer_dead = true
    return
  }

  // Watched segments go from the oldest, then others from the furthest, and only as many as needed.
  for segment in 0..@segment_at(@position) { @give_up_if_short(segment, size) }
  for segment in reverse @first_gap()..@copies.size { @give_up_if_short(segment, size) }

  // Then go the next video's, from the last.
  while @used_memory() + size > @memory and edit @next is some(next) {
    expect next.copies.pop() is not none
    next.is_stopped = true
    @segments_taken += 1
  }
}

// Gives a size or bytes that the download can't take, which ends it.
fn World.reply_badly(edit self, is_size: Bool) {
  Transfer { request, bytes, sent } = copy @transfer else return
  if @is_transfer_dead { return }
  one_too_many = body(request, bytes.size - sent + 1)
  match (is_size, bytes.is_empty()) {
    (true, true) => expect @buffer.receive_size(request, 0, @now) fails :bad_size
    (true, false) => expect @buffer.receive_size(request, bytes.size, @now) fails :size_given_twice
    (false, true) => expect @buffer.receive(request, one_too_many, @now) fails :no_size
    (false, false) => expect @buffer.receive(request, one_too_many, @now) fails :too_many_bytes
  }

  if @is_transfer_ahead { @stop_ahead() }
  @is_transfer_dead = true
}

fn World.give_up_if_short(edit self, segment: Int, size: Int) {
  if @used_memory() + size > @memory { @copies[segment] = none }
}

fn World.send(edit self, most: Int) {
  Transfer { request, bytes, sent } = copy @transfer else return
  if bytes.is_empty() { return }
  end = min(sent + most, bytes.size)
  @buffer.receive(request, bytes[sent..end], @now)
  @transfer = Transfer { request, bytes, sent: end }
  if end < bytes.size or @is_transfer_dead { return }

  whole = Copy { request_id: request.id, quality: request.quality, bytes }
  if @is_transfer_ahead and edit @next is some(next) {
    if request.segment < next.copies.size {
      next.copies[request.segment] = whole
      @upgrades += 1
    } else {
      next.copies.push(whole)
    }
  } else {
    @extend_wait()
    if @copies[request.segment] is not none { @upgrades += 1 }
    @copies[request.segment] = whole
  }

  @end_transfer()
}

fn World.play(edit self, limit: Duration) {
  playback = @buffer.play(limit, @now)
  segment = @segment_at(@position)
  if segment == @copies.size {
    expect playback is :ended
    return
  }

  stored = @copies[segment] else {
    expect playback is :waiting
    if @shown_quality is not none and not @is_stalled() {
      @stalls += 1
      @add_event(:stalled)
    }

    @waits.push(@now)
    return
  }

  :show(slice) = playback else panic("expected a slice")
  expect slice.segment == segment and slice.quality == stored.quality
  expect slice.start == @position and slice.end == min(@position + limit, @bounds[segment + 1])
  expect slice.opens_segment == (@position == @bounds[segment])
  expect slice.opens_segment or slice.quality == @shown_quality
  expect slice.request_id == stored.request_id
  @check_bytes(slice)
  @slices.push(slice)

  if @shown_quality is none { @add_event(:started(@wait_length())) }
  if @is_stalled() { @end_stall(is_resumed: true) }
  if @shown_quality is some(before) and before != slice.quality {
    @switches += 1
    @add_event(:switched(Switch { before, after: slice.quality }))
  }

  (@position, @shown_quality, @waits) = (slice.end, slice.quality, [])
  if @transfer?.request.segment == segment and not @is_transfer_ahead { @is_transfer_dead = true }
}

// Whatever has happened, a working connection gets the viewer to the end.
fn World.play_out(edit self) {
  for _ in 0..200 {
    if @position == @bounds[@copies.size] { return }
    for step in [Step.order, :finish, :wait(5), :play(50)] { @take_step(step) }
  }

  panic("playback is stuck")
}

test "the rules hold after any steps" (video: u8, chunks: u8, steps: List<Step>) {
  var world = World.new(video, Int(chunks) + 1)
  for step in steps { world.take_step(step) }
  world.play_out()
}

// Arbitrary steps seldom fill the buffer, so these are weighted like a real session.
fn likely_step(edit rng: random.Rng, is_signal_good: Bool) -> Step {
  pick = u8(rng.below(256))
  match rng.below(216) {
    0 => :load(pick)
    1..=2 => :seek(pick)
    3..=4 => :break_off
    5..=9 => :late_reply
    10..=64 => :order
    65..=94 => :answer(pick)
    95..=144 => if is_signal_good { :finish } else { :send(pick / 8) }
    145..=169 => :play(pick / 3)
    170..=199 => :wait(if is_signal_good { pick / 50 } else { pick / 3 })
    200 => :bad_reply(pick < 128)
    201 => :seek_outside(pick < 128)
    202..=203 => :turn_clock_back(pick / 8)
    204..=209 => :read_event
    else => :read_old_slice(pick)
  }
}

test "the rules hold through long sessions, as the signal comes and goes" {
  var upgrades = 0, abandoned = 0, stalls = 0
  for seed in 0..60 {
    var rng = random.new(seed), world = World.new(13, [3, 12, 50, 80, 250][seed % 5])
    for at in 0..1_500 { world.take_step(likely_step(edit rng, at / 100 % 2 == 1)) }
    world.play_out()
    totals = world.buffer.totals()
    (upgrades, abandoned, stalls) =
      (upgrades + totals.upgrades, abandoned + totals.abandoned, stalls + totals.stalls)
  }

  // The sessions have to reach the cases that the rules are about.
  expect upgrades > 100 and abandoned > 100 and stalls > 100
}

fn likely_feed_step(edit rng: random.Rng, is_signal_good: Bool) -> Step {
  match rng.below(200) {
    0..=3 => :line_up(u8(rng.below(256)))
    4 => :withdraw
    5..=7 => :move_on
    else => likely_step(edit rng, is_signal_good)
  }
}

test "the rules hold through long sessions of a feed" {
  var segments_carried = 0, downloads_carried = 0, segments_taken = 0
  for seed in 0..100 {
    var rng = random.new(seed), world = World.new(13, [6, 12, 20, 50, 250][seed % 5])
    for at in 0..1_500 {
      world.take_step(likely_feed_step(edit rng, at / 100 % 3 > 0))
    }

    world.play_out()
    segments_carried += world.segments_carried
    downloads_carried += world.downloads_carried
    segments_taken += world.segments_taken
  }

  expect segments_carried > 100 and downloads_carried > 100 and segments_taken > 100
}

test "the rules hold when the signal improves with an opening stored" {
  var ordered = 0, carried = 0
  for seed in 0..300 {
    var rng = random.new(seed), world = World.new(13, [60, 120, 250][seed % 3])
    world.take_step(:line_up(u8(rng.below(256))))

    // Each download takes 0.7 s, and then after a rest, 10 ms.
    for _ in 0..12 {
      for step in [Step.order, :answer(100), :wait(70), :finish] { world.take_step(step) }
    }

    for step in [Step.wait(255), :wait(255), :play(255), :play(255)] { world.take_step(step) }
    for _ in 0..40 {
      world.take_step(:order)
      if world.upgrades_ordered_ahead > 0 { break }
      for step in [Step.answer(100), :wait(1), :finish] { world.take_step(step) }
    }

    if seed % 4 == 0 { world.take_step(:move_on) }
    for _ in 0..100 { world.take_step(likely_feed_step(edit rng, seed % 2 == 1)) }
    world.play_out()
    ordered += world.upgrades_ordered_ahead
    carried += world.upgrades_carried
  }

  expect ordered > 100 and carried > 50
}
