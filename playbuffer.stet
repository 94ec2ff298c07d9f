// A fixed-memory buffer for video segments. It decides what to download and in which quality, and
// hands the player slices to show.
//
// It does no input or output, and reads no clock. You carry out its orders, pass it what arrives,
// and tell it the time.

pub module

// Every index, sum and `require` is proved, here and in src/. Only a count could overflow, at 2^63.
must only panic explicitly

import ./src/budget { Budget }
import ./src/chunks { Chain, Pool }
import ./src/connection { Work }
import ./src/policy { Choice, Opening, Outlook, Purpose }
import ./src/record { Record }
import ./src/speed { Meter }
import ./src/timeline { Source }
import ./src/track { Role, Track }
import ./src/tries { Tries }
import ./src/video

pub type Video = video.Video
pub type VideoError = video.VideoError
pub type Span = video.Span
pub type Quality = video.Quality
pub type Slice = timeline.Slice
pub type Pieces = chunks.Pieces
pub type Event = record.Event
pub type Change = record.Change
pub type Switch = record.Switch
pub type Totals = record.Totals

pub data Settings {
  // The bytes for video. It's rounded down to a whole number of chunks.
  memory: Size = 16 << 20,
  chunk_size: Size = 16 << 10,

  // With less than this buffered, a stall is a real risk, and no upgrade starts.
  safety_level: Duration = 8s,

  // No new segment is fetched while this much is buffered.
  full_level: Duration = 30s,

  // How many unread events are kept.
  max_events: Size = 256,

  // The next video's segments that start within this time are fetched ahead, and may be upgraded.
  opening: Duration = 4s,
}
  where 1 <= chunk_size <= memory
    and 0s <= safety_level < full_level
    and max_events >= 1
    and opening >= 0s

// One download. Pass it back with whatever arrives for it, and only to the buffer that it came
// from.
pub type Request {
  pub readonly id: Int,
  pub readonly segment: Size,
  pub readonly quality: Quality,
  pub readonly is_upgrade: Bool,
  pub readonly is_for_next: Bool,  // It's for the video that was lined up when it was ordered.
}

Request is Equal

pub type Order = fetch(Request) | cancel(Request)

// Each of these also ends the download, and nothing of it is played.
pub type DownloadError = bad_size | no_size | size_given_twice | too_many_bytes | larger_than_memory

DownloadError is Shown {
  fn text(self) -> Text {
    match self {
      :bad_size => "a segment's size has to be from 1 to 2^56 bytes"
      :no_size => "a segment's bytes arrived before its size"
      :size_given_twice => "a download's size was given twice"
      :too_many_bytes => "more bytes arrived than the segment's size"
      :larger_than_memory => "a segment's lowest quality is larger than Settings.memory"
    }
  }
}

pub type Playback = show(Slice) | waiting | ended

pub data SliceExpired {}

SliceExpired is Shown {
  fn text(self) -> Text { "the slice's segment has since been given up or replaced" }
}

pub data OutsideVideo {}

OutsideVideo is Shown {
  fn text(self) -> Text { "the position is outside the video" }
}

pub data NothingLinedUp {}

NothingLinedUp is Shown {
  fn text(self) -> Text { "no next video is lined up" }
}

type Download {
  request: Request,
  started: MonotonicTime,
  role: Role,  // The video that it's for. Moving on changes this, but not the request.
  purpose: Purpose,
  chain: Chain? = none,  // This is none until the size is known.
}
  claim @request.is_upgrade == (@purpose is :upgrade)

fn Download.choice(self) -> Choice {
  Choice { role: @role, purpose: @purpose, segment: @request.segment, quality: @request.quality }
}

// What the caller has given for one request: its size, or 0 until that's known, and its bytes.
pub spec data Reply { size: Int = 0, bytes: List<u8> = [] }

pub type Buffer {
  settings: Settings,
  pool: Pool,
  record: Record,
  current: Track,
  next: Track? = none,
  tries_ahead: Tries = :first_try,  // At fetching the next video's opening.
  meter: Meter = Meter.new(),
  download: Download? = none,
  to_cancel: Request? = none,  // A download that was dropped, but that the caller is still running.
  requests_made: Int = 0,
  has_played_since_request: Bool = false,
  replies: ProofOnly<SpecMap<Int, Reply>> = proof_only(SpecMap<Int, Reply>()),  // By request id.
}
  // Nothing else moves the viewer, so each slice starts where the last one ended.
  claim every pub method except [play, seek, load, move_on] { @position() == (old self).position() }

  // The segment that's being shown is never downloaded, replaced or given up.
  claim if @download is some(download) and download.role is :current {
    not @current.timeline.is_showing(download.request.segment)
  }
  claim every pub method except [load, move_on] {
    if (old @current.timeline).is_mid_segment() {
      @current.timeline.source(old @current.timeline.current)
        == (old @current.timeline).source(old @current.timeline.current)
    }
  }

  // What's being downloaded is a segment and a quality of this video.
  claim every pub method except [load, move_on] {
    @current.video.spans == old @current.video.spans
      and @current.video.bitrates == old @current.video.bitrates
  }
  claim if @download is some(download) and download.role is :current {
    @current.video.has(download.request.segment, download.request.quality)
  }

  // A download ahead is for the first missing segment of the video that's lined up, or improves one
  // that's stored.
  claim if @download is some(download) and download.role is :next {
    @next is some(next)
      and next.video.has(download.request.segment, download.request.quality)
      and next.video.spans[download.request.segment].start < @settings.opening
      and download.request.is_for_next
      and if next.timeline.quality(download.request.segment) is some(stored) {
        download.request.is_upgrade and download.request.quality > stored
      } else {
        not download.request.is_upgrade and download.request.segment == next.timeline.run_end()
      }
  }

  // The next video is stored from its start, with no gap and nothing beyond the opening.
  claim if @next is some(next) { next.is_unwatched() and next.has_only(@settings.opening) }

  // Only moving on makes it the current video's.
  claim every pub method except [move_on] {
    if old @download is some(running) and @is_running(running.request) {
      @download?.role == running.role
    }
  }

  // The video that's lined up stays so until the app says otherwise.
  claim every pub method except [line_up, withdraw, load, move_on] {
    @next?.video.spans == (old @next)?.video.spans
      and @next?.video.bitrates == (old @next)?.video.bitrates
  }

  // The meter has counted just the download's bytes, so it can't overflow.
  claim if @download is some(download) { @meter.received() == download.so_far().bytes.size }

  // The pool is the memory that was given, less any part of a chunk.
  claim @pool.chunk_size == @settings.chunk_size
  claim @pool.capacity() <= @settings.memory < @pool.capacity() + @settings.chunk_size
  claim every pub method { @settings == old @settings }

  // Each chunk is in just one place: a segment of either video, the download or the free chain.
  claim @current.timeline.accounts_for(@pool, @next_chunks() + (@download?.chain?.chunks else 0))
  claim if @next is some(next) {
    next.timeline.is_held_by(@pool) and @current.timeline.shares_nothing_with(next.timeline)
  }
  claim if @download is some(download) and download.chain is some(chain) {
    @pool.holds(chain)
      and @current.timeline.is_apart_from(chain)
      and if @next is some(next) { next.timeline.is_apart_from(chain) }
  }

  // A stored segment is the whole of one reply, and the download has all of its own so far.
  claim every segment: Int {
    if @current.timeline.source(segment) is some(source) {
      @reply(source.request_id).is_whole(@current.timeline.contents(segment))
        and source.request_id <= @requests_made
        and source.request_id != @download?.request.id
    }
  }
  claim every segment: Int {
    if @next is some(next) and next.timeline.source(segment) is some(source) {
      @reply(source.request_id).is_whole(next.timeline.contents(segment))
        and source.request_id <= @requests_made
        and source.request_id != @download?.request.id
        and source.request_id != @current.timeline.source(segment)?.request_id
    }
  }
  claim if @download is some(download) {
    download.request.id == @requests_made and @reply(download.request.id) == download.so_far()
  }
  claim every pub method except [receive_size, receive] { @replies == old @replies }

  // Ids only go up, so a new request has no reply yet.
  claim every pub method { @requests_made >= old @requests_made }
  claim every id: Int { id <= @requests_made or @reply(id) == Reply {} }

  // The buffer only drains when the viewer moves.
  claim every pub method except [play, seek, load, move_on] { @buffered() >= (old self).buffered() }

  // Less of the next video is only ever ready because the current one's download took its memory,
  // or it's no longer lined up. So an upgrade of it loses nothing, however it ends.
  claim every pub method except [receive_size, line_up, withdraw, load, move_on] {
    @next_ready() >= (old self).next_ready()
  }

  // A cancel comes before the next fetch, so it can't be overwritten by another.
  claim @download is none or @to_cancel is none

  // A download that the buffer drops is always canceled. `next_order` and `receive` say so
  // themselves, and `report_failure` is told of one that has already ended.
  claim every pub method except [next_order, receive, report_failure] {
    @unfinished_request() == (old self).unfinished_request()
  }

  // No total ever goes down, even if the caller's clock does.
  claim every pub method { @totals().is_at_least((old self).totals()) }

  // No stall or stalled time is recorded while there's something to watch.
  claim every pub method {
    if (old self).buffered() > 0s {
      @totals().stalls == (old self).totals().stalls
        and @totals().stalled_for == (old self).totals().stalled_for
    }
  }

  // The exceptions have their own claims about what's stored, or start another video.
  claim every pub method except [receive_size, receive, load, move_on] {
    every segment: Int {
      @current.timeline.source(segment) == (old @current.timeline).source(segment)
    }
  }
  claim every pub method except [receive_size, receive, line_up, withdraw, load, move_on] {
    every segment: Int { @next_source(segment) == (old self).next_source(segment) }
  }

// Whether this is the video, with the viewer at its start and nothing of it stored or on its way.
pub spec fn Buffer.is_at_start_of(self, video: Video) -> Bool {
  identical(@current.video, video)
    and @position() == 0s
    and @download is none
    and @next is none
    and every segment: Int { @stored_quality(segment) is none }
}

// The download that the caller has been told to fetch, and hasn't ended or been told to cancel.
pub spec fn Buffer.unfinished_request(self) -> Request? { @download?.request else @to_cancel }

// The download that a segment of the lined-up video came from, if it's stored.
spec fn Buffer.next_source(self, segment: Int) -> Source? { @next?.timeline.source(segment) }

spec fn Buffer.next_chunks(self) -> Int { @next?.timeline.chunks_stored() else 0 }

// The chunks that the running download can't have. The next video's never deny the current one.
spec fn Buffer.chunks_kept(self) -> Int {
  @current.timeline.chunks_needed() + if @is_fetching_ahead() { @next_chunks() } else { 0 }
}

// Whether the next video has lost nothing since `before`, unless it was to the current video, after
// all that's behind the viewer or beyond a gap.
spec fn Buffer.gave_up_next_last(self, before: Buffer) -> Bool {
  every segment: Int {
    @next_source(segment) == before.next_source(segment)
      or (@next_source(segment) is none
        and @current.timeline.has_only_run()
        and not before.is_fetching_ahead())
  }
}

// Whether segments are missing, and the buffer is empty or below the safety level.
spec fn Buffer.is_low(self) -> Bool {
  @position() + @buffered() < @current.video.duration()
    and (@buffered() == 0s or @buffered() < @settings.safety_level)
}

// What has been accepted for the request with this id.
pub spec fn Buffer.reply(self, id: Int) -> Reply { @replies.get(id) else Reply {} }

// Whether these are the reply's bytes, and none is missing.
pub spec fn Reply.is_whole(self, bytes: [u8]) -> Bool { @bytes == bytes and @size == bytes.size }

spec fn Download.so_far(self) -> Reply {
  if @chain is some(chain) { Reply { size: chain.size, bytes: chain.contents } } else { Reply {} }
}

// Allocates all the memory that the buffer will use for this video.
pub fn Buffer.new(take video: Video, settings: Settings = Settings {}) -> Buffer {
  claim terminates
  claim result.settings == settings and result.is_at_start_of(video)

  pool = Pool.new(settings.memory / settings.chunk_size, settings.chunk_size)
  record = Record.new(settings.max_events)
  Buffer { settings, pool, record, current: Track.new(video) }
}

// How much of the video has been handed to the player.
pub fn Buffer.position(self) -> Duration {
  // Other claims use this reader and the next two, and wouldn't notice a slip in one of them.
  claim result == @current.timeline.position

  @current.timeline.position
}

// How long playback could go on without another download.
pub fn Buffer.buffered(self) -> Duration {
  claim terminates
  claim result == @current.timeline.buffered()

  @current.timeline.buffered()
}

// The quality that a segment is stored in, or none if no complete copy of it is.
pub fn Buffer.stored_quality(self, segment: Int) -> Quality? {
  claim result == @current.timeline.source(segment)?.quality

  @current.timeline.quality(segment)
}

// How much of the lined-up video could be played at once after `move_on`.
pub fn Buffer.next_ready(self) -> Duration {
  claim terminates

  @next?.timeline.buffered() else 0s
}

pub fn Buffer.totals(self) -> Totals { @record.totals }

// Removes and returns the oldest unread event.
pub fn Buffer.next_event(edit self) -> Event? {
  claim never allocates
  claim terminates

  @record.next_event()
}

// Hands the player the next part of the video, which lasts `limit` or until its segment ends. Call
// it when the player needs more to show, since `waiting` is recorded as a stall. To pause, don't
// call it.
pub fn Buffer.play(edit self, limit: Duration, now: MonotonicTime) -> Playback {
  require limit > 0s
  spec before = old @current.timeline

  claim never allocates
  claim terminates

  // A slice is given whenever the viewer's segment is stored, and it carries on from the last one.
  claim (result is :show(_)) == (before.source(before.current) is not none)
  claim (result is :ended) == before.is_at_end()
  claim (result is :ended) == (before.position == @current.video.duration())
  claim if result is :show(slice) {
    slice.start == before.position and slice.start < slice.end and slice.end == @position()
  } else {
    @position() == before.position
  }

  // It lies within one segment, and comes from the copy of it that's stored.
  claim if result is :show(slice) {
    slice.segment == before.current
      and before.span(slice.segment).start <= slice.start
      and slice.end <= before.span(slice.segment).end
      and before.source(slice.segment)
        == Source { request_id: slice.request_id, quality: slice.quality }
  }

  // It's as long as it can be, and tells the decoder when it needs the next segment's bytes.
  claim if result is :show(slice) {
    slice.end == min(slice.start + limit, @current.video.spans[slice.segment].end)
      and slice.opens_segment == (slice.start == @current.video.spans[slice.segment].start)
  }

  // It only drops a download that would replace the segment that it shows.
  claim if old @download is some(running) {
    (@download?.request != running.request)
      == (running.role is :current
        and result is :show(slice)
        and slice.segment == running.request.segment)
  }

  if @current.timeline.is_at_end() { return :ended }

  if @download is some(download) and download.choice().is_overtaken(@current.timeline) {
    @abandon()
  }

  slice = @current.advance(limit) else {
    @record.note_wait(@position(), now)
    return :waiting
  }

  @record.note_slice(slice.start, slice.quality, now)
  @has_played_since_request = true
  :show(slice)
}

// Lends all the bytes of a slice's segment, a chunk at a time. Segments are opaque, so there's no
// telling which of them belong to the slice. It can't fail if you call it straight after `play`.
pub fn Buffer.segment_bytes(self, slice: Slice) -> Pieces fails SliceExpired {
  from self
  claim never allocates
  claim terminates

  // A slice reads all of the download that it was cut from while that's stored, and never another.
  claim succeeds == (@current.timeline.source(slice.segment)?.request_id == slice.request_id)
  claim if succeeds { @reply(slice.request_id).is_whole(result.unread) }

  @current.timeline.pieces(@pool, slice) else fail SliceExpired {}
}

// Moves playback to the start of the segment that contains `target`, since a segment can only be
// decoded from there. Whatever is still stored is played without being downloaded again.
pub fn Buffer.seek(edit self, target: Duration, now: MonotonicTime) fails OutsideVideo {
  claim never allocates
  claim terminates

  // Only a target outside the video is refused, and then nothing changes.
  claim succeeds == (0s <= target <= @current.video.duration())
  claim if fails { identical(self, old self) }
  claim if target == @current.video.duration() { @position() == target }
  claim every span in @current.video.spans {
    if span.start <= target < span.end { @position() == span.start }
  }

  // A seek alone doesn't cancel a download ahead.
  claim @is_fetching_ahead() == (old self).is_fetching_ahead()

  if not 0s <= target <= @current.video.duration() { fail OutsideVideo {} }
  @count_wait(now)
  @record.note_jump(@position(), now)
  @restart_ahead()
  @current.seek(target)
  if @download is some(download) and not download.choice().is_useful(@current.timeline) {
    @abandon()
  }
}

// Goes straight to another video, and withdraws any that's lined up. The buffer keeps its memory,
// its recent speeds and its record.
pub fn Buffer.load(edit self, take video: Video, now: MonotonicTime) {
  claim terminates
  claim @is_at_start_of(video)

  @line_up(video)
  @switch_to_next(now)
}

// Lines up the video that `move_on` will go to, in place of any other.
pub fn Buffer.line_up(edit self, take video: Video) {
  claim terminates
  claim @next is some(next) and identical(next.video, video)
  claim every segment: Int { @next_source(segment) is none }
  claim @download?.request == (old self).own_request()

  @withdraw()
  @next = Track.new(video)
  @tries_ahead = :first_try
}

// Gives up the video that's lined up, if there is one, and cancels its download.
pub fn Buffer.withdraw(edit self) {
  claim never allocates
  claim terminates
  claim @next is none and @download?.request == (old self).own_request()

  if @is_fetching_ahead() { @abandon() }
  if @next.take() is some(next) { next.release(edit @pool) }
}

// Makes the lined-up video the current one, at its start. What's stored of it stays, and so does a
// download for it. The old one is given up, as by `load`.
pub fn Buffer.move_on(edit self, now: MonotonicTime) fails NothingLinedUp {
  claim never allocates
  claim terminates

  // It's only refused with none lined up, and then nothing changes.
  claim succeeds == (old @next is not none)
  claim if fails { identical(self, old self) }

  // What was ready is what's stored, and no slice of a segment that was stored can read it.
  claim if old @next is some(next) {
    identical(@current.video, next.video)
      and identical(@current.failures, next.failures)
      and @position() == 0s
      and @buffered() == (old self).next_ready()
      and @next is none
      and every segment: Int {
        @current.timeline.source(segment) == next.timeline.source(segment)
          and if (old @current.timeline).source(segment) is some(gone) {
            @current.timeline.source(segment)?.request_id != gone.request_id
          }
      }
  }

  // Only a download ahead carries on.
  claim if succeeds and old @download is some(running) {
    if running.role is :next {
      @own_request() == running.request and @download?.started == running.started
    } else {
      @download is none
    }
  }

  if @next is none { fail NothingLinedUp {} }
  @switch_to_next(now)
}

// Says what the downloader should do now. Call it until it returns none, whenever a download ends
// and several times a second in between. Only one download runs at a time.
pub fn Buffer.next_order(edit self, now: MonotonicTime) -> Order? {
  claim never allocates
  claim terminates

  // A stored segment is only fetched again in a better quality, and while the buffer is safe.
  claim if result is some(:fetch(asked)) and not asked.is_for_next {
    if @stored_quality(asked.segment) is some(stored) {
      asked.is_upgrade and asked.quality > stored and @buffered() >= @settings.safety_level
    } else {
      not asked.is_upgrade and asked.segment == @current.timeline.run_end()
    }
  }

  // So is one of the next video, and only once all of its opening is stored.
  claim if result is some(:fetch(asked)) and asked.is_for_next and @next is some(next) {
    if next.timeline.quality(asked.segment) is some(stored) {
      asked.is_upgrade
        and asked.quality > stored
        and @buffered() >= @settings.safety_level
        and @next_ready() >= min(@settings.opening, next.video.duration())
    } else {
      not asked.is_upgrade and asked.segment == next.timeline.run_end()
    }
  }

  // A fetch says which video it's for. Only the next one's opening is fetched ahead.
  claim if result is some(:fetch(asked)) {
    asked.is_for_next == @is_fetching_ahead()
      and if asked.is_for_next {
        @next is some(next) and next.video.spans[asked.segment].start < @settings.opening
      }
  }

  // No download ahead starts or goes on while the buffer is low, and nothing else cancels one here.
  claim not (@is_low() and @is_fetching_ahead())
  claim if old @download is some(running) and running.role is :next {
    result == if @is_low() { some(Order.cancel(running.request)) } else { none }
  }

  // No two requests have the same id, so a late reply or an old slice can't pass for a new one.
  claim if result is some(:fetch(asked)) {
    old @requests_made < asked.id <= @requests_made and @download?.request == asked
  }

  // So that only one download runs at a time, the last has ended or been canceled before a fetch.
  claim match result {
    some(:fetch(_)) => (old self).unfinished_request() is none
    some(:cancel(dropped)) =>
      (old self).unfinished_request() == dropped and @unfinished_request() is none
    none => @download?.request == (old self).unfinished_request() and @to_cancel is none
  }

  // A viewer with nothing to watch is never left without a download.
  claim if result is none and @position() < @current.video.duration() and @buffered() == 0s {
    @download is not none
  }

  // Any other download isn't judged in its first 500 ms, or at all if it's in the lowest quality
  // or a fallback from that.
  claim if old @download is some(running) and running.role is :current {
    if now - running.started < 500ms
        or running.purpose is :fallback
        or (running.request.quality == 0 and not running.request.is_upgrade) {
      result is none and @is_running(running.request)
    }
  }

  // Nor is one dropped for a delay that it has ample time for, unless it's an unsafe upgrade.
  claim if old @download is some(running) and running.role is :current {
    if now - running.started < 3s
        and now - running.started
          < (@current.video.spans[running.request.segment].start - @position()) / 4
        and (not running.request.is_upgrade or @buffered() >= @settings.safety_level) {
      result is none and @is_running(running.request)
    }
  }

  @restart_ahead()
  if @download is not none { @meter.note_silence(now) }
  prove @is_low() == (old self).is_low()
  prove @current.timeline.has_whole_rest()
    == (@position() + @buffered() >= @current.video.duration())
  if @should_abandon(now) { @abandon() }
  if @to_cancel.take() is some(request) { return :cancel(request) }
  if @download is not none { return none }

  Choice { role, purpose, segment, quality } = try @outlook(now).choose(@wanted_opening())
  edit track = @track(role)
  track.use_up_fallback(segment)
  size = track.video.size(segment, quality)

  @requests_made += 1
  @has_played_since_request = false
  (is_upgrade, is_for_next) = (purpose is :upgrade, role is :next)
  request = Request { id: @requests_made, segment, quality, is_upgrade, is_for_next }
  @download = Download { request, started: now, role, purpose }
  @meter.start(size, now)
  :fetch(request)
}

// Takes a download's size in bytes, such as its Content-Length, and sets aside memory for it. If
// there's no room for it yet, the download is canceled. Call it as soon as the headers come, since
// that helps to tell the wait for a reply from the speed of its bytes.
//
// Like the calls below, it ignores a request that has ended, since a cancel can cross with a reply.
pub fn Buffer.receive_size(edit self, request: Request, length: Int, now: MonotonicTime)
    fails DownloadError {
  spec kept = (old self).chunks_kept()

  claim never allocates
  claim terminates
  claim @current.timeline.keeps_run(old @current.timeline)
    and @current.timeline.gave_up_watched_first(old @current.timeline)
  claim @gave_up_next_last(old self)
  claim if (old self).own_request() is none { @next_ready() == (old self).next_ready() }

  // A download goes on if its size is given once, and fits beside what has to be kept.
  claim if old @download is some(running) and running.request == request {
    (succeeds and @is_running(request))
      == (running.chain is none and 0 < length <= @pool.capacity() - kept * @settings.chunk_size)
  } else {
    succeeds and identical(self, old self)
  }

  // If it goes on, this is its size.
  claim every id: Int {
    @reply(id)
      == if id == request.id and @is_running(request) {
        Reply { size: length }
      } else {
        (old self).reply(id)
      }
  }

  if not @is_running(request) { return }
  role = @download?.role else return
  if @download?.chain is not none { fail @reject(:size_given_twice) }
  size = Size.of(length) else fail @reject(:bad_size)
  if size == 0 { fail @reject(:bad_size) }

  @track(role).set_size(request.segment, request.quality, size)
  if request.quality == 0 and size > @pool.capacity() { fail @reject(:larger_than_memory) }
  if size > @room(role) { return @abandon() }

  @meter.note_size(size, now)
  @make_room(@pool.chunks_for(size))
  if edit @download is some(download) { download.chain = @pool.reserve(size) }
  @replies = proof_only(@replies.with_entry(request.id, Reply { size }))
}

// Takes a download's next bytes. When the last of them arrives, the segment becomes playable, or
// replaces its older copy.
pub fn Buffer.receive(edit self, request: Request, bytes: [u8], now: MonotonicTime)
    fails DownloadError {
  spec was_running = (old self).is_running(request)
  spec was_ahead = (old self).is_fetching_ahead()
  spec reply = (old self).reply(request.id)
  spec completes = old @download is some(running)
    and running.request == request
    and running.chain is some(partial)
    and partial.written + bytes.size == partial.size

  claim never allocates
  claim terminates

  // A download's last byte stores its segment in its own video. Nothing else that's stored changes.
  claim every segment: Int {
    @current.timeline.source(segment)
      == if completes and not was_ahead and segment == request.segment {
        some(Source { request_id: request.id, quality: request.quality })
      } else {
        (old @current.timeline).source(segment)
      }
  }

  claim every segment: Int {
    @next_source(segment)
      == if completes and was_ahead and segment == request.segment {
        some(Source { request_id: request.id, quality: request.quality })
      } else {
        (old self).next_source(segment)
      }
  }

  // An upgrade of either video is counted when it completes.
  claim @totals().upgrades
    == (old self).totals().upgrades + if completes and request.is_upgrade { 1 } else { 0 }

  // Short of its last byte, a download either goes on or will be canceled.
  claim @unfinished_request() == if completes { none } else { (old self).unfinished_request() }

  // The bytes are added to their own request's reply, unless it has ended or they don't fit it.
  claim fails == (was_running and (reply.size == 0 or reply.bytes.size + bytes.size > reply.size))
  claim every id: Int {
    @reply(id)
      == if id == request.id and was_running and succeeds {
        Reply { ..reply, bytes: reply.bytes + bytes }
      } else {
        (old self).reply(id)
      }
  }

  if not @is_running(request) { return }
  edit download = @download else return
  edit chain = download.chain else fail @reject(:no_size)
  if bytes.size > chain.missing() { fail @reject(:too_many_bytes) }

  @pool.append(edit chain, bytes)
  @replies =
    proof_only(@replies.with_entry(request.id, Reply { ..reply, bytes: reply.bytes + bytes }))
  if chain.missing() == 0 {
    @meter.finish(bytes.size, now)
    @store_download(now)
  } else if bytes.is_empty() {
    @meter.note_silence(now)
  } else {
    @meter.note_bytes(bytes.size, now)
  }
}

// Says that a download broke off or timed out. The next order may ask for its segment again, so to
// back off, wait before you call this.
pub fn Buffer.report_failure(edit self, request: Request, now: MonotonicTime) {
  claim never allocates
  claim terminates

  // It ends that download, so that another can be ordered, and no other.
  claim if (old @download)?.request == request {
    @unfinished_request() is none
  } else {
    identical(self, old self)
  }

  if not @is_running(request) { return }

  // Even a quick failure is a sample, since it often means that the signal has gone.
  @meter.break_off(now)
  @count_failure()
  @discard_download()
}

fn Buffer.track(self, role: Role) -> edit Track {
  require role is :current or @next is not none

  if role is :next and edit @next is some(next) { next } else { @current }
}

fn Buffer.is_running(self, request: Request) -> Bool { @download?.request == request }

fn Buffer.is_fetching_ahead(self) -> Bool { @download?.role == Role.next }

// The running download's request, if it's for the current video.
spec fn Buffer.own_request(self) -> Request? {
  if @is_fetching_ahead() { none } else { @download?.request }
}

// Call this before anything that may end the viewer's wait. Once their segment is stored, any
// further time until `play` is a pause.
fn Buffer.count_wait(edit self, now: MonotonicTime) {
  if @buffered() == 0s { @record.extend_wait(now) }
}

// Once the rest of the video is stored, only a seek can change that. So it's enough to look before
// an order or a seek.
fn Buffer.restart_ahead(edit self) {
  if @next is not none and @current.timeline.has_whole_rest() { @tries_ahead.restart() }
}

fn Buffer.switch_to_next(edit self, now: MonotonicTime) {
  @count_wait(now)
  @record.note_jump(@position(), now)
  if not @is_fetching_ahead() { @abandon() }
  if edit @download is some(download) { download.role = :current }
  if @next.take() is some(next) { replace(edit @current, next).release(edit @pool) }
}

// Whether the running download, if there is one, should give way.
fn Buffer.should_abandon(self, now: MonotonicTime) -> Bool {
  download = @download else return false
  (choice, age) = (download.choice(), now - download.started)
  if not choice.is_judged(age) { return false }

  missing =
    download.chain?.missing() else @track(choice.role).video.size(choice.segment, choice.quality)
  left = Work.flowing_from(@meter.rest_flows_from(now), missing, now)
  @outlook(now).should_abandon(choice, left, age)
}

fn Buffer.outlook(self, now: MonotonicTime) -> Outlook {
  Settings { safety_level, full_level, .. } = @settings
  (memory, chunk_size) = (@pool.capacity(), @pool.chunk_size)
  Outlook {
    connection: @meter.connection(),
    budget: Budget { memory, chunk_size, safety_level, full_level },

    // Probes cost data, so there's no more than one while the viewer is paused.
    is_probe_due: @meter.is_stale(now) and @has_played_since_request,
    current: @current,
    position: @position(),
    buffered: @buffered(),
    has_whole_rest: @current.timeline.has_whole_rest(),
    room: @room(:current),
  }
}

// The opening to fetch ahead, unless none is lined up or that has stopped.
fn Buffer.wanted_opening(self) -> Opening? {
  track = try @next
  if @tries_ahead.is_stopped() { return none }
  Opening { track, length: @settings.opening, memory_used: @next_memory() }
}

// The bytes that a download for a video could have, once everything outside the current one's run
// has been given up. Only the current video may take the next one's segments too.
fn Buffer.room(self, role: Role) -> Int {
  outside_run = @pool.capacity() - @current.timeline.chunks_in_run() * @settings.chunk_size
  if role is :current { outside_run } else { outside_run - @next_memory() }
}

fn Buffer.next_memory(self) -> Size {
  (@next?.timeline.chunks_in_run() else 0) * @settings.chunk_size
}

// Frees chunks for the running download. The next video's go last, and never to a download ahead.
fn Buffer.make_room(edit self, chunks: Size) {
  spec kept = (old self).chunks_kept()

  proved require @download?.chain is none
  claim if chunks <= @pool.chunk_count() - kept { chunks <= @pool.free_chunks }
  claim @current.timeline.keeps_run(old @current.timeline) and @buffered() == (old self).buffered()
  claim @current.timeline.gave_up_watched_first(old @current.timeline)
  claim @gave_up_next_last(old self)

  @current.make_room(edit @pool, chunks)
  if not @is_fetching_ahead() and edit @next is some(next) {
    prove next.timeline.shares_nothing_with(@current.timeline)
    if next.shorten_run(edit @pool, chunks) { @tries_ahead.stop() }
    prove @current.timeline.is_held_by(@pool)
  }
}

// Ends the running download, which is complete, and stores it in the video that it's for.
fn Buffer.store_download(edit self, now: MonotonicTime) {
  proved require @download?.chain?.missing() == 0
  claim @unfinished_request() is none
  claim @buffered() >= (old self).buffered() and @next_ready() >= (old self).next_ready()
  claim if old @download is some(done) {
    @totals().upgrades == (old self).totals().upgrades + if done.request.is_upgrade { 1 } else { 0 }
  }

  claim if old @download is some(done) {
    every segment: Int {
      @next_source(segment)
        == if done.role is :next and segment == done.request.segment {
          some(Source { request_id: done.request.id, quality: done.request.quality })
        } else {
          (old self).next_source(segment)
        }
    }
  }

  Download { request, role, .. } = @download else return
  if role is :current { @count_wait(now) }
  if request.is_upgrade { @record.note_upgrade() }
  whole = take_chain(edit @download) else return
  source = Source { request_id: request.id, quality: request.quality }
  @track(role).store(edit @pool, request.segment, source, whole)
}

fn Buffer.reject(edit self, error: DownloadError) -> DownloadError {
  claim identical(@next?.timeline, (old @next)?.timeline)

  @count_failure()
  @abandon()
  error
}

fn Buffer.count_failure(edit self) {
  Download { request, role, .. } = @download else return
  @track(role).count_failure(request.segment, request.quality)
  if role is :next { @tries_ahead.stop() }
}

// Drops the running download, if there is one, and has the next order cancel it.
fn Buffer.abandon(edit self) {
  request = @download?.request else return
  @discard_download()
  @record.note_abandoned()
  @to_cancel = request
}

fn Buffer.discard_download(edit self) {
  if take_chain(edit @download) is some(chain) { @pool.release(chain) }
}

// Ends a download. Its chain has to be stored or released.
fn take_chain(edit running: Download?) -> Chain? {
  download = try running.take()
  take download.chain
}
