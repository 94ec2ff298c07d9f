// A fixed-memory buffer for video segments. It decides what to download and in which quality, and
// hands the player slices to show.
//
// It does no input or output, and reads no clock. You carry out its orders, pass it what arrives,
// and tell it the time.
//
// This file has the types, and what every call keeps true. Most calls are in its parts.

pub module

// Every index, sum and `require` is proved, here and in src/. Only a count could overflow, at 2^63.
must only panic explicitly

part src/buffer/playing, src/buffer/feed, src/buffer/orders, src/buffer/replies, src/buffer/room

import ./src/budget { Budget }
import ./src/chunks { Chain, Pool }
import ./src/connection { Work }
import ./src/policy { Choice, Opening, Outlook, Purpose }
import ./src/record { Record }
import ./src/speed { Meter }
import ./src/timeline { Source }
import ./src/track { Role, Track }
import ./src/tries { Tries }
import ./src/video

pub type Video = video.Video
pub type VideoError = video.VideoError
pub type Span = video.Span
pub type Quality = video.Quality
pub type Slice = timeline.Slice
pub type Pieces = chunks.Pieces
pub type Event = record.Event
pub type Change = record.Change
pub type Switch = record.Switch
pub type Totals = record.Totals

pub data Settings {
  // The bytes for video. It's rounded down to a whole number of chunks.
  memory: Size = 16 << 20,
  chunk_size: Size = 16 << 10,

  // With less than this buffered, a stall is a real risk, and no upgrade starts.
  safety_level: Duration = 8s,

  // No new segment is fetched while this much is buffered.
  full_level: Duration = 30s,

  // How many unread events are kept.
  max_events: Size = 256,

  // The next video's segments that start within this time are fetched ahead, and may be upgraded.
  opening: Duration = 4s,
}
  where 1 <= chunk_size <= memory
    and 0s <= safety_level < full_level
    and max_events >= 1
    and opening >= 0s

// One download. Pass it back with whatever arrives for it, and only to the buffer that it came
// from.
pub type Request {
  pub readonly id: Int,
  pub readonly segment: Size,
  pub readonly quality: Quality,
  pub readonly is_upgrade: Bool,
  pub readonly is_for_next: Bool,  // It's for the video that was lined up when it was ordered.
}

Request is Equal

pub type Order = fetch(Request) | cancel(Request)

// Each of these also ends the download, and nothing of it is played.
pub type DownloadError = bad_size | no_size | size_given_twice | too_many_bytes | larger_than_memory

DownloadError is Shown {
  fn text(self) -> Text {
    match self {
      :bad_size => "a segment's size has to be from 1 to 2^56 bytes"
      :no_size => "a segment's bytes arrived before its size"
      :size_given_twice => "a download's size was given twice"
      :too_many_bytes => "more bytes arrived than the segment's size"
      :larger_than_memory => "a segment's lowest quality is larger than Settings.memory"
    }
  }
}

pub type Playback = show(Slice) | waiting | ended

pub data SliceExpired {}

SliceExpired is Shown {
  fn text(self) -> Text { "the slice's segment has since been given up or replaced" }
}

pub data OutsideVideo {}

OutsideVideo is Shown {
  fn text(self) -> Text { "the position is outside the video" }
}

pub data NothingLinedUp {}

NothingLinedUp is Shown {
  fn text(self) -> Text { "no next video is lined up" }
}

type Download {
  request: Request,
  started: MonotonicTime,
  role: Role,  // The video that it's for. Moving on changes this, but not the request.
  purpose: Purpose,
  chain: Chain? = none,  // This is none until the size is known.
}
  claim @request.is_upgrade == (@purpose is :upgrade)

fn Download.choice(self) -> Choice {
  Choice { role: @role, purpose: @purpose, segment: @request.segment, quality: @request.quality }
}

// What the caller has given for one request: its size, or 0 until that's known, and its bytes.
pub spec data Reply { size: Int = 0, bytes: List<u8> = [] }

pub type Buffer {
  settings: Settings,
  pool: Pool,
  record: Record,
  current: Track,
  next: Track? = none,
  tries_ahead: Tries = :first_try,  // At fetching the next video's opening.
  meter: Meter = Meter.new(),
  download: Download? = none,
  to_cancel: Request? = none,  // A download that was dropped, but that the caller is still running.
  requests_made: Int = 0,
  has_played_since_request: Bool = false,
  replies: ProofOnly<SpecMap<Int, Reply>> = proof_only(SpecMap<Int, Reply>()),  // By request id.
}
  // Nothing else moves the viewer, so each slice starts where the last one ended.
  claim every pub method except [play, seek, load, move_on] { @position() == (old self).position() }

  // The segment that's being shown is never downloaded, replaced or given up.
  claim if @download is some(download) and download.role is :current {
    not @current.timeline.is_showing(download.request.segment)
  }
  claim every pub method except [load, move_on] {
    if (old @current.timeline).is_mid_segment() {
      @current.timeline.source(old @current.timeline.current)
        == (old @current.timeline).source(old @current.timeline.current)
    }
  }

  // The current video keeps its segments and qualities, and its download is for one of them.
  claim every pub method except [load, move_on] {
    @current.video.spans == old @current.video.spans
      and @current.video.bitrates == old @current.video.bitrates
  }
  claim if @download is some(download) and download.role is :current {
    @current.video.has(download.request.segment, download.request.quality)
  }

  // A download ahead is for the first missing segment of the video that's lined up, or improves one
  // that's stored.
  claim if @download is some(download) and download.role is :next {
    @next is some(next)
      and next.video.has(download.request.segment, download.request.quality)
      and next.video.spans[download.request.segment].start < @settings.opening
      and download.request.is_for_next
      and if next.timeline.quality(download.request.segment) is some(stored) {
        download.request.is_upgrade and download.request.quality > stored
      } else {
        not download.request.is_upgrade and download.request.segment == next.timeline.run_end()
      }
  }

  // The next video is stored from its start, with no gap and nothing beyond the opening.
  claim if @next is some(next) { next.is_unwatched() and next.has_only(@settings.opening) }

  // Only moving on makes a download ahead the current video's.
  claim every pub method except [move_on] {
    if old @download is some(running) and @is_running(running.request) {
      @download?.role == running.role
    }
  }

  // The video that's lined up stays so until the app says otherwise.
  claim every pub method except [line_up, withdraw, load, move_on] {
    @next?.video.spans == (old @next)?.video.spans
      and @next?.video.bitrates == (old @next)?.video.bitrates
  }

  // The meter has counted just the download's bytes, so it can't overflow.
  claim if @download is some(download) { @meter.received() == download.so_far().bytes.size }

  // The pool is the memory that was given, less any part of a chunk.
  claim @pool.chunk_size == @settings.chunk_size
  claim @pool.capacity() <= @settings.memory < @pool.capacity() + @settings.chunk_size
  claim every pub method { @settings == old @settings }

  // Each chunk is in just one place: a segment of either video, the download or the free chain.
  claim @current.timeline.accounts_for(@pool, @next_chunks() + (@download?.chain?.chunks else 0))
  claim if @next is some(next) {
    next.timeline.is_held_by(@pool) and @current.timeline.shares_nothing_with(next.timeline)
  }
  claim if @download is some(download) and download.chain is some(chain) {
    @pool.holds(chain)
      and @current.timeline.is_apart_from(chain)
      and if @next is some(next) { next.timeline.is_apart_from(chain) }
  }

  // A stored segment is the whole of one reply, and the download has all of its own so far.
  claim every segment: Int {
    if @current.timeline.source(segment) is some(source) {
      @reply(source.request_id).is_whole(@current.timeline.contents(segment))
        and source.request_id <= @requests_made
        and source.request_id != @download?.request.id
    }
  }
  claim every segment: Int {
    if @next is some(next) and next.timeline.source(segment) is some(source) {
      @reply(source.request_id).is_whole(next.timeline.contents(segment))
        and source.request_id <= @requests_made
        and source.request_id != @download?.request.id
        and source.request_id != @current.timeline.source(segment)?.request_id
    }
  }
  claim if @download is some(download) {
    download.request.id == @requests_made and @reply(download.request.id) == download.so_far()
  }
  claim every pub method except [receive_size, receive] { @replies == old @replies }

  // Ids only go up, so a new request has no reply yet.
  claim every pub method { @requests_made >= old @requests_made }
  claim every id: Int { id <= @requests_made or @reply(id) == Reply {} }

  // The buffer only drains when the viewer moves.
  claim every pub method except [play, seek, load, move_on] { @buffered() >= (old self).buffered() }

  // Less of the next video is only ever ready because the current one's download took its memory,
  // or it's no longer lined up. So an upgrade of it loses nothing, however it ends.
  claim every pub method except [receive_size, line_up, withdraw, load, move_on] {
    @next_ready() >= (old self).next_ready()
  }

  // A cancel comes before the next fetch, so it can't be overwritten by another.
  claim @download is none or @to_cancel is none

  // A download that the buffer drops is always canceled. `next_order` and `receive` say so
  // themselves, and `report_failure` is told of one that has already ended.
  claim every pub method except [next_order, receive, report_failure] {
    @unfinished_request() == (old self).unfinished_request()
  }

  // No total ever goes down, even if the caller's clock does.
  claim every pub method { @totals().is_at_least((old self).totals()) }

  // No stall or stalled time is recorded while there's something to watch.
  claim every pub method {
    if (old self).buffered() > 0s {
      @totals().stalls == (old self).totals().stalls
        and @totals().stalled_for == (old self).totals().stalled_for
    }
  }

  // The exceptions have their own claims about what's stored, or start another video.
  claim every pub method except [receive_size, receive, load, move_on] {
    every segment: Int {
      @current.timeline.source(segment) == (old @current.timeline).source(segment)
    }
  }
  claim every pub method except [receive_size, receive, line_up, withdraw, load, move_on] {
    every segment: Int { @next_source(segment) == (old self).next_source(segment) }
  }

// Whether this is the video, with the viewer at its start and nothing of it stored or on its way.
pub spec fn Buffer.is_at_start_of(self, video: Video) -> Bool {
  identical(@current.video, video)
    and @position() == 0s
    and @download is none
    and @next is none
    and every segment: Int { @stored_quality(segment) is none }
}

// The download that the caller has been told to fetch, and hasn't ended or been told to cancel.
pub spec fn Buffer.unfinished_request(self) -> Request? { @download?.request else @to_cancel }

// The download that a segment of the lined-up video came from, if it's stored.
spec fn Buffer.next_source(self, segment: Int) -> Source? { @next?.timeline.source(segment) }

spec fn Buffer.next_chunks(self) -> Int { @next?.timeline.chunks_stored() else 0 }

// What has been accepted for the request with this id.
pub spec fn Buffer.reply(self, id: Int) -> Reply { @replies.get(id) else Reply {} }

// Whether these are the reply's bytes, and none is missing.
pub spec fn Reply.is_whole(self, bytes: [u8]) -> Bool { @bytes == bytes and @size == bytes.size }

spec fn Download.so_far(self) -> Reply {
  if @chain is some(chain) { Reply { size: chain.size, bytes: chain.contents } } else { Reply {} }
}

// Allocates all the memory that the buffer will use for this video.
pub fn Buffer.new(take video: Video, settings: Settings = Settings {}) -> Buffer {
  claim terminates
  claim result.settings == settings and result.is_at_start_of(video)

  pool = Pool.new(settings.memory / settings.chunk_size, settings.chunk_size)
  record = Record.new(settings.max_events)
  Buffer { settings, pool, record, current: Track.new(video) }
}

// How much of the video has been handed to the player.
pub fn Buffer.position(self) -> Duration {
  // Other claims use this reader and the next two, and wouldn't notice a slip in one of them.
  claim result == @current.timeline.position

  @current.timeline.position
}

// How long playback could go on without another download.
pub fn Buffer.buffered(self) -> Duration {
  claim terminates
  claim result == @current.timeline.buffered()

  @current.timeline.buffered()
}

// The quality that a segment is stored in, or none if no complete copy of it is.
pub fn Buffer.stored_quality(self, segment: Int) -> Quality? {
  claim result == @current.timeline.source(segment)?.quality

  @current.timeline.quality(segment)
}

// How much of the lined-up video could be played at once after `move_on`.
pub fn Buffer.next_ready(self) -> Duration {
  claim terminates

  @next?.timeline.buffered() else 0s
}

pub fn Buffer.totals(self) -> Totals { @record.totals }

// Removes and returns the oldest unread event.
pub fn Buffer.next_event(edit self) -> Event? {
  claim never allocates
  claim terminates

  @record.next_event()
}

fn Buffer.track(self, role: Role) -> edit Track {
  require role is :current or @next is not none

  if role is :next and edit @next is some(next) { next } else { @current }
}

fn Buffer.is_running(self, request: Request) -> Bool { @download?.request == request }

fn Buffer.is_fetching_ahead(self) -> Bool { @download?.role == Role.next }

// The running download's request, if it's for the current video.
spec fn Buffer.own_request(self) -> Request? {
  if @is_fetching_ahead() { none } else { @download?.request }
}

// Drops the running download, if there is one, and has the next order cancel it.
fn Buffer.abandon(edit self) {
  request = @download?.request else return
  @discard_download()
  @record.note_abandoned()
  @to_cancel = request
}

fn Buffer.discard_download(edit self) {
  if take_chain(edit @download) is some(chain) { @pool.release(chain) }
}

// Ends a download. Its chain has to be stored or released.
fn take_chain(edit running: Download?) -> Chain? {
  download = try running.take()
  take download.chain
}
