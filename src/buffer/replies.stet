// The calls that pass on what a download brings.

part of playbuffer

// Takes a download's size in bytes, such as its Content-Length, and sets aside memory for it. If
// there's no room for it yet, the download is canceled. Call it as soon as the headers come, since
// that helps to tell the wait for a reply from the speed of its bytes.
//
// Like the calls below, it ignores a request that has ended, since a cancel can cross with a reply.
pub fn Buffer.receive_size(edit self, request: Request, length: Int, now: MonotonicTime)
    fails DownloadError {
  spec kept = (old self).chunks_kept()

  claim never allocates
  claim terminates
  claim @current.timeline.keeps_run(old @current.timeline)
    and @current.timeline.gave_up_watched_first(old @current.timeline)
  claim @gave_up_next_last(old self)
  claim if (old self).own_request() is none { @next_ready() == (old self).next_ready() }

  // A download goes on if its size is given once, and fits beside what has to be kept.
  claim if old @download is some(running) and running.request == request {
    (succeeds and @is_running(request))
      == (running.chain is none and 0 < length <= @pool.capacity() - kept * @settings.chunk_size)
  } else {
    succeeds and identical(self, old self)
  }

  // If it goes on, this is its size.
  claim every id: Int {
    @reply(id)
      == if id == request.id and @is_running(request) {
        Reply { size: length }
      } else {
        (old self).reply(id)
      }
  }

  if not @is_running(request) { return }
  role = @download?.role else return
  if @download?.chain is not none { fail @reject(:size_given_twice) }
  size = Size.of(length) else fail @reject(:bad_size)
  if size == 0 { fail @reject(:bad_size) }

  @track(role).set_size(request.segment, request.quality, size)
  if request.quality == 0 and size > @pool.capacity() { fail @reject(:larger_than_memory) }
  if size > @room(role) { return @abandon() }

  @meter.note_size(size, now)
  @make_room(@pool.chunks_for(size))
  if edit @download is some(download) { download.chain = @pool.reserve(size) }
  @replies = proof_only(@replies.with_entry(request.id, Reply { size }))
}

// Takes a download's next bytes. When the last of them arrives, the segment becomes playable, or
// replaces its older copy.
pub fn Buffer.receive(edit self, request: Request, bytes: [u8], now: MonotonicTime)
    fails DownloadError {
  spec was_running = (old self).is_running(request)
  spec was_ahead = (old self).is_fetching_ahead()
  spec reply = (old self).reply(request.id)
  spec completes = old @download is some(running)
    and running.request == request
    and running.chain is some(partial)
    and partial.written + bytes.size == partial.size

  claim never allocates
  claim terminates

  // A download's last byte stores its segment in its own video. Nothing else that's stored changes.
  claim every segment: Int {
    @current.timeline.source(segment)
      == if completes and not was_ahead and segment == request.segment {
        some(Source { request_id: request.id, quality: request.quality })
      } else {
        (old @current.timeline).source(segment)
      }
  }

  claim every segment: Int {
    @next_source(segment)
      == if completes and was_ahead and segment == request.segment {
        some(Source { request_id: request.id, quality: request.quality })
      } else {
        (old self).next_source(segment)
      }
  }

  // An upgrade of either video is counted when it completes.
  claim @totals().upgrades
    == (old self).totals().upgrades + if completes and request.is_upgrade { 1 } else { 0 }

  // Short of its last byte, a download either goes on or will be canceled.
  claim @unfinished_request() == if completes { none } else { (old self).unfinished_request() }

  // The bytes are added to their own request's reply, unless it has ended or they don't fit it.
  claim fails == (was_running and (reply.size == 0 or reply.bytes.size + bytes.size > reply.size))
  claim every id: Int {
    @reply(id)
      == if id == request.id and was_running and succeeds {
        Reply { ..reply, bytes: reply.bytes + bytes }
      } else {
        (old self).reply(id)
      }
  }

  if not @is_running(request) { return }
  edit download = @download else return
  edit chain = download.chain else fail @reject(:no_size)
  if bytes.size > chain.missing() { fail @reject(:too_many_bytes) }

  @pool.append(edit chain, bytes)
  @replies =
    proof_only(@replies.with_entry(request.id, Reply { ..reply, bytes: reply.bytes + bytes }))
  if chain.missing() == 0 {
    @meter.finish(bytes.size, now)
    @store_download(now)
  } else if bytes.is_empty() {
    @meter.note_silence(now)
  } else {
    @meter.note_bytes(bytes.size, now)
  }
}

// Says that a download broke off or timed out. The next order may ask for its segment again, so to
// back off, wait before you call this.
pub fn Buffer.report_failure(edit self, request: Request, now: MonotonicTime) {
  claim never allocates
  claim terminates

  // It ends that download, so that another can be ordered, and no other.
  claim if (old @download)?.request == request {
    @unfinished_request() is none
  } else {
    identical(self, old self)
  }

  if not @is_running(request) { return }

  // Even a quick failure is a sample, since it often means that the signal has gone.
  @meter.break_off(now)
  @count_failure()
  @discard_download()
}

// Ends the running download, which is complete, and stores it in the video that it's for.
fn Buffer.store_download(edit self, now: MonotonicTime) {
  proved require @download?.chain?.missing() == 0
  claim @unfinished_request() is none
  claim @buffered() >= (old self).buffered() and @next_ready() >= (old self).next_ready()
  claim if old @download is some(done) {
    @totals().upgrades == (old self).totals().upgrades + if done.request.is_upgrade { 1 } else { 0 }
  }

  claim if old @download is some(done) {
    every segment: Int {
      @next_source(segment)
        == if done.role is :next and segment == done.request.segment {
          some(Source { request_id: done.request.id, quality: done.request.quality })
        } else {
          (old self).next_source(segment)
        }
    }
  }

  Download { request, role, .. } = @download else return
  if role is :current { @count_wait(now) }
  if request.is_upgrade { @record.note_upgrade() }
  whole = take_chain(edit @download) else return
  source = Source { request_id: request.id, quality: request.quality }
  @track(role).store(edit @pool, request.segment, source, whole)
}

fn Buffer.reject(edit self, error: DownloadError) -> DownloadError {
  claim identical(@next?.timeline, (old @next)?.timeline)

  @count_failure()
  @abandon()
  error
}

fn Buffer.count_failure(edit self) {
  Download { request, role, .. } = @download else return
  @track(role).count_failure(request.segment, request.quality)
  if role is :next { @tries_ahead.stop() }
}
