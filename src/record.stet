// The record of how playback went: the latest events in a fixed ring, and totals that miss nothing.

import ./video { Quality }

// Each Duration is how long the viewer waited for their segment. The wait for the first picture of
// a video, or after a seek, isn't a stall. `left_stall` means that they gave up, and went to
// another place or video.
pub type Change =
  | started(Duration)
  | stalled
  | resumed(Duration)
  | left_stall(Duration)
  | switched(Switch)

pub data Switch { before: Quality, after: Quality }

pub data Event { time: MonotonicTime, position: Duration, change: Change }

pub data Totals {
  stalls: Int = 0,
  stalled_for: Duration = 0s,  // This includes a stall that's still going on.
  switches: Int = 0,
  upgrades: Int = 0,     // The replacements that were completed.
  abandoned: Int = 0,    // The downloads that the buffer canceled.
  events_lost: Int = 0,  // The events that were overwritten before anyone read them.
}

pub spec fn Totals.is_at_least(self, before: Totals) -> Bool {
  @stalls >= before.stalls
    and @stalled_for >= before.stalled_for
    and @switches >= before.switches
    and @upgrades >= before.upgrades
    and @abandoned >= before.abandoned
    and @events_lost >= before.events_lost
}

// `starting` has a wait once the player has asked for a slice.
type Phase = starting(Wait?) | playing(Quality) | stalled(Stall)

data Stall { quality: Quality, wait: Wait }

data Wait { since: MonotonicTime, length: Duration = 0s }

fn Wait.extended_to(self, now: MonotonicTime) -> Wait {
  Wait { ..self, length: max(now - @since, @length) }
}

pub type Record {
  pub readonly totals: Totals = Totals {},
  phase: Phase = :starting(none),
  events: List<Event?>,
  oldest: Size = 0,
  unread: Size = 0,
} where oldest < events.size and unread <= events.size

pub fn Record.new(capacity: Size) -> Record {
  require capacity > 0

  Record { events: List<Event?>.filled(capacity, none) }
}

pub fn Record.next_event(edit self) -> Event? {
  if @unread == 0 { return none }
  event = @events[@oldest]
  @oldest = (@oldest + 1) % @events.size
  @unread -= 1
  event
}

// The player asked for a slice, and there was none.
pub fn Record.note_wait(edit self, position: Duration, now: MonotonicTime) {
  match @phase {
    :starting(none) => @phase = :starting(Wait { since: now })
    :playing(quality) => {
      @phase = :stalled(Stall { quality, wait: Wait { since: now } })
      @totals.stalls += 1
      @add(now, position, :stalled)
    }
    :starting(some(_)) | :stalled(_) => @extend_wait(now)
  }
}

// The viewer's segment has been missing until now, so any wait for it has lasted that long.
pub fn Record.extend_wait(edit self, now: MonotonicTime) {
  match @phase {
    :starting(wait) => @phase = :starting(wait?.extended_to(now))
    :playing(_) => {}
    :stalled(stall) => {
      wait = stall.wait.extended_to(now)
      @totals.stalled_for += wait.length - stall.wait.length
      @phase = :stalled(Stall { ..stall, wait })
    }
  }
}

// The player was given a slice that starts at `position`.
pub fn Record.note_slice(edit self, position: Duration, quality: Quality, now: MonotonicTime) {
  before = match @phase {
    :starting(wait) => {
      @add(now, position, :started(wait?.length else 0s))
      quality
    }
    :playing(shown) => shown
    :stalled(stall) => {
      @add(now, position, :resumed(stall.wait.length))
      stall.quality
    }
  }

  if quality != before {
    @totals.switches += 1
    @add(now, position, :switched(Switch { before, after: quality }))
  }

  @phase = :playing(quality)
}

// The viewer has jumped elsewhere, which ends any stall. What they see next is a new start.
pub fn Record.note_jump(edit self, position: Duration, now: MonotonicTime) {
  if @phase is :stalled(stall) { @add(now, position, :left_stall(stall.wait.length)) }
  @phase = :starting(none)
}

pub fn Record.note_upgrade(edit self) { @totals.upgrades += 1 }

pub fn Record.note_abandoned(edit self) { @totals.abandoned += 1 }

fn Record.add(edit self, time: MonotonicTime, position: Duration, change: Change) {
  if @unread == @events.size {
    _ = @next_event()
    @totals.events_lost += 1
  }

  @events[(@oldest + @unread) % @events.size] = Event { time, position, change }
  @unread += 1
}
