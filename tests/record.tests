import playbuffer { Event, Settings, Switch, Totals }
import ./rig { Rig, faster, roomy, slow }

test "the wait for the first picture isn't a stall, and nor is the end" {
  var rig = Rig.new(1)
  expect rig.play(1s) is none
  rig.fetch(1, slow)
  rig.watch(2s)
  expect rig.buffer.play(1s, rig.now) is :ended

  expect rig.buffer.next_event() == Event { time: rig.now, position: 0s, change: :started(1s) }
  expect rig.buffer.next_event() is none and rig.buffer.totals() == Totals {}
}

test "a stall is recorded once, with its length, and a switch across it is noticed" {
  var rig = Rig.new(2)
  rig.fetch(1, 200_000)
  rig.watch(2s)
  for _ in 0..4 {
    expect rig.play(1s) is none
    rig.now += 1s
  }

  expect rig.buffer.totals() == Totals { stalls: 1, stalled_for: 3s }
  rig.fetch(1, 64_000)
  rig.watch(2s)
  expect rig.changes() == [
    (0s, :started(0s)),
    (2s, :stalled),
    (2s, :resumed(5s)),
    (2s, :switched(Switch { before: 0, after: 1 })),
  ]

  expect rig.buffer.totals() == Totals { stalls: 1, stalled_for: 5s, switches: 1 }
}

test "when nobody reads the events, the oldest are lost and the totals are still right" {
  var rig = Rig.new(4, Settings { ..roomy, max_events: 3 })
  for _ in 0..4 {
    rig.fetch(1, slow)
    rig.watch(2s)
    expect rig.play(1s) is none
  }

  expect rig.changes() == [(4s, :resumed(1s)), (6s, :stalled), (6s, :resumed(1s))]
  expect rig.buffer.totals() == Totals { stalls: 3, stalled_for: 3s, events_lost: 4 }
}

test "upgrades count once they're complete, and abandoned downloads count too" {
  var rig = Rig.new(10)
  rig.fetch(10, slow)
  rig.watch(1s)
  rig.now += 4s
  rig.fetch(2, faster)
  upgrade = rig.request()
  expect rig.trickle(upgrade, 0, 2s) == :cancel(upgrade)
  expect rig.buffer.totals() == Totals { upgrades: 2, abandoned: 1 }
}

test "a stall doesn't shrink when a call's time is earlier than the one before" {
  var rig = Rig.new(2)
  rig.fetch(1, slow)
  rig.watch(2s)
  expect rig.play(1s) is none
  rig.now += 3s
  expect rig.play(1s) is none

  rig.now -= each(2s, 4s)
  expect rig.play(1s) is none
  expect rig.buffer.totals().stalled_for == 3s
  rig.fetch(1, slow)
  rig.watch(1s)
  expect rig.changes().last() == (2s, :resumed(3s)) and rig.buffer.totals().stalled_for == 3s
}

test "a viewer who pauses during a stall is only stalled until the segment arrives" {
  var rig = Rig.new(3)
  rig.fetch(1, slow)
  rig.watch(2s)
  expect rig.play(1s) is none
  rig.fetch(2, slow)
  rig.now += 10m
  rig.watch(1s)
  expect rig.buffer.totals().stalled_for == 1s
  expect rig.changes().last() == (2s, :resumed(1s))
}
