import playbuffer { NothingLinedUp, SliceExpired, Totals }
import ./rig { Rig, body, slow }
import ./videos { video_of }

test "moving on starts the next video, and gives up the old one and its download" {
  var rig = Rig.new(9)
  rig.fetch(2, slow)
  :show(old_slice) = rig.buffer.play(1s, rig.now) else panic("expected a slice")
  unfinished = rig.request()
  rig.buffer.line_up(video_of(1))
  expect rig.order() is none and rig.stored(2) == "00" and rig.buffer.position() == 1s

  rig.buffer.move_on(rig.now)
  expect rig.stored(2) == ".." and rig.buffer.position() == 0s
  expect rig.order() == :cancel(unfinished)
  first = rig.fetch(1, slow)[0]
  expect rig.buffer.segment_bytes(old_slice) fails SliceExpired {}
  expect rig.play(2s)?.bytes == body(first, 2_000)
  expect rig.buffer.play(1s, rig.now) is :ended
}

type Ending = withdraw | load | move_on

test "moving on with none lined up is refused, and changes nothing" {
  var rig = Rig.new(3)
  if each<Ending?>(none, :withdraw, :load, :move_on) is some(ending) {
    rig.buffer.line_up(video_of(3))
    match ending {
      :withdraw => rig.buffer.withdraw()
      :load => rig.buffer.load(video_of(3), rig.now)
      :move_on => rig.buffer.move_on(rig.now)
    }
  }

  rig.fetch(1, slow)
  rig.watch(2s)
  request = rig.request()
  expect rig.play(1s) is none
  expect rig.buffer.move_on(rig.now) fails NothingLinedUp {}

  rig.deliver(request, slow)
  rig.watch(1s)
  expect rig.changes() == [(0s, :started(0s)), (2s, :stalled), (2s, :resumed(1s))]
}

test "moving on during a stall ends it, and the wait that follows isn't one" {
  var rig = Rig.new(3)
  rig.fetch(1, slow)
  rig.watch(2s)
  rig.buffer.line_up(video_of(1))
  expect rig.play(1s) is none
  rig.now += 3s
  rig.buffer.move_on(rig.now)
  expect rig.play(1s) is none

  expect rig.changes() == [(0s, :started(0s)), (2s, :stalled), (2s, :left_stall(3s))]
  expect rig.buffer.totals() == Totals { stalls: 1, stalled_for: 3s }
}
