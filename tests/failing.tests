import ./rig { Rig, video_of }

const fast = 9_000_000

test "a video starts even if its best quality always comes with a bad size" {
  var rig = Rig.new(1)
  rig.fetch(1, fast)
  rig.buffer.load(video_of(1), rig.now)
  for _ in 0..5 {
    request = rig.request()
    expect request.quality == 2
    expect rig.buffer.receive_size(request, 0) fails :bad_size
    expect rig.order() == :cancel(request)
  }

  expect rig.request().quality == 1
}
