import ./rig { Rig }

test "playback starts in the lowest quality, and climbs to what the connection can carry" {
  (speed, expected) =
    each((20_000, "000000"), (60_000, "011111"), (110_000, "011122"), (900_000, "022222"))
  var rig = Rig.new(6)
  rig.fetch(6, speed)
  expect rig.stored(6) == expected
}

test "the quality drops when the connection slows" {
  var rig = Rig.new(6)
  rig.fetch(3, 900_000)
  rig.fetch(3, 10_000)
  expect rig.stored(6) == "022200"
}
