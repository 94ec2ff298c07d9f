fn waits_of(all: [Duration]) -> Waits {
  var waits = Waits.new()
  for wait in all { waits.add(wait) }
  waits
}

test "the usual wait is the middle of the last five, or the shorter of two" (picks: List<u8>) {
  all = picks.map(pick => Int(pick) * 10ms)
  recent = all.last_items(5).sorted()
  expect waits_of(all).usual() == if all.is_empty() { 0s } else { recent[(recent.size - 1) / 2] }
}

test "one stretched wait doesn't raise the usual one, wherever it comes" {
  var all = List.filled(each(2..=7), 600ms)
  all[each(0..all.size)] = 20s
  expect waits_of(all).usual() == 600ms
}

test "a reply is overdue after twice the usual wait and 500 ms" {
  (usual, limit) = each((0s, 500ms), (600ms, 1.7s))
  waits = waits_of([usual])
  expect waits.is_overdue(limit) and not waits.is_overdue(limit - 1us)
}
