import system { FakeLog, FakeStdout }

test "the ride stalls only in the tunnel, reaches the best quality and swipes with no wait" {
  var stdout = FakeStdout.new()
  code = with Console = edit stdout, Log = FakeLog.new() { main() }
  output = stdout.out.utf8_lossy()
  expect code == 0
  expect output.contains("44s 9000 kbit/s  01122200000000|000000000.......  next: 4s\n")
  expect output.contains("56s 9000 kbit/s  01122200000000002333|3333333333  next: 4s\n")
  expect output.contains("swiped, with 4s ready\n{" ".repeat(60)}started after 0s\n")
  expect output.contains("66s 9000 kbit/s  |333..\n")
  expect output.contains("Stalls: 1, for 14.58s. Switches: 5.\nUpgrades: 15. Abandoned: 1.\n")
}
