import system { FakeLog, FakeStdout }

test "the ride stalls only in the tunnel, and ends in the best quality" {
  var stdout = FakeStdout.new()
  code = with Console = edit stdout, Log = FakeLog.new() { main() }
  output = stdout.out.utf8_lossy()
  expect code == 0
  expect output.contains("44s 9000 kbit/s  01122200000000|00000000000.....\n")
  expect output.contains("56s 9000 kbit/s  01122200000000001333|3333333333\n")
  expect output.contains("Stalls: 1, for 14.58s. Switches: 5.\nUpgrades: 15. Abandoned: 1.\n")
}
