import system { FakeLog, FakeStdout }

test "the demo saves each change once" {
  var stdout = FakeStdout.new()
  code = with Console = edit stdout, Log = FakeLog.new() { main() }
  expect code == 0
  expect stdout.out.utf8_lossy() == """
    The feed stopped in the middle of a batch.
    Rows to save at position 3:
      ann  city=Oslo tier=gold    2027-01-01 onward
      bo   city=Kyiv tier=basic   2027-01-01 onward

    After a restart, the feed replays from its beginning.
    Rows to save at position 12:
      ann  city=Oslo tier=gold    2027-01-01 to 2027-01-05
      ann  city=Lima tier=basic   2027-01-05 onward, overwritten at 12
      bo   city=Kyiv tier=basic   2027-01-01 to 2027-01-05, deleted

    Then the log loses all but its first batch.
    The log is behind the table. Was it reset, or is the host wrong?

    """
}
