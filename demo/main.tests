import system { FakeLog, FakeStdout }

test "the traveler passes the station's queue, and names the missing florist" {
  var stdout = FakeStdout.new()
  code = with Console = edit stdout, Log = FakeLog.new() { main() }
  expect code == 0
  expect stdout.out.utf8_lossy() == """
    the office -> the station -> the square -> the mall -> home
      cash machine at the square: +2 min
      mailbox at the square: +1 min
      pharmacy at the mall: +7 min
    23 min in all, or 13 with no errands
    With flowers too: no reachable place offers florist

    """
}
