import system { FakeLog, FakeStdout }

test "the demo prints timelines, ranges and an impossible sighting" {
  var stdout = FakeStdout.new()
  code = with Console = edit stdout, Log = FakeLog.new() { main() }
  expect code == 0
  expect stdout.out.utf8_lossy() == """
    Mon         Tue         Wed         Thu         Fri    = working  ~ worn  x broken
    =====================~~~~xxxxxxxxxxxxxxxxxxxxxxxx
    ==============~~~~~~~~~~~~~~~~~~~~xxxxxxxxxxxxxxx
    =========~~~~~~~~~~~~~~===~~~~~~~~~~~~~~~~~xxxxxx
    ===~===========================~~~~xxxxxxxxxxxxxx
    ===============================~~~~~~~~~~~~~~~xxx
    ========================~~~~~~~~~~~~~~~xxxxxxxxxx

    In at least 90% of 1000 histories:
    working   5.0 to 65.3 hours, in 1 to 2 visits
    worn      4.6 to 67.9 hours, in 1 to 2 visits
    broken    3.9 to 46.7 hours, in 1 to 1 visits

    If it had run on Saturday: observations[3] is the first that no history can explain

    """
}
