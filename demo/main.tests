import system { FakeLog, FakeStdout }

test "the demo accounts for a year of leave" {
  var stdout = FakeStdout.new()
  code = with Console = edit stdout, Log = FakeLog.new() { main() }
  expect code == 0
  expect stdout.out.utf8_lossy() == """
    Used: 3 days good through 2027-03-31, 4 days good through 2027-12-31
    Lapsed: 2 days good through 2027-03-31
    Remaining: 16 days good through 2027-12-31, 2 days to keep
    Free to take on 2027-05-03: 5 of 16 usable days
    Taking 6 would leave 2027-12-20 short by 1
    An offer to swap it all for 25 days good through 2027-09-30:
      incomparable
      it wouldn't cover 18 days on 2027-10-01
    Free to take if 4 days are needed on 2028-01-10: 1
    Reminder on 2027-12-01, if December's trip is called off:
      Take 3 days today, or lose 3 at New Year
    After January's trip, if that's ignored:
      On 2028-01-01: 5 days carried, 3 lost
      Used: 8 days good through 2027-12-31, 4 days good through 2028-03-31
      Lapsed: 3 days good through 2027-12-31
      Remaining: 1 day good through 2028-03-31, 2 days to keep

    """
}
