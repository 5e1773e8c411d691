import system { FakeLog, FakeStdout }

test "the demo hires Cedar, sells on Friday and buys the sloop unseen" {
  var stdout = FakeStdout.new()
  code = with Console = edit stdout, Log = FakeLog.new() { main() }
  expect code == 0
  expect stdout.out.utf8_lossy() == """
    Hiring a roofer
      Threshold of Alder: -2080
      Threshold of Birch: -1740
      Threshold of Cedar: -1950
      Expected net gain: -1980.00
      Chance of Alder: 3/8
      Chance of Birch: 1/4
      Chance of Cedar: 3/8
      Chance of walking away: 0
      Birch quotes -2600
      Cedar quotes -2080
      Hire Cedar
    Selling a car
      Take 4470 or more from Monday's buyer
      Don't meet Tuesday's buyer
      Take 4000 or more from Friday's buyer
      Expected net gain: 4622.50
      Chance of Monday's buyer: 1/4
      Chance of Tuesday's buyer: 0
      Chance of Friday's buyer: 3/8
      Chance of walking away: 3/8
      Monday's buyer bids 4400
      Friday's buyer bids 5000
      Sell to Friday's buyer
    Buying a boat
      Expected net gain: 1400.00
      Chance of the sloop: 3/4
      Chance of the ketch: 1/4
      Chance of walking away: 0
      Chance of the sloop with no survey: 1/2
      The survey values the ketch at 200
      Buy the sloop unseen, as it averages 1300

    """
}
