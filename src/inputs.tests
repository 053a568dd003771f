// The mistakes in a close or a print that stop the whole command.
import server/scenarios
import ./harness { example_closes, example_prints, expect_refused, with_example }

with scenarios

test "a mistake in the closes file stops the run" {
  with_example(() => {
    (ending, option) = each(("\n", ""), ("", "--accept-incomplete"))
    for (row, message) in [
      ("ACME,,,", "line 7: ACME is listed twice"),
      ("NEW,1,,2027-01-07T16:00:00Z", "line 7: a close needs a tick_size"),
      ("NEW,1,0.01,", "line 7: a close needs an auction_time"),
      (
        "NEW,1,0,2027-01-07T16:00:00Z",
        "line 7: tick_size: must be more than 0 and at most 10000000000",
      ),
      ("NEW,1,0.01,16:00", "line 7: auction_time must be a time such as 2027-01-07T16:00:00-05:00"),
      (
        "NEW,1,0.01,2027-01-06T16:00:00Z",
        "line 7: the auction at 2027-01-06T16:00:00Z isn't on the trading day, 2027-01-07",
      ),
    ] {
      expect_refused("closes.csv", example_closes + row + ending, message, [option])
    }
  })
}

test "a mistake in the prints file stops the run" {
  with_example(() => {
    (ending, option) = each(("\n", ""), ("", "--accept-incomplete"))
    expect_refused("prints.csv", "", "the file is empty", ["--accept-incomplete"])
    expect_refused("prints.csv", "instrument,price\n", "the header has no column named time")
    for (row, message) in [
      ("ACME,2027-01-07T15:", "line 8: a row has a different number of cells than the header"),
      (",2027-01-07T15:00:00Z,1", "line 8: instrument: can't be blank"),
      (
        "ACME,2027-01-07T15:00:00,1",
        "line 8: time: must be a date and time, such as 2026-01-02T03:04:05Z",
      ),
      (
        "ACME,2027-01-07T15:00:00Z,",
        "line 8: price: is empty, but must be a number with at most 8 decimal places",
      ),
      (
        "ACME,2027-01-07T15:00:00Z,1.000000001",
        "line 8: price: must be a number with at most 8 decimal places",
      ),
      (
        "ACME,2027-01-07T15:00:00Z,10000000001",
        "line 8: price: must be -10000000000 to 10000000000",
      ),
    ] {
      expect_refused("prints.csv", example_prints + row + ending, message, [option])
    }
  })
}
