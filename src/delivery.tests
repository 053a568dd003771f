import system { FakeDisk }
import ./samples { difference, oil, oil_entry, open_record }

with Fs, Disk, FileInfo, FileControl = FakeDisk.new()

// Returns the desk's entry as the next run finds it.
fn entry_left() -> Entry? { open_record().earlier_entry(oil(), [oil()]) }

fn settle_saved_entry(verdict: error.Verdict<Text>) -> Status {
  record = open_record()
  record.add(oil_entry())
  settle(record, oil_entry(), :saved, verdict)
}

test "the entry of a mail that the relay took is confirmed" {
  expect settle_saved_entry(:done("id")) is :sent
  expect entry_left()?.is_confirmed == true
}

test "the entry of a mail that the relay is known to lack is withdrawn" {
  e = error.unavailable("try later")
  expect settle_saved_entry(each(:retry(e), :busy(e), :give_up(e, none))) is :not_sent(_)
    | :relay_unusable(_)
  expect entry_left() is none
}

// No relay in the other tests gives the first three of these verdicts, but their type allows them.
test "the entry of a mail that may have gone is kept, even if the verdict is to try again" {
  e = error.unavailable("try later").as_partly_done()
  expect settle_saved_entry(each(:retry(e), :busy(e), :give_up(e, none), :outcome_unknown(e)))
    is :unconfirmed(_)
  expect entry_left() == oil_entry()
}

test "a try that failed before its entry was saved leaves another run's entry alone" {
  open_record().add(oil_entry())
  expect settle(open_record(), oil_entry(), :not_tried, :retry(error.unavailable("try later")))
    is :not_sent(_)
  expect entry_left() == oil_entry()
}

test "a mail whose entry couldn't be confirmed reached its desk, but the run isn't complete" {
  outcome = new_outcome(oil(), [difference("A", 11)], :sent_but_not_recorded("the disk is full"))
  expect outcome.missed() == 0 and not outcome.is_complete()
}
