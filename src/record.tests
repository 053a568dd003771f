import system { FakeDisk }
import ./samples { address, desk, difference }

with Fs, Disk, FileInfo, FileControl = FakeDisk.new()

fn open_on(day_of_month: Int) -> Record {
  io.make_folders("record")
  Record.open("record", Date.of(2027, 1, day_of_month) else panic("that's a date"))
}

fn oil() -> Desk { desk("oil", "true") }
fn oil_entry() -> Entry { Entry(oil(), Moment.epoch(), [difference("A", 11)]) }

test "a later run finds an entry, but only for the same desk and day" {
  open_on(7).add(oil_entry())
  expect open_on(7).earlier_entry(oil(), [oil()]) == oil_entry()
  expect open_on(7).earlier_entry(desk("gas", "true"), [oil()]) is none
  expect open_on(8).earlier_entry(oil(), [oil()]) is none
}

test "an entry can't be added twice, unless it was withdrawn" {
  record = open_on(7)
  record.add(oil_entry())
  expect record.add(oil_entry()) fails io.Error { reason: :exists, .. }
  record.withdraw(oil_entry())
  record.add(oil_entry())
}

test "an entry is confirmed" {
  open_on(7).confirm(oil_entry())
  expect open_on(7).earlier_entry(oil(), [oil()])?.is_confirmed == true
}

test "a desk keeps its entry if its name or its address changes" {
  open_on(7).add(oil_entry())
  changed = each(Desk { ..oil(), name: "energy" }, Desk { ..oil(), address: address("energy") })
  expect open_on(7).earlier_entry(changed, [changed]) == oil_entry()
}

test "a renamed desk keeps its entry, whatever capitals its address gains or loses" {
  open_on(7).add(Entry(Desk { ..oil(), address: address("Oil") }, Moment.epoch(), []))
  renamed = Desk { ..oil(), name: "energy", address: address(each("oil", "OIL")) }
  expect open_on(7).earlier_entry(renamed, [renamed])?.desk == "oil"
}

test "a renamed desk keeps its entry when another desk takes its old name" {
  open_on(7).add(oil_entry())
  renamed = Desk { ..oil(), name: "energy" }
  successor = Desk { ..oil(), address: address("gas") }
  expect open_on(7).earlier_entry(renamed, [successor, renamed]) == oil_entry()
}

test "two desks can share an address" {
  open_on(7).add(oil_entry())
  gas = Desk { ..oil(), name: "gas" }
  expect open_on(7).earlier_entry(gas, [oil(), gas]) is none
}

test "an exception whose price has changed wasn't in the mail" {
  expect oil_entry().mailed([difference("A", 12), difference("A", 11)]) == [difference("A", 11)]
}

test "a damaged entry isn't taken for a desk that hasn't been mailed" {
  open_on(7).add(oil_entry())
  io.save("record/2027-01-07.oil.json", "")
  expect open_on(7) fails Damaged { file_name: "2027-01-07.oil.json", .. }
}
