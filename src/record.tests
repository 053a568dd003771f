import system { FakeDisk }
import ./samples { address, desk, difference, january, oil, oil_entry, open_record }

with Fs, Disk, FileInfo, FileControl = FakeDisk.new()

test "a later run finds an entry, but only for the same desk and day" {
  open_record().add(oil_entry())
  expect open_record().earlier_entry(oil(), [oil()]) == oil_entry()
  expect open_record().earlier_entry(desk("gas", "true"), [oil()]) is none
  expect open_record(january(8)).earlier_entry(oil(), [oil()]) is none
}

test "an entry can't be added twice, unless it was withdrawn" {
  record = open_record()
  record.add(oil_entry())
  expect record.add(oil_entry()) fails io.Error { reason: :exists, .. }
  record.withdraw(oil_entry())
  record.add(oil_entry())
}

test "an entry is confirmed" {
  open_record().confirm(oil_entry())
  expect open_record().earlier_entry(oil(), [oil()])?.is_confirmed == true
}

test "a desk keeps its entry if its name or its address changes" {
  open_record().add(oil_entry())
  changed = each(Desk { ..oil(), name: "energy" }, Desk { ..oil(), address: address("energy") })
  expect open_record().earlier_entry(changed, [changed]) == oil_entry()
}

test "a renamed desk keeps its entry, whatever capitals its address gains or loses" {
  open_record().add(Entry(Desk { ..oil(), address: address("Oil") }, Moment.epoch(), []))
  renamed = Desk { ..oil(), name: "energy", address: address(each("oil", "OIL")) }
  expect open_record().earlier_entry(renamed, [renamed])?.desk == "oil"
}

test "a renamed desk keeps its entry when another desk takes its old name" {
  open_record().add(oil_entry())
  renamed = Desk { ..oil(), name: "energy" }
  successor = Desk { ..oil(), address: address("gas") }
  expect open_record().earlier_entry(renamed, [successor, renamed]) == oil_entry()
}

test "two desks can share an address" {
  open_record().add(oil_entry())
  gas = Desk { ..oil(), name: "gas" }
  expect open_record().earlier_entry(gas, [oil(), gas]) is none
}

test "an exception whose price has changed wasn't in the mail" {
  expect oil_entry().mailed([difference("A", 12), difference("A", 11)]) == [difference("A", 11)]
}

test "a damaged entry isn't taken for a desk that hasn't been mailed" {
  open_record().add(oil_entry())
  io.save("record/2027-01-07.oil.json", "")
  expect open_record() fails Damaged { file_name: "2027-01-07.oil.json", .. }
}
