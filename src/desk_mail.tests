import ./samples { address, desk, difference, finding, january }

fn mail_of(exceptions: [Finding]) -> Mail {
  compose(address("closes"), desk("oil", "true", 2), january(7), exceptions)
}

// Returns the attachment's rows as a spreadsheet reads them, with commas between the cells.
fn attached_lines(mail: Mail) -> List<Text> {
  csv.rows(mail.attachments[0].bytes.utf8_lossy(), ',').map(row => row.join(","))
}

test "a mail has a summary table, and the rows as an attachment" {
  mail = mail_of([difference("A", 10.03), difference("B", 9.955), finding("C", :missing_close)])
  expect mail.subject == "Closing prices 2027-01-07, oil: 3 exceptions"
  expect mail.text == """
    The oil desk has 3 exceptions for 2027-01-07.

    Exception                     Count
    Last sale far from the close      2
    Missing close                     1
    Total                             3

    The desk's tolerance is 2 ticks. The rows are in exceptions-2027-01-07-oil.csv.

    """
  expect mail.html is some(html) and html.text().contains("<td>Missing close</td>")
  expect mail.attachments[0].bytes.starts_with("\u{feff}")
  expect attached_lines(mail) == [
    "instrument,kind,close,last_sale,ticks,last_sale_time,tick_size,auction_time",
    "A,far_from_close,10.00,10.03,3,2027-01-07T15:59:00Z,0.01,2027-01-07T16:00:00Z",
    "B,far_from_close,10.00,9.955,-5,2027-01-07T15:59:00Z,0.01,2027-01-07T16:00:00Z",
    "C,missing_close,,,,,,",
  ]
}

test "a desk with no exceptions is told so" {
  mail = mail_of([])
  expect mail.subject == "Closing prices 2027-01-07, oil: 0 exceptions"
  expect attached_lines(mail).size == 1
}

test "a spreadsheet won't run an instrument's name, or drop its zeros" {
  lines =
    attached_lines(mail_of([finding("=1+1", :missing_close), finding("0700", :missing_close)]))
  expect lines[1].starts_with("'=1+1,") and lines[2].starts_with("'0700,")
}

test "no instrument's name can spoil the mail" (instrument: Text) {
  mail = mail_of([finding(instrument, :missing_close)])
  mail.validate()
  cells = csv.rows(mail.attachments[0].bytes.utf8_lossy(), ',')
  expect cells.size == 2 and csv.unescape_formula(cells[1][0]) == instrument
}
