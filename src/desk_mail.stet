// A desk's mail: a summary table, and its exceptions as a CSV attachment.
import csv
import markup
import smtp { Address, Attachment, Mail, Mailbox }
import time { Date }
import unicode
import ./desks { Desk }
import ./findings { Finding, Kind }
import ./prices

// A desk with no exceptions gets a mail too, so that silence never means that all is well.
pub fn compose(sender: Address, desk: Desk, day: Date, exceptions: [Finding]) -> Mail {
  claim result.to is [only] and only.address == desk.address
  claim result.cc.is_empty() and result.bcc.is_empty()
  claim result.attachments is [attached] and lists(attached.bytes, exceptions)

  count = exceptions.size.with_noun("exception", "exceptions")
  file_name = "exceptions-{day}-{desk.name}.csv"
  opening = "The {desk.name} desk has {count} for {day}."
  tolerance = desk.tolerance.with_noun("tick", "ticks")
  closing = "The desk's tolerance is {tolerance}. The rows are in {file_name}."
  summary = summarize(exceptions)
  Mail {
    sender: Mailbox { name: "Closing Price Reconciler", address: sender },
    to: [Mailbox { name: "", address: desk.address }],
    subject: "Closing prices {day}, {desk.name}: {count}",
    text: "{opening}\n\n{text_table(summary)}\n{closing}\n",
    html: html_body(opening, summary, closing),
    attachments: [
      Attachment {
        name: file_name,
        media_type: "text/csv",
        bytes: csv_file(exceptions).into_bytes(),
      },
    ],
  }
}

data SummaryRow { title: Str, count: Int }

// Kinds with no exceptions are left out, since the desk's rule may not ask for them.
fn summarize(exceptions: [Finding]) -> List<SummaryRow> {
  counts = Kind.all.map(kind => {
    SummaryRow { title: kind.title, count: exceptions.count(finding => finding.kind == kind) }
  })

  counts.filter(row => row.count > 0) + [SummaryRow { title: "Total", count: exceptions.size }]
}

fn text_table(summary: [SummaryRow]) -> Text {
  var cells: List<List<Text>> = [["Exception", "Count"]]
  for row in summary { cells.push([row.title, "{row.count}"]) }
  unicode.format_table(cells, [:left, :right])
}

// Most mail programs show plain text in a font that doesn't line columns up.
fn html_body(opening: Str, summary: [SummaryRow], closing: Str) -> Html {
  var table_rows = List<Html>()
  for row in summary {
    table_rows.push("<tr><td>{row.title}</td><td align='right'>{row.count}</td></tr>")
  }

  """
    <p>{opening}</p>
    <table border="1" cellpadding="4" cellspacing="0">
    <tr><th align="left">Exception</th><th align="right">Count</th></tr>
    {table_rows}
    </table>
    <p>{closing}</p>
    """
}

const byte_order_mark = "\u{feff}"  // Excel needs this to read a file as UTF-8.

// The file reads back as a header and then a row for each exception, with nothing else.
spec fn lists(file: [u8], exceptions: [Finding]) -> Bool {
  file.starts_with(byte_order_mark)
    and csv.is_written_table(file[byte_order_mark.size..], attached_table(exceptions), ',', true)
}

fn csv_file(exceptions: [Finding]) -> Text {
  claim lists(result, exceptions)

  table = attached_table(exceptions)
  var writer = csv.Writer.for_people(',', [:words])
  for at, row in table {
    // What's written so far reads back as the rows that are done.
    invariant csv.is_written_table(writer.pending_text(), table[..at], ',', true)

    spec before = writer
    writer.write_row(row)
    proof csv.written_table_grows(writer.pending_text(), before.pending_text(), table, at, before)
  }

  "{byte_order_mark}{writer.take_text()}"
}

fn attached_table(exceptions: [Finding]) -> List<List<Text>> {
  claim result.size == exceptions.size + 1 and every row in result { row.size == 8 }
  claim every at, finding in exceptions { finding.cells().is_prefix_of(result[at + 1]) }

  [findings.column_names + ["tick_size", "auction_time"]] + exceptions.map(finding => {
    tick_size = finding.official.map(official => prices.format(official.tick_size)) else ""
    auction_time = finding.auction.map(auction => "{auction}") else ""
    finding.cells() + [tick_size, auction_time]
  })
}
