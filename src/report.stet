// What the analyst is shown.
import time { Date }
import unicode
import ./delivery { Outcome, Status }
import ./desks { Firm }
import ./findings { Finding }
import ./routing { Received }
import ./tape { Counts }

pub fn text(day: Date, firm: Firm, counts: Counts?, found: [Finding], outcomes: [Outcome]) -> Text {
  // The report ends with the Unassigned section, which has each exception that no desk got.
  claim any exceptions_section(title, listed, _, _) returned section {
    title == "Unassigned" and result.ends_with(section) and every finding in found {
      listed.has(finding)
        == (routing.is_exception(firm, finding) and not has_reached(finding, outcomes))
    }
  }

  // The rest are in the Assigned section.
  claim any exceptions_section(title, listed, _, _) returned section {
    title == "Assigned" and result.contains(section) and every finding in found {
      listed.has(finding)
        == (routing.is_exception(firm, finding) and has_reached(finding, outcomes))
    }
  }

  received = outcomes.map(outcome => outcome.received)
  sections = routing.split_into_sections(firm, found, received)
  total = sections.assigned.size + sections.unassigned.size
  [
    heading(day, total, counts),
    desks_section(outcomes),
    exceptions_section(
      "Assigned",
      sections.assigned,
      "desks",
      finding => who_got(received, finding),
    ),
    exceptions_section(
      "Unassigned",
      sections.unassigned,
      "why",
      finding => why_unassigned(firm, finding),
    ),
  ].join("\n")
}

spec fn has_reached(finding: Finding, outcomes: [Outcome]) -> Bool {
  any outcome in outcomes { outcome.received.exceptions.has(finding) }
}

fn heading(day: Date, exceptions: Int, counts: Counts?) -> Text {
  title = "Closing prices for {day}: {exceptions.with_noun("exception", "exceptions")}\n"
  Counts { trades, cancelled, corrected, excluded } = counts else return title
  "{title}Trades: {trades}, cancelled: {cancelled}, corrected: {corrected}, excluded: {excluded}\n"
}

fn desks_section(outcomes: [Outcome]) -> Text {
  var rows: List<List<Text>> = [["desk", "exceptions", "missed", "mail"]]
  for outcome in outcomes {
    Outcome { status, owed, received } = outcome
    rows.push([received.desk, "{owed.size}", "{outcome.missed()}", describe(status)])
  }

  unicode.format_table(rows, [:left, :right, :right])
}

fn describe(status: Status) -> Text {
  match status {
    :sent => "sent"
    :sent_but_not_recorded(why) => "sent, but a rerun may call it unconfirmed: {why}"
    :sent_earlier(at) => "already sent at {at}"
    :readdressed(earlier) => "READDRESSED, and won't be sent again: its mail was for {earlier}"
    :would_send => "would be sent, but this is a dry run"
    :not_sent(why) | :relay_unusable(why) => "NOT SENT: {why}"
    :unconfirmed(why) => "UNCONFIRMED, and won't be sent again: {why}"
  }
}

fn exceptions_section(
  title: Str,
  exceptions: [Finding],
  last_column: Str,
  last_cell: fn(Finding) -> Text,
) -> Text {
  // Under the title and the columns' names, there's a row for each exception.
  claim exceptions.is_empty() or any unicode.format_table(rows, _) returned table {
    result == "{title}: {exceptions.size}\n{table}"
      and rows.size == exceptions.size + 1
      and every at, finding in exceptions { finding.cells().is_prefix_of(rows[at + 1]) }
  }

  if exceptions.is_empty() { return "{title}: none\n" }
  var rows: List<List<Text>> = [findings.column_names + [last_column]]
  for finding in exceptions { rows.push(finding.cells() + [last_cell(finding)]) }
  table = unicode.format_table(rows, [:left, :left, :right, :right, :right])
  "{title}: {exceptions.size}\n{table}"
}

// `filter` would copy each mail that it keeps, with all of its exceptions, for every row.
fn who_got(received: [Received], finding: Finding) -> Text {
  received
    .filter_map(mail => if mail.exceptions.has(finding) { mail.desk } else { none })
    .join(", ")
}

fn why_unassigned(firm: Firm, finding: Finding) -> Text {
  owed =
    firm.desks.filter_map(desk => if routing.is_owed(desk, finding) { desk.name } else { none })
  if owed.is_empty() { "no rule picks it" } else { "hasn't reached {owed.join(", ")}" }
}
