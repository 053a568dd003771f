// The command: it reads the day's files, mails the desks, and prints a report.
import cli
import io
import settings
import smtp
import system
import time { Date }
import server/mail
import ./book { Book }
import ./conditions { Code }
import ./delivery
import ./desks { Firm }
import ./findings
import ./inputs
import ./invalid { Invalid }
import ./record { Record }
import ./report
import ./tape { Counts }

// Only `send_once` sends a mail or changes the record. Opening the record takes its lock.
claim never uses network except [delivery.send_once]
claim never uses files except [files.read, io.lock, delivery.send_once]
claim never uses delivery.send_once except [delivery.mail_desks]

// Reconciles the official closes with the day's last sales, and mails each desk its exceptions.
data Options {
  day: Date,                // the trading day, as YYYY-MM-DD
  closes: cli.File,         // the official closes, as CSV
  prints: cli.File,         // the day's trade prints, as CSV
  desks: cli.File,          // each desk's address, rule and tolerance, as JSON
  record: cli.File,         // the folder that records who has been mailed. Always use the same one
  relay: settings.Peer?,    // the firm's mail relay
  no_tls: Bool,             // for a relay that has no TLS. Anyone on the way can read the mail
  dry_run: Bool,            // print the report, but mail nobody and record nothing
  accept_incomplete: Bool,  // go on even if a file looks cut off, has no rows or is another day's
} where dry_run or relay is not none, "--relay is needed, unless this is a --dry-run"

Options is cli.Cli { day as "--day DATE", record as "--record FOLDER" }

// A reason to stop before anyone is mailed.
data Refusal { message: Text }

fn mistake_in(file: Path, mistake: Invalid) -> Refusal {
  Refusal { message: "{file}: {mistake.message}" }
}

fn read_firm(desks: Path) -> Firm {
  Firm.parse(io.read(desks)) catch Invalid(e) { fail mistake_in(desks, e) }
}

fn read_book(
  day: Date,
  closes: Path,
  prints: Path,
  excluded_codes: [Code],
  accept_incomplete: Bool,
) -> (Book, Counts?) {
  claim if succeeds {
    inputs.read_prints returned _
      and any inputs.read_closes(_, _, _) returned read { identical(result.0.closes, read) }
  }

  listed = inputs.read_closes(closes, day, accept_incomplete) catch Invalid(e) {
    fail mistake_in(closes, e)
  }

  inputs.read_prints(prints, day, excluded_codes, accept_incomplete, listed) catch Invalid(e) {
    fail mistake_in(prints, e)
  }
}

fn open_record(folder: Path, day: Date) -> Record {
  Record.open(folder, day) catch record.Damaged(entry) {
    fail Refusal { message: "{folder}: {entry.file_name} is damaged: {entry.reason}" }
  }
}

fn relay_of(options: Options) -> mail.Relay? {
  claim if succeeds { (result is none) == options.dry_run }

  if options.dry_run { return none }
  start_tls: smtp.StartTls = if options.no_tls { :never } else { :required }
  relay = mail.any_relay(try options.relay, start_tls: start_tls)
  if not settings.has("SMTP_LOGIN") { return relay }
  if options.no_tls {
    fail Refusal { message: "SMTP_LOGIN is set, and can't be sent with --no-tls" }
  }

  relay.with_login_from_env("SMTP_LOGIN") catch e { fail Refusal { message: e.operator_message() } }
}

data Finished { report: Text, is_complete: Bool }

fn run(options: Options) -> Finished {
  claim if options.dry_run { delivery.send_once never called }
  claim if fails { delivery.mail_desks never called }
  claim delivery.mail_desks.calls.size <= 1
  claim before Record.open(_, day) { day == options.day }

  // Nobody is mailed until all three files have been read, and then only about what's in them.
  claim before delivery.mail_desks(_, _, firm, day, found) {
    day == options.day
      and any Firm.parse(_) returned parsed { identical(firm, parsed) }
      and any read_book(_, _, _, codes, _) returned (book, _) {
        codes == firm.excluded_conditions and found == findings.find(book, firm.stale_after)
      }
  }

  // Both CSV files are checked for being incomplete, unless the analyst has waived that.
  claim before delivery.mail_desks(_, _, _, day, _) {
    inputs.read_closes(day: day, accept_incomplete: options.accept_incomplete) returned _
      and inputs.read_prints(day: day, accept_incomplete: options.accept_incomplete) returned _
  }

  // The report is of that same mailing.
  claim if succeeds {
    any delivery.mail_desks(_, _, firm, day, found) returned outcomes {
      any read_book returned (_, counts) {
        result.report == report.text(day, firm, counts, found, outcomes)
      } and result.is_complete == every outcome in outcomes { outcome.is_complete() }
    }
  }

  firm = read_firm(options.desks.path())
  (book, counts) = read_book(
    options.day,
    options.closes.path(),
    options.prints.path(),
    firm.excluded_conditions,
    options.accept_incomplete,
  )
  found = findings.find(book, firm.stale_after)
  relay = relay_of(options)
  record = open_record(options.record.path(), options.day)
  outcomes = delivery.mail_desks(relay, record, firm, options.day, found)
  Finished {
    report: report.text(options.day, firm, counts, found, outcomes),
    is_complete: outcomes.all(outcome => outcome.is_complete()),
  }
}

fn main() -> u8 {
  // A valid command line is always carried out, just as it was given.
  claim run called or cli.read<Options> failed _
  claim before run(options) {
    any cli.read<Options> returned given { identical(options, given) }
  }

  // The report is printed whole, and the exit code is 0 only if no desk is missing anything.
  claim every run(_) returned finished {
    result == 3
      or (io.printed() == finished.report.bytes
        and result == if finished.is_complete { 0 } else { 1 })
  }

  claim if result == 2 { delivery.mail_desks never called }

  options = cli.read<Options>("reconcile") catch e { return cli.report(e) }
  finished = run(options) catch e {
    message = match e {
      Refusal(refusal) => refusal.message
      io.Error(failure) => "{failure.unquoted()}"
    }

    return io.report(2, "reconcile: {system.unquoted_line(message)}")
  }

  io.write_stdout(finished.report) catch e {
    return io.report(3, "reconcile: the report was lost. Run this again to see it: {e}")
  }

  if finished.is_complete { return 0 }
  io.report(1, "reconcile: a desk may not have all of its exceptions. See the report")
}
