// Sends each desk its mail, at most once for a trading day.
import error
import smtp
import time { Date }
import server/mail { Relay }
import ./desk_mail
import ./desks { Desk, Firm }
import ./findings { Finding }
import ./record { Entry, Record }
import ./routing { Received }

// A bare text says what went wrong. A later run tries again only after `not_sent` or
// `relay_unusable`.
pub type Status =
  | sent
  | sent_but_not_recorded(Text)
  | sent_earlier(at: Moment)
  | readdressed(earlier_address: Text)
  | would_send
  | not_sent(Text)
  | relay_unusable(Text)
  | unconfirmed(Text)

// Whether the relay is known to have taken the desk's mail. A dry run supposes that it would.
fn Status.counts_as_mailed(self) -> Bool {
  match self {
    :sent | :sent_but_not_recorded(_) | :sent_earlier(_) | :would_send => true
    :readdressed(_) | :not_sent(_) | :relay_unusable(_) | :unconfirmed(_) => false
  }
}

// `received` is empty unless the desk counts as mailed.
pub data Outcome { status: Status, owed: List<Finding>, received: Received }

// Counts the exceptions that the desk is owed, and isn't known to have got.
pub fn Outcome.missed(self) -> Int {
  @owed.count(finding => not @received.exceptions.has(finding))
}

pub fn Outcome.is_complete(self) -> Bool {
  claim result
    == (@status is :sent | :sent_earlier(_) | :would_send
      and every finding in @owed { @received.exceptions.has(finding) })

  // If the record doesn't show that a mail went, a rerun may call it unconfirmed. So the analyst
  // has to hear now that it did go.
  if @status is :sent_but_not_recorded(_) { return false }
  @status.counts_as_mailed() and @missed() == 0
}

// Returns an outcome for each desk. One desk's trouble doesn't keep the others from being mailed.
// A dry run has no relay.
pub fn mail_desks(
  relay: Relay?,
  record: Record,
  firm: Firm,
  day: Date,
  found: [Finding],
) -> List<Outcome> {
  // A mail is only written for a desk that the record doesn't have, and with just what it's owed.
  claim before desk_mail.compose(_, to, _, exceptions) {
    record.earlier_entry(to, firm.desks) is none and exceptions == routing.owed_to(to, found)
  }

  // That's the mail that's sent, and the entry that's saved for it says so.
  claim before send_once(_, _, entry, message) {
    any desk in firm.desks {
      owed = routing.owed_to(desk, found)
      record.earlier_entry(desk, firm.desks) is none
        and identical(message, desk_mail.compose(firm.sender, desk, day, owed))
        and entry == Entry(desk, entry.at, owed)
    }
  }

  claim if relay is none { send_once never called }

  // Every desk has an outcome, and it tells the truth.
  claim result.size == firm.desks.size
  claim every at, desk in firm.desks {
    result[at].owed == routing.owed_to(desk, found)
      and is_truthful(result[at], desk, record.earlier_entry(desk, firm.desks), relay is none)
  }

  var outcomes = List<Outcome>()
  for at, desk in firm.desks {
    invariant outcomes.size == at
    invariant every done, other in firm.desks[..at] {
      outcomes[done].owed == routing.owed_to(other, found)
        and is_truthful(
          outcomes[done],
          other,
          record.earlier_entry(other, firm.desks),
          relay is none,
        )
    }

    owed = routing.owed_to(desk, found)
    if record.earlier_entry(desk, firm.desks) is some(entry) {
      outcomes.push(earlier_outcome(desk, owed, entry))
    } else if outcomes.first_where(other => other.status is :relay_unusable(_)) is some(other) {
      // Trying for every desk could take minutes, or lock the account if the password is wrong.
      outcomes.push(new_outcome(desk, owed, other.status))
    } else if relay is some(through) {
      message = desk_mail.compose(firm.sender, desk, day, owed)
      status = send_once(through, record, Entry(desk, Clock.now(), owed), message)
      outcomes.push(new_outcome(desk, owed, status))
    } else {
      outcomes.push(new_outcome(desk, owed, :would_send))
    }
  }

  outcomes
}

// An exception counts as received only if the desk is owed it, and it was in a mail that the relay
// took for the desk's own address. A desk with no entry goes untried only in a dry run, or once the
// relay has proved unusable.
spec fn is_truthful(outcome: Outcome, desk: Desk, earlier: Entry?, is_dry_run: Bool) -> Bool {
  got = outcome.received.exceptions
  got_what_is_owed = got == Set.of(outcome.owed)
  outcome.received.desk == desk.name and match outcome.status {
    :sent | :sent_but_not_recorded(_) => got_what_is_owed and was_tried(desk, outcome)
    :would_send => got_what_is_owed and is_dry_run and earlier is none
    :sent_earlier(_) => earlier is some(entry)
      and entry.is_confirmed
      and record.went_to(entry, desk)
      and every finding in got {
        outcome.owed.has(finding) and entry.rows.has(finding.cells())
      }
    :readdressed(_) => got.is_empty() and earlier is some(entry) and not record.went_to(entry, desk)
    :not_sent(_) => got.is_empty() and was_tried(desk, outcome)
    :unconfirmed(_) => got.is_empty() and (earlier is not none or was_tried(desk, outcome))
    :relay_unusable(_) => got.is_empty() and send_once returned :relay_unusable(_)
  }
}

spec fn was_tried(desk: Desk, outcome: Outcome) -> Bool {
  any send_once(_, _, entry, _) returned status {
    status == outcome.status and entry == Entry(desk, entry.at, outcome.owed)
  }
}

fn earlier_outcome(desk: Desk, take owed: List<Finding>, entry: Entry) -> Outcome {
  // The entry still bars a second mail, but nobody at the desk's new address got the first.
  if not entry.has_address_of(desk) { return new_outcome(desk, owed, :readdressed(entry.address)) }

  if not entry.is_confirmed {
    return new_outcome(desk, owed, :unconfirmed("a run at {entry.at} may have sent it"))
  }

  // The mail may have been written for another desk or rule, so only what's owed now counts.
  received = Received { desk: desk.name, exceptions: Set.of(entry.mailed(owed)) }
  Outcome { status: :sent_earlier(entry.at), owed, received }
}

fn new_outcome(desk: Desk, take owed: List<Finding>, take status: Status) -> Outcome {
  exceptions = if status.counts_as_mailed() { Set.of(owed) } else { Set() }
  Outcome { status, owed, received: Received { desk: desk.name, exceptions } }
}

// What became of saving a desk's entry. That isn't tried if the relay fails first.
type Saving = not_tried | saved | failed(why: Text)

// The entry is saved at the last moment, when the relay has all but the line that ends the mail. So
// a failure before then leaves the desk to a later run, and none after it can cause a second mail.
fn send_once(relay: Relay, record: Record, entry: Entry, take message: smtp.Mail) -> Status {
  // There's one try, and it's the kind that asks before it ends the mail.
  claim never uses network except [mail.try_send_smtp_if]
  claim mail.try_send_smtp_if.calls.size <= 1
  claim before mail.try_send_smtp_if(_, _, handed_over) { identical(handed_over, old message) }
  claim never uses files except [Record.add, Record.confirm, Record.withdraw]

  // A run only withdraws an entry that it saved itself, for a mail that the relay is known to lack.
  claim before Record.withdraw(_, withdrawn) {
    withdrawn == entry
      and Record.add(entry: entry) returned _
      and any mail.try_send_smtp_if returned verdict { is_known_undelivered(verdict) }
  }

  // A mail counts as sent, in this run or a later one, only if the relay took it.
  claim before Record.confirm(_, confirmed) {
    confirmed == entry and mail.try_send_smtp_if returned :done(_)
  }

  claim if result is :sent | :sent_but_not_recorded(_) { mail.try_send_smtp_if returned :done(_) }
  claim result is not :sent_earlier(_) | :readdressed(_) | :would_send

  var saving: Saving = :not_tried
  verdict = mail.try_send_smtp_if(relay, "", message, () => {
    // The mail is ended only once its entry is saved.
    claim if succeeds and result { Record.add(entry: entry) returned _ }

    record.add(entry) catch e {
      saving = :failed("{e.unquoted()}")
      return false
    }

    saving = :saved
    true
  })

  settle(record, entry, saving, verdict)
}

spec fn is_known_undelivered(verdict: error.Verdict<Text>) -> Bool {
  verdict is :retry(e) | :busy(e) | :give_up(e, _) and e.effect is :not_applied
}

// Brings the record into line with how the try ended.
fn settle(record: Record, entry: Entry, saving: Saving, verdict: error.Verdict<Text>) -> Status {
  // Without its entry the mail was never ended, and the verdict doesn't know why.
  if saving is :failed(why) { return :not_sent(why) }

  match verdict {
    :done(_) => {
      record.confirm(entry) catch e { return :sent_but_not_recorded("{e.unquoted()}") }
      :sent
    }
    :outcome_unknown(e) => :unconfirmed(e.operator_message())
    :retry(e) | :busy(e) | :give_up(e, _) => {
      if saving is :saved {
        if not e.had_no_effect() { return :unconfirmed(e.operator_message()) }
        record.withdraw(entry) catch failure { return :unconfirmed("{failure.unquoted()}") }
      }

      why = e.operator_message()
      if is_relay_unusable(why, verdict is :busy(_)) {
        :relay_unusable(why)
      } else {
        :not_sent(why)
      }
    }
  }
}

// Once a desk's address has been named, a refusal is that desk's trouble alone, unless the relay
// answers the address by closing down. The library's `:busy` can't decide that, since it's given
// for every 530. A verdict has the reply's code and stage only in the library's own words, as in
// "(530 5.7.0 at recipients" or "(at data)", so test/refusals.py checks those against a real relay.
fn is_relay_unusable(why: Str, is_busy: Bool) -> Bool {
  match mail.Stage.all.first_where(stage => why.contains("at {stage.name}")) {
    some(:recipients) => why.contains("(421 ")
    some(:data | :body | :end_of_data) => false
    else => is_busy
  }
}
