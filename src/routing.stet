// Which desk is owed which exceptions, and which exceptions have reached nobody.
import ./desks { Desk, DeskName, Firm }
import ./findings { Finding }
import ./prices

// The exceptions that a desk is owed, and has got in a mail.
pub data Received { desk: DeskName, exceptions: Set<Finding> }

// Every exception of the day is in exactly one of these.
pub data Sections { assigned: List<Finding>, unassigned: List<Finding> }

pub fn is_owed(desk: Desk, finding: Finding) -> Bool {
  claim if finding.kind is not :far_from_close { result == desk.rule.picks(finding) }
  claim if finding.kind is :far_from_close
      and finding.official is some(close)
      and finding.last_sale is some(sale) {
    result
      == (desk.rule.picks(finding)
        and prices.is_farther_than(close.price, sale.price, desk.tolerance, close.tick_size))
  }

  finding.is_exception(desk.tolerance) and desk.rule.picks(finding)
}

pub fn owed_to(desk: Desk, findings: [Finding]) -> List<Finding> {
  claim every finding in findings {
    if is_owed(desk, finding) { result.has(finding) }
  }

  claim every finding in result { findings.has(finding) and is_owed(desk, finding) }

  findings.filter(finding => is_owed(desk, finding))
}

// An exception counts as assigned only if a desk got it, and not just because a rule picks it.
pub fn split_into_sections(firm: Firm, findings: [Finding], received: [Received]) -> Sections {
  // No exception is lost.
  claim every finding in findings {
    if is_exception(firm, finding) {
      result.unassigned.has(finding) or any mail in received { mail.exceptions.has(finding) }
    }
  }

  claim every finding in result.unassigned {
    is_exception(firm, finding) and every mail in received { not mail.exceptions.has(finding) }
  }

  claim every finding in findings {
    result.assigned.has(finding)
      == (is_exception(firm, finding) and any mail in received { mail.exceptions.has(finding) })
  }

  exceptions = findings.filter(finding => is_exception(firm, finding))
  Sections {
    assigned: exceptions.filter(finding => was_received(received, finding)),
    unassigned: exceptions.filter(finding => not was_received(received, finding)),
  }
}

// A difference is judged by the desks that pick it, and by the firm's tolerance if none does.
pub fn is_exception(firm: Firm, finding: Finding) -> Bool {
  claim if finding.kind is not :far_from_close { result }
  claim every desk in firm.desks {
    if is_owed(desk, finding) { result }
  }

  claim if every desk in firm.desks { not desk.rule.picks(finding) } {
    result == finding.is_exception(firm.unassigned_tolerance)
  }

  claim if result and any desk in firm.desks { desk.rule.picks(finding) } {
    any desk in firm.desks { is_owed(desk, finding) }
  }

  if firm.desks.any(desk => desk.rule.picks(finding)) {
    firm.desks.any(desk => is_owed(desk, finding))
  } else {
    finding.is_exception(firm.unassigned_tolerance)
  }
}

fn was_received(received: [Received], finding: Finding) -> Bool {
  received.any(mail => mail.exceptions.has(finding))
}
