import server/scenarios
import ./harness {
  Mode, closes_csv, desks_json, expect_refused, mails, one_desk, reconcile, with_tool, write_closes,
  write_desks, write_prints,
}
import ./samples { finding }

fn picks(rule: Str, instrument: Str, kind: Kind) -> Bool {
  Rule.parse(rule).picks(finding(instrument, kind))
}

test "a rule picks by instrument and by kind" {
  rule = "instrument starts_with 'OIL.' and kind in ('missing_close', 'stale_print')"
  expect picks(rule, "OIL.A", each(:missing_close, :stale_print))
  expect not picks(rule, "OIL.A", :far_from_close)
  expect not picks(rule, "ACME", :missing_close)
}

test "lists of instruments pick what the filter as it's written would" {
  rule = each(
    "instrument in ('A', 'B')",
    "instrument not in ('A', 'B')",
    "instrument in ('A', 'B') and not (instrument in ('B', 'C') or kind in ('missing_close'))",
  )

  instrument = each("A", "B", "C", "a", "")
  fields: filters.Record =
    Map.of_pairs([("instrument", :text(instrument)), ("kind", :text("stale_print"))])
  expect filters.parse(rule).matches(fields) == picks(rule, instrument, :stale_print)
}

test "true picks everything, and false nothing" {
  kind = each(Kind.all)
  expect picks("true", "ACME", kind)
  expect not picks("false", "ACME", kind)
}

test "a slip in a rule is refused, wherever it is" {
  (slip, start) = each(
    ("symbol = 'ACME'", "symbol isn't a field"),
    ("instrument = ACME", "ACME isn't a field"),
    ("venue.name = 'X'", "venue isn't a field"),
    ("instrument = 7203", "a value has to be a text"),
    ("instrument in ('A', 7203)", "a value has to be a text"),
    ("instrument = null", "no field is ever null"),
    ("kind != 'stale'", "stale isn't a kind"),
    ("'stale' = kind", "stale isn't a kind"),
    ("kind not in ('stale_print', 'missing')", "missing isn't a kind"),
  )

  expect Rule.parse(each(slip, "true or not ({slip})")) fails InvalidRule { reason }
    and reason.starts_with(start)
}

test "a misspelled kind is refused in a pattern too" {
  rule = each("kind like 'stale'", "kind starts_with 'stael'", "kind contains 'missing close'")
  expect Rule.parse(rule) fails InvalidRule { .. }
}

test "a rule that can't be read is refused" {
  expect Rule.parse(each("", "kind =", "(true", "(".repeat(100_000))) fails InvalidRule { .. }
}

table Part    | text: Str {
  instrument  | "instrument"
  kind        | "kind"
  outer_field | "^kind"
  a_kind      | "'stale_print'"
  a_list      | "('stale_print', null)"
  a_number    | "1"
  a_truth     | "true"
  null        | "null"
}

test "every rule that's accepted has an answer, and its opposite has the other" {
  comparison = each("=", "!=", "<", "in", "like", "contains", "and", "or not")
  text = "{each(Part.all).text} {comparison} {each(Part.all).text}"
  rule = Rule.parse(text) catch _ { return }
  expect rule.picks(finding("ACME", :stale_print)) != picks("not ({text})", "ACME", :stale_print)
}

// Expects a test that reads only the kind to be accepted exactly when some kind passes it, wherever
// in a rule it stands.
fn expect_accepted_if_passable(text: Str) {
  filter = filters.parse(text)
  can_pass =
    Kind.all.any(kind => filter.matches(Map.of_pairs([("kind", :text(kind.name))])) == true)
  for rule in [
    "{text}",
    "instrument = 'A' or not {text}",
    "true or {text}",
    "false and (instrument in () or {text})",
  ] {
    if can_pass { _ = Rule.parse(rule) } else { expect Rule.parse(rule) fails InvalidRule { .. } }
  }
}

test "a test of the kind is accepted exactly when some kind passes it" {
  comparison = each("=", "<", "<=", ">", ">=", "contains", "starts_with", "like")
  value = each("stale_print", "STALE_PRINT", "stale", "stael", "only%", "stale_print only", "", "z")
  expect_accepted_if_passable(
    each("kind {comparison} '{value}'", "'{value}' {comparison} kind", "kind {comparison} kind")
  )
}

test "so is a list of kinds, however long" (kinds: List<Kind>) {
  expect_accepted_if_passable("kind in ({kinds.map(kind => "'{kind.name}'").join(", ")})")
}

test "a test that reads the instrument, or no field, needn't be one that anything passes" {
  rule = each("instrument in ()", "instrument < instrument", "kind = instrument", "'a' in ()")
  expect not picks(rule, "ACME", each(Kind.all))
}

test "a rule with an empty list of kinds stops the run, and one of instruments doesn't"
    with scenarios {
  with_tool(() => {
    write_closes(closes_csv("ACME"))
    write_prints("instrument,time,price\nACME,2027-01-07T15:59:00-05:00,101.00\n")
    rule = each("kind in ()", "instrument = 'ACME' and kind in ()")
    write_desks(desks_json(desks: one_desk.replace("true", rule)))
    run = reconcile(each(Mode.all))
    expect run.exit_code == 2 and run.stdout == "" and mails().is_empty()
    expect run.stderr.starts_with("reconcile: desks.json: the rule of equities: ")

    write_desks(desks_json(desks: one_desk.replace("true", "instrument in ()")))
    expect reconcile(:dry_run).exit_code == 0
  })
}

test "the run says why no kind passes a test" with scenarios {
  with_tool(() => {
    (rule, why) = each(
      ("true or kind < kind", "comparing kind with itself matches no kind"),
      ("kind not in ()", "an empty list matches no kind"),
      ("kind in ('stale_print', 'stale', 1)", "stale isn't a kind"),
      ("'stale' = kind", "stale isn't a kind"),
      ("kind like 'stale'", "stale matches no kind"),
    )

    kinds = "far_from_close, missing_close, stale_print, no_last_sale, only_in_closes, "
      + "only_in_prints, unmatched_amendment, moved_before_auction"
    expect_refused(
      "desks.json",
      desks_json(desks: one_desk.replace("true", rule)),
      "the rule of equities: {why}. The kinds are {kinds}",
    )
  })
}
