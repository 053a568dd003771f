const entry = `{"name": "oil", "address": "oil@firm.example", "tolerance_ticks": 2, "rule": "true"}`

fn file_with(entries: Str) -> Text {
  `{"sender": "closes@firm.example", "stale_after_seconds": 900, "desks": [` + entries + "]}"
}

fn expect_refused(entries: Str, expected: Str) {
  expect Firm.parse(file_with(entries)) fails Invalid { message } and message == expected
}

test "a desks file is read" {
  firm = Firm.parse(file_with(entry))
  expect (firm.stale_after, firm.unassigned_tolerance) == (900, 0)
  expect firm.desks is [desk] and (desk.name, desk.tolerance) == ("oil", 2)
  expect firm.desks[0].address.as_str() == "oil@firm.example"
}

test "a listed code can't be blank or hold a space" {
  code = each("", " ", "I Z", " I", "I ", `I\t`)
  file =
    file_with(entry).replace(`"desks"`, `"excluded_conditions": ["Z", "` + code + `"], "desks"`)
  expect Firm.parse(file) fails Invalid { message }
    and message == `"excluded_conditions[1]": can't be blank or hold a space`
}

test "two desks can't share a name" {
  expect_refused("{entry}, {entry}", "two desks are named oil")
}

test "a mistake in a desk's entry is named" {
  (from, to, message) = each(
    (`"oil"`, `"../Oil"`, `"desks[0].name": must be lower-case letters, digits, - and _`),
    ("2", "-1", `"desks[0].tolerance_ticks": must be at least 0`),
    ("2", "2.5", `"desks[0].tolerance_ticks": must be a whole number`),
    (
      "oil@firm.example",
      "a@b.example, c@d.example",
      `"a@b.example, c@d.example" isn't one mail address`,
    ),
    ("true", "kind =", "the rule of oil: expected a name or a value at byte 6"),
    (
      `"rule"`,
      `"rules": "", "rule"`,
      `"desks[0]": line 1: rules isn't allowed here. Did you mean rule?`,
    ),
  )

  expect_refused(entry.replace(from, to), message)
}
