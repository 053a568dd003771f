import ./samples { address, desk, difference, finding }

fn firm_of(take desks: List<Desk>) -> Firm {
  Firm {
    sender: address("closes"),
    stale_after: 900,
    unassigned_tolerance: 5,
    excluded_conditions: [],
    desks,
  }
}

test "each desk judges a difference by its own tolerance" {
  differences = [difference("A", 10.02), difference("B", 9.97), difference("C", 10.04)]
  expect owed_to(desk("strict", "true", 2), differences) == differences[1..]
  expect owed_to(desk("loose", "true", 3), differences) == differences[2..]
}

test "a tolerance doesn't apply to the other kinds" {
  stale = Finding { ..difference("A", 10), kind: :stale_print }
  expect is_owed(desk("loose", "true", 100), stale)
}

test "a difference that's within its desk's tolerance is no exception" {
  firm = firm_of([desk("loose", "true", 100)])
  expect split_into_sections(firm, [difference("A", 11)], [])
    == Sections { assigned: [], unassigned: [] }
}

test "what no rule picks is unassigned, unless it's within the firm's tolerance" {
  firm = firm_of([desk("oil", "instrument = 'OIL'")])
  unpicked = [difference("A", 10.05), difference("B", 10.06), finding("C", :missing_close)]
  expect split_into_sections(firm, unpicked, []).unassigned == unpicked[1..]
}

test "an exception is unassigned until a desk has got it, with those very prices" {
  firm = firm_of([desk("all", "true")])
  received = [
    Received { desk: "all", exceptions: Set.of([difference("A", 11), difference("B", 11)]) },
  ]
  expect split_into_sections(firm, [difference("A", 11), difference("B", 12)], received)
    == Sections { assigned: [difference("A", 11)], unassigned: [difference("B", 12)] }
}
