// A desk's saved rule, which picks its instruments and the kinds of exception that it wants.
import filters { Filter, Operand, Value }
import ./findings { Finding, Kind }

// The filter only compares texts and known fields, so it has an answer for every finding.
// `lists` has its lists of instruments, by the names that `index_lists` gave them.
pub type Rule { filter: Filter, lists: Map<Text, Set<Text>> }

pub data InvalidRule { reason: Text }

pub fn Rule.parse(text: Str) -> Rule {
  if text.is_blank() {
    fail InvalidRule { reason: "it's blank. To pick everything, write true" }
  }

  var filter = filters.parse(text) catch e { fail InvalidRule { reason: e.public_message() } }
  if filter.paths() is none { fail InvalidRule { reason: "it's nested too deeply" } }
  check(filter)
  var lists = Map<Text, Set<Text>>()
  index_lists(edit filter, edit lists)
  Rule { filter, lists }
}

pub fn Rule.picks(self, finding: Finding) -> Bool {
  @filter.evaluate(name => @field(finding, name.text), (_, _) => none)
    else panic("`Rule.parse` lets no rule through that can't be evaluated")
}

fn Rule.field(self, finding: Finding, name: Str) -> Value? {
  match name {
    "instrument" => :text(finding.instrument)
    "kind" => :text(finding.kind.name)
    else => :bool((try @lists.get(name)).has(finding.instrument))
  }
}

// A desk may list thousands of instruments, which a filter would search one by one for each
// finding. So this replaces each such list with a field that says whether the instrument is in it.
fn index_lists(edit filter: Filter, edit lists: Map<Text, Set<Text>>) {
  match edit filter {
    :all_of(parts) | :any_of(parts) | :none_of(parts) => for edit part in parts {
      index_lists(edit part, edit lists)
    }
    :one_of(:field(field), values) if field.text == "instrument" => {
      name = "list {lists.size}"
      lists[name] =
        Set.of(values.filter_map(value => if value is :text(text) { text } else { none }))
      filter = filters.compare(name, :equal, :bool(true))
    }
    else => {}
  }
}

// A slip in a rule would quietly keep exceptions from its desk, so refuse those that can be seen.
fn check(filter: Filter) {
  match filter {
    :all_of(parts) | :any_of(parts) | :none_of(parts) => for part in parts { check(part) }
    :compare(left, _, right) => {
      check_operand(left)
      check_operand(right)
    }
    :one_of(operand, values) => {
      check_operand(operand)
      for value in values {
        check_operand(:value(value))

        // Each is tried alone too, so that one right kind can't hide a misspelled one.
        if is_kind(operand) { check(Filter.compare(operand, :equal, :value(value))) }
      }
    }
    :is_null(_) => fail InvalidRule { reason: "no field is ever null" }
    :exists(name, _) => fail unknown_field(name.text)
  }

  // A test of the kind that no kind passes has to be a slip.
  if tests_only_kind(filter) and not Kind.all.any(kind => passes(kind, filter)) {
    kinds = Kind.all.map(kind => kind.name).join(", ")
    fail InvalidRule { reason: "{why_no_kind_passes(filter)}. The kinds are {kinds}" }
  }
}

// Whether this is a single test, which reads the kind and no other field.
fn tests_only_kind(filter: Filter) -> Bool {
  match filter {
    :compare(operand, _, :value(_)) | :compare(:value(_), _, operand) | :one_of(operand, _) =>
      is_kind(operand)
    :compare(left, _, right) => is_kind(left) and is_kind(right)
    else => false
  }
}

fn is_kind(operand: Operand) -> Bool { operand is :field(name) and name.text == "kind" }

fn passes(kind: Kind, test_of_kind: Filter) -> Bool {
  test_of_kind.evaluate(_ => :text(kind.name), (_, _) => none) == true
}

fn why_no_kind_passes(test_of_kind: Filter) -> Text {
  match test_of_kind {
    :compare(_, comparison, :value(:text(text))) | :compare(:value(:text(text)), comparison, _) => {
      if comparison is :equal { return "{text} isn't a kind" }
      "{text} matches no kind"
    }
    :compare(_, _, _) => "comparing kind with itself matches no kind"
    else => "an empty list matches no kind"
  }
}

fn check_operand(operand: Operand) {
  match operand {
    :field(name) => if name.text is not "instrument" | "kind" { fail unknown_field(name.text) }
    :value(:text(_)) => {}
    :value(_) => fail InvalidRule { reason: "a value has to be a text in quotes" }
  }
}

fn unknown_field(name: Str) -> InvalidRule {
  InvalidRule { reason: "{name} isn't a field. Write instrument, kind or a text in quotes" }
}
