// A desk's saved rule, which picks its instruments and the kinds of exception that it wants.
import filters { Comparison, Filter, Operand, Value }
import ./findings { Finding, Kind }

// The filter only compares texts and known fields, so it has an answer for every finding.
// `lists` has its lists of instruments, by the names that `index_lists` gave them.
pub type Rule { filter: Filter, lists: Map<Text, Set<Text>> }

pub data InvalidRule { reason: Text }

pub fn Rule.parse(text: Str) -> Rule {
  if text.is_blank() {
    fail InvalidRule { reason: "it's blank. To pick everything, write true" }
  }

  var filter = filters.parse(text) catch e { fail InvalidRule { reason: e.public_message() } }
  if filter.paths() is none { fail InvalidRule { reason: "it's nested too deeply" } }
  check(filter)
  var lists = Map<Text, Set<Text>>()
  index_lists(edit filter, edit lists)
  Rule { filter, lists }
}

pub fn Rule.picks(self, finding: Finding) -> Bool {
  @filter.evaluate(name => @field(finding, name.text), (_, _) => none)
    else panic("`Rule.parse` lets no rule through that can't be evaluated")
}

fn Rule.field(self, finding: Finding, name: Str) -> Value? {
  match name {
    "instrument" => :text(finding.instrument)
    "kind" => :text(finding.kind.name)
    else => :bool((try @lists.get(name)).has(finding.instrument))
  }
}

// A desk may list thousands of instruments, which a filter would search one by one for each
// finding. So this replaces each such list with a field that says whether the instrument is in it.
fn index_lists(edit filter: Filter, edit lists: Map<Text, Set<Text>>) {
  match edit filter {
    :all_of(parts) | :any_of(parts) | :none_of(parts) => for edit part in parts {
      index_lists(edit part, edit lists)
    }
    :one_of(:field(field), values) if field.text == "instrument" => {
      name = "list {lists.size}"
      lists[name] =
        Set.of(values.filter_map(value => if value is :text(text) { text } else { none }))
      filter = filters.compare(name, :equal, :bool(true))
    }
    else => {}
  }
}

// A slip in a rule would quietly keep exceptions from its desk, so refuse those that can be seen.
fn check(filter: Filter) {
  match filter {
    :all_of(parts) | :any_of(parts) | :none_of(parts) => for part in parts { check(part) }
    :compare(left, comparison, right) => check_comparison(left, comparison, right)
    :one_of(operand, values) => {
      check_operand(operand)
      if is_kind(operand) and values.is_empty() { fail no_kind("an empty list matches no kind") }
      for value in values { check_comparison(operand, :equal, :value(value)) }
    }
    :is_null(_) => fail InvalidRule { reason: "no field is ever null" }
    :exists(name, _) => fail unknown_field(name.text)
  }
}

// A test of the kind that no kind passes has to be a slip.
fn check_comparison(left: Operand, comparison: Comparison, right: Operand) {
  check_operand(left)
  check_operand(right)
  subject: Str = match (left, right) {
    (_, :value(:text(text))) if is_kind(left) => text
    (:value(:text(text)), _) if is_kind(right) => text
    _ if is_kind(left) and is_kind(right) => "comparing kind with itself"
    else => return
  }

  filter = Filter.compare(left, comparison, right)
  if Kind.all.any(kind => filter.evaluate(_ => :text(kind.name), (_, _) => none) == true) { return }
  problem = if comparison is :equal { "isn't a kind" } else { "matches no kind" }
  fail no_kind("{subject} {problem}")
}

fn is_kind(operand: Operand) -> Bool { operand is :field(name) and name.text == "kind" }

fn no_kind(problem: Str) -> InvalidRule {
  InvalidRule { reason: "{problem}. The kinds are {Kind.all.map(kind => kind.name).join(", ")}" }
}

fn check_operand(operand: Operand) {
  match operand {
    :field(name) => if name.text is not "instrument" | "kind" { fail unknown_field(name.text) }
    :value(:text(_)) => {}
    :value(_) => fail InvalidRule { reason: "a value has to be a text in quotes" }
  }
}

fn unknown_field(name: Str) -> InvalidRule {
  InvalidRule { reason: "{name} isn't a field. Write instrument, kind or a text in quotes" }
}
