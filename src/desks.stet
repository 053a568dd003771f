// The desks file: who is told of what, and the limits that apply to the whole firm.
import json { Json }
import smtp { Address }
import ./conditions { Code }
import ./findings { StaleAfter }
import ./invalid { Invalid }
import ./prices { Tolerance }
import ./rule { Rule }

const name_characters = ascii_set("abcdefghijklmnopqrstuvwxyz0123456789-_")

// A name goes into file names, where capitals might not tell two desks apart.
pub type DeskName = Text
  where not it.is_empty() and it.bytes.all(c => name_characters.has(c)),
    "must be lower-case letters, digits, - and _"

pub data Desk { name: DeskName, address: Address, tolerance: Tolerance, rule: Rule }

pub data Firm {
  sender: Address,
  stale_after: StaleAfter,
  unassigned_tolerance: Tolerance,  // for a difference that no desk's rule picks
  excluded_conditions: List<Code>,
  desks: List<Desk>,
}

data FirmFile is Json {
  sender: Text,
  stale_after_seconds: StaleAfter,
  unassigned_tolerance_ticks: Tolerance = 0,
  excluded_conditions: List<Code> = [],
  desks: List<DeskEntry>,
}

data DeskEntry { name: DeskName, address: Text, tolerance_ticks: Tolerance, rule: Text }

pub fn Firm.parse(source: [u8]) -> Firm {
  file = json.decode_strict<FirmFile>(source) catch e { fail Invalid { message: "{e}" } }
  var names = Set<Text>()
  for entry in file.desks {
    if not names.add(entry.name) { fail Invalid { message: "two desks are named {entry.name}" } }
  }

  Firm {
    sender: parse_address(file.sender),
    stale_after: file.stale_after_seconds,
    unassigned_tolerance: file.unassigned_tolerance_ticks,
    excluded_conditions: file.excluded_conditions,
    desks: file.desks.map(entry => entry.to_desk()),
  }
}

fn DeskEntry.to_desk(self) -> Desk {
  rule = Rule.parse(@rule) catch e { fail Invalid { message: "the rule of {@name}: {e.reason}" } }
  Desk { name: @name, address: parse_address(@address), tolerance: @tolerance_ticks, rule }
}

fn parse_address(text: Str) -> Address {
  Address.parse(text) else fail Invalid { message: "\"{text}\" isn't one mail address" }
}
