// The record of which desks have been mailed: a folder with a file for each trading day and desk.
import io
import json { Json }
import time { Date }
import ./desks { Desk, DeskName }
import ./findings { Finding }

// An entry is saved before the relay can accept its mail, and confirmed afterward. So if it's
// unconfirmed, the desk may or may not have the mail. `rows` has each exception's cells.
pub data Entry {
  desk: DeskName,
  address: Text,
  at: Moment,
  is_confirmed: Bool,
  rows: Set<List<Text>>,
}

Entry is Json { is_saved = true }

pub fn Entry.new(desk: Desk, at: Moment, exceptions: [Finding]) -> Entry {
  claim result.desk == desk.name and result.address == desk.address.as_str()
  claim not result.is_confirmed
  claim every row in result.rows {
    any finding in exceptions { row == finding.cells() }
  }

  rows = Set.of(exceptions.map(finding => finding.cells()))
  Entry { desk: desk.name, address: desk.address.as_str(), at, is_confirmed: false, rows }
}

// Returns those of the exceptions that a desk is owed that were in the mail, at the same prices.
pub fn Entry.mailed(self, owed: [Finding]) -> List<Finding> {
  claim every finding in result { @rows.has(finding.cells()) }
  claim every finding in owed {
    if @rows.has(finding.cells()) { result.has(finding) }
  }

  owed.filter(finding => @rows.has(finding.cells()))
}

// One day's part of the record. Other runs wait while it's open.
pub unique type Record { folder: Path, day: Date, entries: List<Entry>, _lock: io.Lock }

pub data Damaged { file_name: Text, reason: Text }

// The folder has to exist, or a slip in its name would look like a day with nobody mailed.
pub fn Record.open(take folder: Path, day: Date) -> Record {
  // It's read under the lock, and an entry that can't be read isn't passed over.
  claim before io.list_names(_) { io.lock returned _ }
  claim if succeeds {
    io.read never failed and json.decode_saved<Entry> never failed
  }

  lock = io.lock("{folder}/")
  var entries = List<Entry>()
  for file_name in io.list_names(folder) {
    if not (file_name.starts_with("{day}.") and file_name.ends_with(".json")) { continue }
    saved = io.read("{folder}/{file_name}")
    entries.push(json.decode_saved<Entry>(saved) catch e {
      fail Damaged { file_name, reason: "{e}" }
    })
  }

  Record { folder, day, entries, _lock: lock }
}

// Returns the desk's entry from an earlier run. Renaming a desk mustn't get it a second mail, so
// that may be one for the same address, unless the desk that it was for is still there unchanged.
pub fn Record.earlier_entry(self, desk: Desk, all_desks: [Desk]) -> Entry? {
  claim if @entries.any(entry => entry.desk == desk.name) { result is not none }

  // Unless two desks share it, an address that has been mailed is never mailed again.
  claim every entry in @entries {
    if went_to(entry, desk) and every other in all_desks {
      if went_to(entry, other) { other.name == desk.name }
    } {
      result is not none
    }
  }

  // No desk goes without its mail because of an entry with neither its name nor its address.
  claim if result is some(entry) {
    @entries.has(entry) and (entry.desk == desk.name or went_to(entry, desk))
  }

  @entries.first_where(entry => entry.desk == desk.name) else @entries.first_where(entry => {
    entry.has_address_of(desk)
      and not all_desks.any(other => other.name == entry.desk and entry.has_address_of(other))
  })
}

pub spec fn went_to(entry: Entry, desk: Desk) -> Bool {
  entry.address.bytes.equals_no_case_ascii(desk.address.as_str())
}

pub fn Entry.has_address_of(self, desk: Desk) -> Bool {
  @address.equals_no_case_ascii(desk.address.as_str())
}

// Fails if the desk has an entry, so only one run can go on to mail it, even where locks don't
// work.
pub fn Record.add(self, entry: Entry) {
  claim never uses files except [io.save_new]
  claim if succeeds {
    any io.save_new(path, saved) returned _ {
      path == @file_of(entry) and saved == json.encode(entry).bytes
    }
  }

  io.save_new(@file_of(entry), json.encode(entry))
}

pub fn Record.confirm(self, entry: Entry) {
  claim never uses files except [io.save]
  claim before io.save(path, saved, is_durable) {
    path == @file_of(entry)
      and saved == json.encode(Entry { ..entry, is_confirmed: true }).bytes
      and is_durable
  }

  io.save(@file_of(entry), json.encode(Entry { ..entry, is_confirmed: true }))
}

// This lets a later run mail the desk, so it's only for a mail that the relay is known to lack.
pub fn Record.withdraw(self, entry: Entry) {
  claim never uses files except [io.remove]
  claim before io.remove(path, _) { path == @file_of(entry) }

  io.remove(@file_of(entry))
}

fn Record.file_of(self, entry: Entry) -> Path {
  file_name = "{@day}.{entry.desk}.json"
  "{@folder}/{file_name}"
}
