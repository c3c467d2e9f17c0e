// The ledger: a CSV file with a row for each adjustment that has been approved.
import csv
import time { Date }
import ./names { Name }
import ./overtime { ExtraFraction, Policy }
import ./settle { Kind }
import ./sheet { Problem }
import ./units { Amount, Money, WeekHours }

pub type Adjustment = Amount where it > 0, "must be above 0"
pub type ApprovalNumber = Int where it > 0, "must be above 0"

// `threshold` and `extra` decide a row's kind. A row of premium has the two numbers that it was
// worked out with, and a preview warns if its own differ. A row of back pay has neither. `due` is
// only there for an audit, and is the week's whole premium or wages at the time.
pub data Entry {
  approval: ApprovalNumber,
  approved_at: Text,
  employee: Name,
  week: Date,
  amount: Adjustment,
  due: Money,
  threshold: WeekHours?,
  extra: ExtraFraction?,
}
  where (threshold is none) == (extra is none),
    "needs both threshold and extra, or neither if it's back pay"

pub Entry is csv.Csv { is_saved = true }

// Returns none for back pay.
pub fn Entry.policy(self) -> Policy? { Policy { threshold: try @threshold, extra: try @extra } }

pub fn Entry.kind(self) -> Kind {
  claim (result == :wages) == (@threshold is none and @extra is none)

  if @policy() is none { :wages } else { :premium }
}

// An approval never writes two rows that have the same one of these.
pub data EntryKey { approval: Int, employee: Text, week: Date, kind: Kind }

pub fn Entry.key(self) -> EntryKey {
  EntryKey { approval: @approval, employee: @employee.text, week: @week, kind: @kind() }
}

pub fn next_approval(ledger: Str) -> ApprovalNumber {
  // No approval's number is used twice.
  claim if succeeds {
    every entry in sheet.rows_in<Entry>(ledger) { entry.approval < result }
  }

  var last = 0, entries = sheet.reader_of<Entry>(:ledger, ledger)
  while entries.next() is some(entry) { last = max(last, entry.approval) }

  last.checked_add(1) else fail Problem { sheet: :ledger, message: "no approval numbers are left" }
}

// Returns the ledger with these rows at its end. They follow its own columns and line endings,
// since a spreadsheet may have saved it. The ledger has to be one that a `sheet.Reader` can read.
pub fn with_entries(ledger: Str, entries: [Entry]) -> Text {
  claim result.starts_with(ledger)

  line_ending: csv.LineEnding = if ledger.contains("\r\n") { :crlf } else { :lf }
  var writer = csv.Writer.for_programs(',', line_ending)
  {
    writer.use_header(sheet.open(ledger).names)
    for entry in entries { writer.write_record(entry) }
  } catch _ {
    panic("a ledger that has been read has a column for each field")
  }

  separator = if ledger.ends_with("\n") { "" } else { line_ending.text() }
  "{ledger}{separator}{writer.take_text()}"
}

// Reads both ledgers, and says whether `after` has the entries of `before`, then `added`, and no
// others. The CSV writer isn't proved, so this is how an approval knows what it's about to save.
pub fn has_gained_only(before: Str, after: Str, added: [Entry]) -> Bool {
  claim if succeeds {
    result == (sheet.rows_in<Entry>(after) == sheet.rows_in<Entry>(before) + added)
  }

  entries_in(after) == entries_in(before) + added
}

fn entries_in(ledger: Str) -> List<Entry> {
  claim if succeeds { result == sheet.rows_in<Entry>(ledger) }

  var entries = List<Entry>(), rows = sheet.reader_of<Entry>(:ledger, ledger)
  while rows.next() is some(entry) {
    invariant rows.all() == sheet.rows_in<Entry>(ledger) and entries == rows.seen

    entries.push(entry)
  }

  entries
}
