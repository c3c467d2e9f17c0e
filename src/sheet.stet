// Reads the rows of the clerk's CSV files, and says which line is at fault when it can't.
import csv

// `money_columns` repeats the names of the fields that hold money in each file's row type, which is
// in records.stet or ledger.stet, so change the two together. They're needed as text because a cell
// has lost its number of places once it's a Decimal.
pub table Sheet | file: Str      | money_columns: [Str] {
  hours         | "hours.csv"    | []
  rates         | "rates.csv"    | []
  bonuses       | "bonuses.csv"  | ["amount"]
  payments      | "payments.csv" | ["premium"]
  wages         | "wages.csv"    | ["wages"]
  ledger        | "ledger.csv"   | ["amount", "due"]
}

// Something in a file that the clerk has to correct.
pub data Problem { sheet: Sheet, line: Int? = none, message: Text }

pub fn Problem.describe(self) -> Text {
  if @line is some(line) {
    "{@sheet.file}, line {line}: {@message}"
  } else {
    "{@sheet.file}: {@message}"
  }
}

// Column names are matched in any case, and without the spaces around them.
pub fn open(text: Str) -> csv.Reader {
  var reader = csv.named_reader(text, ',')
  reader.rename_columns(name => name.trim().lower_ascii())
  reader
}

// Reads a file a row at a time. Columns that `Row` doesn't name are ignored.
pub type Reader<Row: csv.Csv + Owned> {
  sheet: Sheet,
  reader: csv.Reader,
  pub readonly seen: ProofOnly<List<Row>>,  // The rows that `next` has returned.
}

pub fn reader_of<Row: csv.Csv + Owned>(sheet: Sheet, text: Str) -> Reader<Row> {
  claim if succeeds {
    result.seen.is_empty() and result.all() == rows_in<Row>(text)
  }

  claim if succeeds { result.is_rest_readable() == is_readable<Row>(text) }

  reader = open(text) catch bad { fail syntax_problem(sheet, bad) }

  // This is checked even with no rows, so that an emptied file isn't taken for "nothing paid".
  for column in csv.column_names<Row>() {
    if not reader.names.has(column) {
      fail Problem { sheet, message: "the header has no column named {column}" }
    }
  }

  Reader { sheet, reader, seen: proof_only([]) }
}

// Returns none at the end of the file, and by then has returned each row once.
pub fn Reader.next(edit self) -> Row? {
  claim if succeeds { @all() == (old self).all() }
  claim if succeeds {
    if result is some(row) {
      @seen == old @seen + [row]
    } else {
      @seen == old @seen and @seen == @all()
    }
  }

  // A row that can't be read is never skipped, or taken for the end of the file.
  claim if succeeds {
    (old self).is_rest_readable() == (result is none or @is_rest_readable())
  }

  while @reader.next() catch bad { fail syntax_problem(@sheet, bad) } {
    invariant rows_after<Row>(@reader) == rows_after<Row>(old @reader)
    invariant is_readable_after<Row>(@reader) == is_readable_after<Row>(old @reader)

    if is_blank(@reader.row) { continue }
    row = decode<Row>(@reader) catch bad {
      culprit = if bad.column.is_empty() { "the row" } else { bad.column }
      hint = if bad.hint.is_empty() { "" } else { " ({bad.hint})" }
      fail Problem { sheet: @sheet, line: bad.line, message: "{culprit} {bad.message}{hint}" }
    }

    refuse_extra_places(@sheet, @reader)
    @seen = proof_only(@seen + [row])
    return row
  }

  none
}

// The line of the row that `next` last returned.
pub fn Reader.line(self) -> Int { @reader.line }

fn syntax_problem(sheet: Sheet, bad: csv.ParseError) -> Problem {
  Problem { sheet, line: bad.line, message: "{bad.kind.message()}" }
}

// A Decimal is read with any number of zeros at its end, but 1.000 may well mean a thousand.
fn refuse_extra_places(sheet: Sheet, reader: csv.Reader) {
  for column in sheet.money_columns {
    cell = reader.get(column) else panic("the row was read, so it has its columns")
    if decimal_places(cell.trim()) > 2 {
      message = "{column} must be a number with at most 2 decimal places"
      fail Problem { sheet, line: reader.line, message }
    }
  }
}

const exponent_marks = ascii_set("eE")

// The CSV library also reads a Decimal that has an exponent, as a spreadsheet may write it. That
// moves the point, so 1.5e-1 has two places and 1000e-3 has three.
fn decimal_places(number: Str) -> Int {
  end = number.find_in(exponent_marks) else number.size
  places = (number[..end].cut('.').1 else "").size
  if end == number.size { return places }

  places - (number[end + 1..].to_int() else panic("it was read as a number"))
}

fn is_blank(cells: [Text]) -> Bool {
  // `rows_in` uses this too, so it wouldn't notice if a row with something in it were skipped.
  claim result == every cell in cells { cell.is_blank() }

  cells.all(cell => cell.is_blank())
}

fn decode<Row: csv.Csv + Owned>(reader: csv.Reader) -> Row {
  reader.decode<Row>(csv.RecordOptions { trim_cells: true })
}

// What claims mean by a file's rows: those that the CSV library can read as a Row. If the file
// `is_readable`, that's all of them, apart from blank ones.
pub spec fn rows_in<Row: csv.Csv + Owned>(text: Str) -> [Row] {
  if opened(text) is some(reader) { rows_after<Row>(reader) } else { [] }
}

pub spec fn Reader.all(self) -> [Row] { @seen + rows_after<Row>(@reader) }

spec fn rows_after<Row: csv.Csv + Owned>(reader: csv.Reader) -> [Row] {
  decreases reader.remaining().size

  next = advanced(reader) else return []
  if decoded<Row>(next) is some(row) {
    [row] + rows_after<Row>(next)
  } else {
    rows_after<Row>(next)
  }
}

// The file is well formed to its end, and each row is either blank or a Row.
pub spec fn is_readable<Row: csv.Csv + Owned>(text: Str) -> Bool {
  opened(text) is some(reader) and is_readable_after<Row>(reader)
}

pub spec fn Reader.is_rest_readable(self) -> Bool { is_readable_after<Row>(@reader) }

spec fn is_readable_after<Row: csv.Csv + Owned>(reader: csv.Reader) -> Bool {
  decreases reader.remaining().size

  next = advanced(reader) else return is_at_end(reader)
  (is_blank(next.row) or decoded<Row>(next) is not none) and is_readable_after<Row>(next)
}

// The rest are only for the spec functions above, which can't make a call that edits or may panic.

fn opened(text: Str) -> csv.Reader? {
  open(text) catch _ { return none }
}

fn advanced(reader: csv.Reader) -> csv.Reader? {
  var next = copy reader
  has_row = next.next() catch _ { false }
  if has_row { next } else { none }
}

fn is_at_end(reader: csv.Reader) -> Bool {
  var next = copy reader
  has_row = next.next() catch _ { return false }
  not has_row
}

fn decoded<Row: csv.Csv + Owned>(reader: csv.Reader) -> Row? {
  if is_blank(reader.row) { return none }
  decode<Row>(reader) catch _ { return none }
}
