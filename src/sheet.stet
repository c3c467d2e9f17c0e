// Reads the rows of the clerk's CSV files, and says which line is at fault when it can't.
import csv

pub table Sheet | file: Str {
  hours         | "hours.csv"
  rates         | "rates.csv"
  bonuses       | "bonuses.csv"
  payments      | "payments.csv"
  ledger        | "ledger.csv"
}

// Something in a file that the clerk has to correct.
pub data Problem { sheet: Sheet, line: Int? = none, message: Text }

pub fn Problem.describe(self) -> Text {
  if @line is some(line) {
    "{@sheet.file}, line {line}: {@message}"
  } else {
    "{@sheet.file}: {@message}"
  }
}

// Names are printed as they are, so one mustn't be able to control the terminal.
pub type Name = Text where is_name(it), "can't be blank or have control characters"

fn is_name(text: Str) -> Bool {
  not text.is_blank() and not text.chars.any(c => c.is_unsafe_to_print() or c is '\n' | '\t')
}

// Column names are matched in any case, and without the spaces around them.
pub fn open(text: Str) -> csv.Reader {
  var reader = csv.named_reader(text, ',')
  reader.rename_columns(name => name.trim().lower_ascii())
  reader
}

// Passes each row and its line number to `handle`. Columns that `Row` doesn't name are ignored.
pub fn each_row<Row: csv.Csv + Owned>(sheet: Sheet, text: Str, handle: fn(Row, Int) fails Problem) {
  var rows = start_reading<Row>(sheet, text)
  while rows.next() is some(row) { handle(row, rows.line()) }
}

// The rows of a file that haven't been read yet. Its claims are how a proof knows that `each_row`
// passes on all of `rows_in(text)`, once each and in order.
type Rows<Row: csv.Csv + Owned> { sheet: Sheet, reader: csv.Reader }

fn start_reading<Row: csv.Csv + Owned>(sheet: Sheet, text: Str) -> Rows<Row> {
  claim if succeeds { result.remaining() == rows_in<Row>(text) }

  reader = open(text) catch bad { fail syntax_problem(sheet, bad) }

  // This is checked even with no rows, so that an emptied file isn't taken for "nothing paid".
  for column in csv.column_names<Row>() {
    if not reader.names.has(column) {
      fail Problem { sheet, message: "the header has no column named {column}" }
    }
  }

  Rows { sheet, reader }
}

// Returns none at the end of the file.
fn Rows.next(edit self) -> Row? {
  claim if succeeds {
    if result is some(row) {
      (old self).remaining() == [row] + @remaining()
    } else {
      (old self).remaining().is_empty()
    }
  }

  while @reader.next() catch bad { fail syntax_problem(@sheet, bad) } {
    invariant @remaining() == (old self).remaining()

    if is_blank(@reader.row) { continue }
    return decode<Row>(@reader) catch bad {
      hint = if bad.hint.is_empty() { "" } else { " ({bad.hint})" }
      fail Problem { sheet: @sheet, line: bad.line, message: "{bad.column} {bad.message}{hint}" }
    }
  }

  none
}

// The line of the row that `next` last returned.
fn Rows.line(self) -> Int { @reader.line }

fn syntax_problem(sheet: Sheet, bad: csv.ParseError) -> Problem {
  Problem { sheet, line: bad.line, message: "{bad.kind.message()}" }
}

fn is_blank(cells: [Text]) -> Bool { cells.all(cell => cell.is_blank()) }

fn decode<Row: csv.Csv + Owned>(reader: csv.Reader) -> Row {
  reader.decode<Row>(csv.RecordOptions { trim_cells: true })
}

// What claims mean by a file's rows: all that the CSV library finds in it, apart from blank ones.
pub spec fn rows_in<Row: csv.Csv + Owned>(text: Str) -> [Row] {
  if opened(text) is some(reader) { rows_after<Row>(reader) } else { [] }
}

spec fn Rows.remaining(self) -> [Row] { rows_after<Row>(@reader) }

spec fn rows_after<Row: csv.Csv + Owned>(reader: csv.Reader) -> [Row] {
  decreases reader.remaining().size

  next = advanced(reader) else return []
  if decoded<Row>(next) is some(row) {
    [row] + rows_after<Row>(next)
  } else {
    rows_after<Row>(next)
  }
}

// The rest are only for the spec functions above, which can't make a call that edits or may panic.

fn opened(text: Str) -> csv.Reader? {
  open(text) catch _ { return none }
}

fn advanced(reader: csv.Reader) -> csv.Reader? {
  var next = copy reader
  has_row = next.next() catch _ { false }
  if has_row { next } else { none }
}

fn decoded<Row: csv.Csv + Owned>(reader: csv.Reader) -> Row? {
  if is_blank(reader.row) { return none }
  decode<Row>(reader) catch _ { return none }
}
