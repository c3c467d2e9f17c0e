// Reads the rows of the clerk's CSV files, and says which line is at fault when it can't.
import csv

pub table Sheet | file: Str {
  hours         | "hours.csv"
  rates         | "rates.csv"
  bonuses       | "bonuses.csv"
  payments      | "payments.csv"
  ledger        | "ledger.csv"
}

// Something in a file that the clerk has to correct.
pub data Problem { sheet: Sheet, line: Int? = none, message: Text }

pub fn Problem.describe(self) -> Text {
  if @line is some(line) {
    "{@sheet.file}, line {line}: {@message}"
  } else {
    "{@sheet.file}: {@message}"
  }
}

// Names are printed as they are, so one mustn't be able to control the terminal.
pub type Name = Text where is_name(it), "can't be blank or have control characters"

fn is_name(text: Str) -> Bool {
  not text.is_blank() and not text.chars.any(c => c.is_unsafe_to_print() or c is '\n' | '\t')
}

// Column names are matched in any case, and without the spaces around them.
pub fn open(text: Str) -> csv.Reader {
  var reader = csv.named_reader(text, ',')
  reader.rename_columns(name => name.trim().lower_ascii())
  reader
}

// Passes each row and its line number to `handle`. Columns that `Row` doesn't name are ignored.
pub fn each_row<Row: csv.Csv + Owned>(sheet: Sheet, text: Str, handle: fn(Row, Int) fails Problem) {
  {
    var reader = open(text)

    // This is checked even with no rows, so that an emptied file isn't taken for "nothing paid".
    for column in csv.column_names<Row>() {
      if not reader.names.has(column) {
        fail Problem { sheet, message: "the header has no column named {column}" }
      }
    }

    while reader.next() {
      if reader.row.all(cell => cell.is_blank()) { continue }
      handle(reader.decode<Row>(csv.RecordOptions { trim_cells: true }), reader.line)
    }
  } catch e {
    fail match e {
      csv.ParseError(bad) => Problem { sheet, line: bad.line, message: "{bad.kind.message()}" }
      csv.RecordError(bad) => {
        hint = if bad.hint.is_empty() { "" } else { " ({bad.hint})" }
        Problem { sheet, line: bad.line, message: "{bad.column} {bad.message}{hint}" }
      }
      Problem(problem) => problem
    }
  }
}
