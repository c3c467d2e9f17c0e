import time { Date }
import ./names { Name }
import ./units { DayHours }

data Sample { employee: Name, date: Date, hours: DayHours }
Sample is csv.Csv

fn read(text: Str) -> Text {
  var seen = ""
  {
    var rows = reader_of<Sample>(:hours, text)
    while rows.next() is some(row) { seen.add("{rows.line()}: {row.employee} {row.hours};") }
  } catch problem {
    return problem.describe()
  }

  seen
}

const header = "employee,date,hours\n"

test "a spreadsheet's export is read" {
  text = "\u{feff}Hours, Date ,Note,Employee\r\n 7.5 ,2026-01-05,late,\"Lee, Ann\"\r\n,,,\r\n\r\n8,2026-01-06,,Zoë"
  expect read(text) == "2: Lee, Ann 7.5000;5: Zoë 8.0000;"
}

test "a missing column is refused even with no rows" {
  expect read("") == "hours.csv: the header has no column named employee"
  expect read("employee,date\n") == "hours.csv: the header has no column named hours"
}

fn complaint(row: Str) -> Text { read(header + row).trim_prefix("hours.csv, line 2: ") }

test "a bad cell is refused with its line and column" {
  expect read(header + "Ann,2026-01-05,8\nAnn,2026-01-06,24.01")
    == "hours.csv, line 3: hours must be from 0 to 24"
  expect complaint("Ann,2026-01-05,-1") == "hours must be from 0 to 24"
  expect complaint("Ann,2026-01-05," + each("7:30", "7.33333"))
    == "hours must be a number with at most 4 decimal places"
  expect complaint("Ann,2026-01-05,")
    == "hours is empty, but must be a number with at most 4 decimal places"
  expect complaint("Ann,2026-02-30,8") == "date must be a date, such as 2026-01-02"
  expect complaint("Ann,2026-01-05,7,5") == "a row has a different number of cells than the header"
  expect complaint(each(" ", "A\u{1b}[2J") + ",2026-01-05,8")
    == "employee can't be blank or have control characters"
}
