import ./helpers { date, files_of }

fn entry_for(name: Str) -> Entry {
  Entry {
    approval: 8,
    approved_at: "now",
    employee: Name { text: name },
    week: date("2026-01-05"),
    amount: 1.5,
    due: 9,
    threshold: 40,
    extra: 0.5,
  }
}

test "approvals are numbered on from the highest" {
  expect next_approval(files_of().ledger) == 1
  expect next_approval(
    files_of(ledger: "7,then,A,2026-01-05,1,1,40,0.5\n2,then,A,2026-01-05,1,1,40,0.5").ledger
  ) == 8
}

expect next_approval(files_of(ledger: "7,then,A,2026-01-05,1,1,,").ledger) == 8

test "a row of back pay leaves both numbers blank" {
  entry = Entry { ..entry_for("Ann"), threshold: none, extra: none }
  expect with_entries(files_of().ledger, [entry])
    == files_of(ledger: "8,now,Ann,2026-01-05,1.50,9.00,,\n").ledger
}

test "new rows follow a ledger that a spreadsheet has saved" {
  saved = "\u{feff}Employee,Week,Amount,Note,approval,approved_at,due,threshold,extra\r\nBo,2026-01-05,2,sent,7,then,2,40,0.5"
  expect with_entries(saved, [entry_for("Lee, Ann")])
    == "{saved}\r\n\"Lee, Ann\",2026-01-05,1.50,,8,now,9.00,40.0000,0.5000\r\n"
}

test "an entry reads back as it was written" (entry: Entry) {
  var read = List<Entry>()
  text = with_entries(files_of().ledger, [entry])
  var rows = sheet.reader_of<Entry>(:ledger, text)
  while rows.next() is some(row) { read.push(row) }

  // Cells lose the spaces around them as they're read.
  expect read == [Entry { ..entry, approved_at: entry.approved_at.trim_chars(blanks) }]
}

const blanks = ascii_set(" \t")

test "a ledger that recorded too much, too little or the wrong thing is noticed" {
  (ann, bo, cy) = (entry_for("Ann"), entry_for("Bo"), entry_for("Cy"))
  before = with_entries(files_of().ledger, [cy])
  expect has_gained_only(before, with_entries(before, [ann, bo]), [ann, bo])

  written: List<Entry> = each(
    [cy, ann, bo, bo],
    [cy, ann, Entry { ..bo, amount: 1.51 }],
    [cy, ann, Entry { ..bo, week: date("2026-01-12") }],
    [cy, ann, cy],
    [cy, ann],
    [ann, bo],
  )
  expect not has_gained_only(before, with_entries(files_of().ledger, written), [ann, bo])
}
