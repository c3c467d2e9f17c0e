import ./helpers { date, files_of, usual_policy }

const rate = "Ann,2026-01-01,20\n"
const day = "Ann,2026-01-05,8\n"

fn complaint(files: Files, first_day: Weekday = :monday) -> Text {
  _ = read(files, first_day) catch problem { return problem.describe() }
  "accepted"
}

test "rows in any order are gathered into sorted weeks, at each day's rate" {
  files = files_of(
    hours: "Bo,2026-01-05,1\nAnn,2026-01-12,9\nAnn,2026-01-11,7\nAnn,2026-01-05,8\n",
    rates: "Bo,2026-01-01,15\nAnn,2026-01-11,22\n" + rate,
    bonuses: "Ann,Q1,2026-01-01,2026-03-31,100,\nBo,Q1,2026-01-01,2026-03-31,100,weeks\n",
    payments: "Ann,2026-01-05,30\nAnn,2026-01-05,-5\nAnn,2026-06-01,0\n",
    ledger: "1,then,Ann,2026-01-05,2,0,40,0.5\n2,then,Ann,2026-01-05,3,0,40,0.5\n",
  )
  employees = read(files, :monday)

  expect employees.map(employee => "{employee.name} {employee.bonuses[0].method.name}")
    == ["Ann hours", "Bo weeks"]
  expect employees[0].weeks.map(week => week.start) == [date("2026-01-05"), date("2026-01-12")]
  expect employees[0].weeks[0] == Week {
    start: date("2026-01-05"),
    days: [
      RatedDay { date: date("2026-01-05"), hours: 8, rate: 20 },
      RatedDay { date: date("2026-01-11"), hours: 7, rate: 22 },
    ],
    premium: Paid { by_payroll: 25, has_payroll_row: true, by_ledger: 5 },
    latest_approval: Approval { number: 2, policy: usual_policy },
  }
}

test "a repeated day, rate or bonus is refused" {
  expect complaint(files_of(day + day, rate))
    == "hours.csv, line 3: Ann already has hours on 2026-01-05; give each day one row, with its total"
  expect complaint(files_of(day, rate + "Ann,2026-01-01,21\n"))
    == "rates.csv, line 3: Ann already has a rate from 2026-01-01"
  expect complaint(files_of(day, rate, "Ann,Q1,2026-01-01,2026-03-31,100,\n".repeat(2)))
    == "bonuses.csv, line 3: Ann already has a bonus named Q1; to revise it, change its row"
}

test "hours need a rate and a week" {
  expect complaint(files_of(day, "Ann,2026-01-06,20\n"))
    == "hours.csv, line 2: Ann has no pay rate on 2026-01-05"
  expect complaint(files_of("Ann,0000-01-01,8\n"))
    == "hours.csv, line 2: the week of 0000-01-01 starts before the year 0"
}

test "a bonus needs a period, an amount and a known method" {
  expect complaint(files_of(bonuses: "Ann,Q1,2026-01-02,2026-01-01,1,\n"))
    == "bonuses.csv, line 2: the period ends before it starts"
  expect complaint(files_of(bonuses: "Ann,Q1,2026-01-01,2026-01-01,-1,\n"))
    == "bonuses.csv, line 2: amount can't be negative"
  expect complaint(files_of(bonuses: "Ann,Q1,2026-01-01,2026-01-01,1,days\n"))
    .starts_with("bonuses.csv, line 2: method ")
}

test "a payment that matches no week is refused, and not dropped" {
  expect complaint(files_of(day, rate, payments: "ann,2026-01-05,5\n"))
    == "payments.csv, line 2: ann has no hours in the week of 2026-01-05; if that's right, add a row of 0 hours"
  expect complaint(files_of(day, rate, ledger: "1,then,Ann,2026-01-12,2,2,40,0.5\n"))
    == "ledger.csv, line 2: Ann has no hours in the week of 2026-01-12; if that's right, add a row of 0 hours"
  expect complaint(files_of(day, rate, ledger: "1,then,Ann,2026-01-05,2,2,40,0.5\n"), :sunday)
    == "ledger.csv, line 2: 2026-01-05 doesn't start a workweek, since those start on sunday (see --week-start)"
}

test "no more can be taken back than was paid" {
  adjustment = "1,then,Ann,2026-01-05,2,2,40,0.5\n"
  expect complaint(files_of(day, rate, payments: "Ann,2026-01-05,-2\n", ledger: adjustment))
    == "accepted"
  expect complaint(files_of(day, rate, payments: "Ann,2026-01-05,-2.01\n", ledger: adjustment))
    == "payments.csv: more was taken back from Ann than was paid for the week of 2026-01-05"
}

test "back pay in the ledger is kept apart from the premium" {
  rows = "1,then,Ann,2026-01-05,2,2,40,0.5\n2,then,Ann,2026-01-05,30,160,,\n3,then,Ann,2026-01-05,4,164, , \n"
  ann = read(files_of(day, rate, ledger: rows), :monday)[0]
  expect (ann.weeks[0].premium.by_ledger, ann.weeks[0].wages.by_ledger) == (2, 34)
  expect ann.latest_approval?.number == 1
  expect complaint(files_of(day, rate, payments: "Ann,2026-01-05,-2.01\n", ledger: rows))
    == "payments.csv: more was taken back from Ann than was paid for the week of 2026-01-05"
}

test "a ledger row with just one of the two numbers is refused" {
  numbers = each("40,", ",0.5")
  expect complaint(files_of(day, rate, ledger: "1,then,Ann,2026-01-05,2,2,{numbers}\n"))
    == "ledger.csv, line 2: the row needs both threshold and extra, or neither if it's back pay"
}

test "back pay needs a week with hours, as any ledger row does" {
  expect complaint(files_of(day, rate, ledger: "1,then,Ann,2026-01-12,2,2,,\n"))
    == "ledger.csv, line 2: Ann has no hours in the week of 2026-01-12; if that's right, add a row of 0 hours"
}

test "a ledger without the two numbers' columns isn't taken for back pay" {
  text = "approval,approved_at,employee,week,amount,due\n1,then,Ann,2026-01-05,2,2\n"
  expect complaint(Files { ..files_of(day, rate), ledger: text })
    == "ledger.csv: the header has no column named threshold"
}

test "rows of wages add up, and even one of 0 has its week checked" {
  hours = day + "Ann,2026-01-12,8\nAnn,2026-01-19,8\n"
  wages =
    "Ann,2026-01-05,170\nAnn,2026-01-12,0\nAnn,2026-01-05,-10\nAnn,2026-01-20,0\nCy,2026-01-19,0\n"
  [ann] = read(files_of(hours, rate, wages: wages), :monday) else panic("Cy's row is for no week")

  expect ann.weeks.map(week => "{week.wages.by_payroll} {week.is_checked()}")
    == ["160.00 true", "0.00 true", "0.00 false"]
  expect ann.weeks.all(week => week.premium == Paid {})
}

test "wages that match no week are refused, and not dropped" {
  expect complaint(files_of(day, rate, wages: "ann,2026-01-05,5\n"))
    == "wages.csv, line 2: ann has no hours in the week of 2026-01-05; if that's right, add a row of 0 hours"
  expect complaint(files_of(day, rate, wages: "Ann,2026-01-06,5\n"))
    == "wages.csv, line 2: 2026-01-06 doesn't start a workweek, since those start on monday (see --week-start)"
  expect complaint(Files { ..files_of(day, rate), wages: "" })
    == "wages.csv: the header has no column named employee"
}

test "no more wages can be taken back than the week's wages and back pay" {
  rows = "1,then,Ann,2026-01-05,50,50,40,0.5\n1,then,Ann,2026-01-05,2,160,,\n"
  (premium, wages) = ("Ann,2026-01-05,50\n", "Ann,2026-01-05,10\nAnn,2026-01-05,")
  expect complaint(files_of(day, rate, "", premium, rows, wages + "-12\n")) == "accepted"
  expect complaint(files_of(day, rate, "", premium, rows, wages + "-12.01\n"))
    == "wages.csv: more was taken back from Ann than was paid for the week of 2026-01-05"
}

test "when wages are read, back pay needs a checked week" {
  hours = day + each("", "Ann,2026-01-12,8\n")
  wages = each("", "Ann,2026-01-05,160\n", "Bo,2026-01-12,0\n", "Ann,2026-01-13,0\n")
  expect complaint(files_of(hours, rate, ledger: "1,then,Ann,2026-01-12,2,2,,\n", wages: wages))
    == "ledger.csv, line 2: Ann has back pay for the week of 2026-01-12, so that week needs hours and a row in wages.csv"
}

test "a no-break space after a name doesn't make a second employee or bonus" {
  rates = rate + "Ann\u{a0},2026-01-06,22\n"
  employees = read(files_of(day + "Ann\u{a0},2026-01-06,8\n", rates), :monday)
  expect employees.map(employee => employee.name) == ["Ann"]

  bonuses = "Ann,Q1,2026-01-01,2026-03-31,100,\nAnn,Q1\u{a0},2026-01-01,2026-03-31,120,\n"
  expect complaint(files_of(day, rate, bonuses))
    == "bonuses.csv, line 3: Ann already has a bonus named Q1; to revise it, change its row"
}

// Unicode's spaces, with the ones that have no width.
const spaces = " \t\u{a0}\u{1680}\u{2000}\u{2001}\u{2002}\u{2003}\u{2004}\u{2005}\u{2006}\u{2007}\u{2008}\u{2009}\u{200a}\u{200b}\u{202f}\u{205f}\u{2060}\u{3000}\u{feff}"

type Gap = List<u8> where it.size <= 3
data Padding { before: Gap = [], after: Gap = [] }

fn Padding.around(self, name: Str) -> Text { "{gap_text(@before)}{name}{gap_text(@after)}" }

fn gap_text(gap: Gap) -> Text {
  all = spaces.char_list()
  gap.map(pick => "{all[Int(pick) % all.size]}").join("")
}

// Every column that holds a name has its own padding.
fn padded_files(padding: [Padding; 7]) -> Files {
  padded = padding[..6].map(each => each.around("Zoë Lee"))
  files_of(
    hours: "{padded[0]},2026-01-05,8\n",
    rates: "{padded[1]},2026-01-01,20\n",
    bonuses: "{padded[2]},{padding[6].around("Q1 sales")},2026-01-01,2026-03-31,100,\n",
    payments: "{padded[3]},2026-01-05,30\n",
    ledger: "1,then,{padded[4]},2026-01-05,2,0,40,0.5\n",
    wages: "{padded[5]},2026-01-05,160\n",
  )
}

test "no spaces around a name change what's read, in any file" (padding: [Padding; 7]) {
  employees = read(padded_files(padding), :monday)
  expect employees == read(padded_files([Padding {}; 7]), :monday)
  expect employees.map(each => "{each.name}: {each.bonuses[0].name}") == ["Zoë Lee: Q1 sales"]
}

// Good records, but that one of their cells holds `cell`. The cells are counted through all of the
// files, so a column that's added is tried too.
fn files_with_cell(position: Int, cell: Str) -> Files {
  var rows = List<Text>(), passed = 0
  for sample in sample_rows {
    var cells = sample.split(',').map(each => Text(each))
    if 0 <= position - passed < cells.size { cells[position - passed] = cell }
    passed += cells.size
    rows.push(cells.join(","))
  }

  files_of(rows[0], rows[1], rows[2], rows[3], rows[4], rows[5])
}

const sample_rows = [
  "Ann,2026-01-05,8",
  "Ann,2026-01-01,20",
  "Ann,Q1,2026-01-01,2026-03-31,100,hours",
  "Ann,2026-01-05,30",
  "1,then,Ann,2026-01-05,2,32,40,0.5",
  "Ann,2026-01-05,160",
]

type Hundredths = Int where 1 <= it <= 99_999
type Zeros = Int where 1 <= it <= 20

test "in any column, money is refused with a third place, and no other decimal is for its zeros" (
  number: Hundredths,
  zeros: Zeros,
  is_padded: Bool,
) {
  (open, close) = if is_padded { ("\" +", "\t\"") } else { ("", "") }
  start = "{open}{number / 100}.{(number % 100).zero_pad(2)}"
  var sums = 0
  for position in 0..sample_rows.sum(row => row.split(',').count()) {
    plain = complaint(files_with_cell(position, "{start}{close}"))
    with_digit = complaint(files_with_cell(position, "{start}1{close}"))
    with_zeros = complaint(files_with_cell(position, "{start}{"0".repeat(zeros)}{close}"))
    if with_digit.ends_with("at most 2 decimal places") {
      expect (plain, with_zeros) == ("accepted", with_digit)
      sums += 1
    } else if not with_digit.ends_with("approval must be a whole number") {
      expect (with_zeros == "accepted") == (plain == "accepted")
    }
  }

  expect sums == 5
}

test "an approval number can have zeros after a point, unless they could mean thousands" {
  rest = "then,Ann,2026-01-05,2,32,40,0.5\n"
  expect complaint(files_of(day, rate, ledger: "{each("269.00", "269.0000")},{rest}")) == "accepted"
  expect complaint(files_of(day, rate, ledger: "269.000,{rest}"))
    == "ledger.csv, line 2: approval must be a whole number"
}

test "money is found by its column's name, and an extra column isn't taken for it" {
  files = files_of(day, rate)
  expect complaint(Files { ..files, payments: " Premium ,week,employee\n-.000,2026-01-05,Ann\n" })
    == "payments.csv, line 2: premium must be a number with at most 2 decimal places"
  expect complaint(Files {
    ..files,
    payments: "employee,week,premium,wages,amount\nAnn,2026-01-05,1.,1.000,1.000\n",
  }) == "accepted"
}

test "an exponent can't give money a third place" {
  expect complaint(files_of(day, rate, wages: "Ann,2026-01-05,1.5e-1\n")) == "accepted"
  expect complaint(files_of(day, rate, wages: "Ann,2026-01-05,{each("1000e-3", "1.50E-1")}\n"))
    == "wages.csv, line 2: wages must be a number with at most 2 decimal places"
}

// There are so few of these that most lists of them have two that are alike, or nearly so.
data Identity { is_first_approval: Bool, is_ann: Bool, is_first_week: Bool, is_back_pay: Bool }

test "a ledger is refused just if it repeats a row, and at the first repeat" (
  rows: List<(Identity, Hundredths, Padding)>,
  reads_wages: Bool,
) {
  var text = "", expected = "accepted"
  for at, (identity, amount, padding) in rows {
    number = if identity.is_first_approval { 1 } else { 2 }
    name = if identity.is_ann { "Ann" } else { "Bo" }
    week = if identity.is_first_week { "2026-01-05" } else { "2026-01-12" }
    policy = if identity.is_back_pay { "," } else { "{amount % 100},0.5" }
    text.add("{number},at {at},{padding.around(name)},{week},{amount},{at},{policy}\n")
    if expected == "accepted" and rows[..at].any(earlier => earlier.0 == identity) {
      expected = "ledger.csv, line {at + 2}: {name} already has this adjustment for {week} in approval {number}"
    }
  }

  // These will do as rows of hours, and of wages.
  weeks = "Ann,2026-01-05,8\nAnn,2026-01-12,8\nBo,2026-01-05,8\nBo,2026-01-12,8\n"
  wages: Str? = if reads_wages { weeks } else { none }
  expect complaint(files_of(weeks, rate + "Bo,2026-01-01,18\n", ledger: text, wages: wages))
    == expected
}
