import ./helpers { files_of, usual_policy }
import ./records { Files }

const rates = "Ann,0001-01-01,20\nBo,0001-01-01,20\n"

fn warnings_for(files: Files, everyone: [Employee] = []) -> List<Text> {
  statements = records.read(files, :monday).map(each => statement.recalculate(each, usual_policy))
  likely_slips(statements, everyone, usual_policy, back_pay: false)
}

// This leaves out the names that have no hours, as Bo's often does.
fn slips(hours: Str, bonuses: Str = "", payments: Str = "", ledger: Str = "") -> List<Text> {
  warnings_for(files_of(hours, rates, bonuses, payments, ledger))
}

test "a name with no hours may be misspelled" {
  files = files_of("Ann,2026-01-06,8\n", "Ann,2026-01-01,20\nann,2026-01-06,22\n")
  expect warnings_for(files, everyone: records.read(files, :monday))
    == ["ann has a rate or a bonus but no hours; is the name misspelled?"]
}

// Ann's weeks run from 2026-01-05 to 2026-01-25, with leave in the middle one.
const with_leave = "Ann,2026-01-06,8\nAnn,2026-01-20,8\n"

expect slips(with_leave, "Ann,Q1,2026-01-05,2026-01-25,5,\n").is_empty()

expect slips(with_leave, "Ann,Q1,2026-01-01,2026-03-31,0,\nBo,Q1,2026-01-01,2026-03-31,0,\n")
  .is_empty()

test "a bonus beyond the employee's own weeks is named once, whatever others worked" {
  period = each("2026-01-04,2026-01-25", "2026-01-05,2026-01-26", "0000-01-01,9999-12-31")
  others = each("", "Bo,2025-12-01,8\nBo,2026-03-02,8\n")
  expect slips(with_leave + others, "Ann,Q1,{period},5,\n")
    == ["Ann's bonus Q1 covers weeks before or after their hours; are some hours missing?"]
}

test "rows of 0 hours confirm a late start and an early end" {
  hours = with_leave + "Ann,2026-01-04,0\nAnn,9999-12-31,0\n"
  expect slips(hours, "Ann,Q1,2025-12-29,9999-12-31,5,\n").is_empty()
}

// A ledger of Ann's, from each row's approval number and its "threshold,extra". Each is for
// another week, so that several can be from one approval.
fn slips_after(approvals: [(Int, Str)]) -> List<Text> {
  var rows = ""
  for at, (number, policy) in approvals {
    rows.add("{number},then,Ann,2026-01-{(19 - 7 * at).zero_pad(2)},1,1,{policy}\n")
  }

  slips(with_leave + "Ann,2026-01-13,8\n", ledger: rows)
}

fn repriced(options: Str) -> List<Text> {
  ["Ann was last approved with {options}; this run reprices every past week"]
}

test "either number is compared by value, and printed as the heading would" {
  expect slips_after([(1, "40.00,0.500")]).is_empty()
  expect slips_after([(1, "40.0001,0.5")]) == repriced("--threshold 40.0001 --extra 0.5")
  expect slips_after([(1, "40,1.0000")]) == repriced("--threshold 40 --extra 1")
  expect slips_after([(1, "0.0000,0")]) == repriced("--threshold 0 --extra 0")
}

test "the latest approval has the highest number, and is the later row on a tie" {
  expect slips_after([(10, "40,0.5"), (9, "35,0.5")]).is_empty()
  expect slips_after([(2, "35,0.5"), (2, "40,0.5"), (1, "30,0.5")]).is_empty()
  expect slips_after([(2, "40,0.5"), (1, "30,0.5"), (2, "35,0.5")])
    == repriced("--threshold 35 --extra 0.5")
}

// Each of these weeks is due 80.00.
const two_long_weeks =
  "Ann,2026-01-12,24\nAnn,2026-01-13,24\nAnn,2026-01-05,24\nAnn,2026-01-06,24\n"

fn no_row(count: Int, earliest: Str) -> List<Text> {
  [
    "Ann has no row in payments.csv for {count} of the weeks owed, starting with {earliest}; is a payment missing?",
  ]
}

test "any row that names the week will do" {
  row = each("Ann,2026-01-05,0.00\n", "Ann,2026-01-05,5\n", "Ann,2026-01-05,5\nAnn,2026-01-05,-5\n")
  expect slips(two_long_weeks, payments: row) == no_row(1, "2026-01-12")
}

test "a row of 0 for another name or date is accepted, but is for no week" {
  row = each(
    "",
    "Bo,2026-01-05,0\n",
    "ann,2026-01-05,0\n",
    "Ann,2026-01-06,0\n",
    "Ann,2026-01-19,0\n",
  )
  expect slips(two_long_weeks, payments: row) == no_row(2, "2026-01-05")
}

test "a ledger row won't do, but a week that's owed nothing isn't counted" {
  expect slips(two_long_weeks, ledger: "1,then,Ann,2026-01-05,79.99,80,40,0.5\n")
    == no_row(2, "2026-01-05")
  expect slips(two_long_weeks, ledger: "1,then,Ann,2026-01-05,80,80,40,0.5\n")
    == no_row(1, "2026-01-12")

  // The second week is covered by what the first doesn't need.
  expect slips(two_long_weeks, ledger: "1,then,Ann,2026-01-05,160,160,40,0.5\n").is_empty()
}

test "back pay is nobody's latest approval" {
  expect slips_after([(1, ",")]).is_empty()
  expect slips_after([(1, "35,0.5"), (1, ","), (2, ",")]) == repriced("--threshold 35 --extra 0.5")
}

test "the weeks that were worked and have no wages are counted" {
  hours =
    two_long_weeks + "Ann,2025-12-29,0\nAnn,2026-01-19,0\nAnn,2026-01-20,0.0001\nBo,2026-01-05,0\n"
  files = files_of(
    hours,
    rates,
    wages: each("Ann,2026-01-05,0\n", "Ann,2026-01-05,5\nAnn,2026-01-13,0\n"),
  )
  statements =
    records.read(files, :monday).map(employee => statement.recalculate(employee, usual_policy))
  expect statements.filter_map(each => missing_rows(each, :wages)) == [
    "Ann has no row in wages.csv for 2 of the weeks worked, starting with 2026-01-12; those wages weren't checked",
  ]
}

// Ann's latest approval has the usual numbers, and is for a third week. Each of these is a row's
// approval number, its day in January, its amount and its "threshold,extra".
fn week_slips(approvals: [(Int, Str, Int, Str)], latest: Str = "40,0.5") -> List<Text> {
  rows = approvals.map(
    ((number, day, amount, policy)) => "{number},then,Ann,2026-01-{day},{amount},1,{policy}\n"
  )
  slips(
    two_long_weeks + "Ann,2026-01-19,8\n",
    payments: "Ann,2026-01-05,0\nAnn,2026-01-12,0\n",
    ledger: "99,then,Ann,2026-01-19,1,1,{latest}\n{rows.join("")}",
  )
}

fn week_repriced(day: Str, options: Str) -> List<Text> {
  ["Ann's week of 2026-01-{day} was last approved with {options}; this run reprices it"]
}

test "only the earliest repriced week is named, and none if the employee is warned of" {
  rows = [(1, "12", 1, "35,0.5"), (2, "05", 1, "40.0000,0.2500")]
  expect week_slips(rows) == week_repriced("05", "--threshold 40 --extra 0.25")
  expect week_slips(rows, latest: "30,0.5") == repriced("--threshold 30 --extra 0.5")
}

test "a week goes by the value of the numbers in its premium row with the highest approval" {
  expect week_slips([(10, "05", 1, "40.00,0.500"), (9, "05", 1, "35,0.5")]).is_empty()
  expect week_slips([(10, "05", 1, "35,0.5"), (9, "05", 1, "40,0.5"), (11, "05", 1, ",")])
    == week_repriced("05", "--threshold 35 --extra 0.5")
}

test "a week that's offered no premium isn't repriced" {
  expect week_slips([(1, "05", 80, "30,0.5"), (2, "12", 1, "35,0.5")])
    == week_repriced("12", "--threshold 35 --extra 0.5")

  // What the second week lacks is covered by the third week's adjustment.
  expect week_slips([(1, "12", 79, "35,0.5")]).is_empty()
}
