// Gathers the files into each employee's workweeks. It refuses records that contradict each
// other, since guessing could pay something twice.
part matching, proofs/records

import csv
import time { Date }
import ./bonus { Bonus, BonusAmount, Method }
import ./ledger { ApprovalNumber }
import ./names { Name }
import ./overtime { Policy, RatedDay }
import ./rates { RateChange }
import ./settle { Kind, Unsigned }
import ./sheet { Problem, Sheet }
import ./units { Amount, DayHours, HourlyRate, Money }
import ./workweek { Weekday }

// The text of each file. `wages` is none unless the clerk has asked for back pay.
pub data Files {
  hours: Text,
  rates: Text,
  bonuses: Text,
  payments: Text,
  wages: Text? = none,
  ledger: Text,
}

// What has been paid toward one week's premium, or toward its wages.
pub data Paid {
  by_payroll: Money = 0,
  has_payroll_row: Bool = false,  // Even one of 0, or some that add up to 0.
  by_ledger: Unsigned = 0,
}

pub data Week {
  start: Date,
  days: List<RatedDay> = [],
  premium: Paid = Paid {},
  wages: Paid = Paid {},
  latest_approval: Approval? = none,
}

pub fn Week.paid(self, kind: Kind) -> edit Paid {
  match kind {
    :premium => @premium
    :wages => @wages
  }
}

// An approval of some premium in the ledger, and the two numbers that it was worked out with.
pub data Approval { number: ApprovalNumber, policy: Policy }

// Back pay is only worked out for a week that has a row in wages.csv.
pub fn Week.is_checked(self) -> Bool { @wages.has_payroll_row }

// The weeks, and their days, are in order of date.
pub type Employee {
  pub readonly name: Text,
  pub readonly weeks: List<Week>,
  pub readonly bonuses: List<Bonus>,
  pub readonly latest_approval: Approval?,
}
  claim bonus.have_distinct_names(@bonuses)

data HoursRow { employee: Name, date: Date, hours: DayHours }
data RateRow { employee: Name, effective: Date, rate: HourlyRate }

data BonusRow {
  employee: Name,
  bonus: Name,
  from: Date,
  to: Date,
  amount: BonusAmount,
  method: Method?,
}

data PaymentRow { employee: Name, week: Date, premium: Amount }
data WagesRow { employee: Name, week: Date, wages: Amount }

HoursRow is csv.Csv
RateRow is csv.Csv
BonusRow is csv.Csv
PaymentRow is csv.Csv
WagesRow is csv.Csv

// The first line of a new file.
pub fn header(of: Sheet) -> Text {
  columns = match of {
    :hours => csv.column_names<HoursRow>()
    :rates => csv.column_names<RateRow>()
    :bonuses => csv.column_names<BonusRow>()
    :payments => csv.column_names<PaymentRow>()
    :wages => csv.column_names<WagesRow>()
    :ledger => csv.column_names<ledger.Entry>()
  }

  "{columns.join(",")}\n"
}

// What has been read about one employee so far.
type Draft {
  rates: List<RateChange> = [],
  weeks: Map<Date, Week> = Map(),
  bonuses: List<Bonus> = [],
  latest_approval: Approval? = none,
}
  claim bonus.have_distinct_names(@bonuses)

type Drafts { first_day: Weekday, by_name: Map<Text, Draft> = Map() }

// Returns every employee that the files name, in order of name.
pub fn read(files: Files, first_day: Weekday) -> List<Employee> {
  claim if succeeds {
    are_readable(files) and all_match(result, rows_in(files), first_day)
  }

  claim if succeeds { repeat_no_day(rows_in(files).hours) }
  claim if succeeds { repeat_no_adjustment(rows_in(files).ledger) }
  claim if succeeds and files.wages is not none {
    cover_all_back_pay(rows_in(files).wages, rows_in(files).ledger)
  }

  gather(files, first_day).finish()
}

fn gather(files: Files, first_day: Weekday) -> Drafts {
  spec rows = rows_in(files)
  claim if succeeds { result.first_day == first_day and result.matches(rows) }
  claim if succeeds { are_readable(files) and repeat_no_day(rows.hours) }
  claim if succeeds { repeat_no_adjustment(rows.ledger) }
  claim if succeeds and files.wages is not none { cover_all_back_pay(rows.wages, rows.ledger) }

  var drafts = Drafts { first_day }

  // Hours need the rates, and payments need the weeks that the hours make.
  var changes = sheet.reader_of<RateRow>(:rates, files.rates)
  while changes.next() is some(row) {
    invariant changes.all() == rows.rates
    invariant changes.is_rest_readable() == sheet.is_readable<RateRow>(files.rates)
    invariant drafts.matches(Rows { rates: changes.seen })

    drafts.add_rate(row, changes.line())
  }

  var days = sheet.reader_of<HoursRow>(:hours, files.hours)
  while days.next() is some(row) {
    invariant days.all() == rows.hours
    invariant days.is_rest_readable() == sheet.is_readable<HoursRow>(files.hours)
    invariant drafts.matches(Rows { rates: rows.rates, hours: days.seen })
    invariant repeat_no_day(days.seen)

    drafts.add_hours(row, days.line())
  }

  var bonuses = sheet.reader_of<BonusRow>(:bonuses, files.bonuses)
  while bonuses.next() is some(row) {
    invariant bonuses.all() == rows.bonuses
    invariant bonuses.is_rest_readable() == sheet.is_readable<BonusRow>(files.bonuses)
    invariant drafts.matches(Rows { rates: rows.rates, hours: rows.hours, bonuses: bonuses.seen })

    drafts.add_bonus(row, bonuses.line())
  }

  var payments = sheet.reader_of<PaymentRow>(:payments, files.payments)
  while payments.next() is some(row) {
    invariant from_payments(payments.all()) == rows.payments
    invariant payments.is_rest_readable() == sheet.is_readable<PaymentRow>(files.payments)
    invariant drafts.matches(Rows {
      ..rows,
      payments: from_payments(payments.seen),
      wages: [],
      ledger: [],
    })

    drafts.add_payroll(:premium, row.employee.text, row.week, row.premium, payments.line())
  }

  if files.wages is some(text) {
    var wages = sheet.reader_of<WagesRow>(:wages, text)
    while wages.next() is some(row) {
      invariant from_wages(wages.all()) == rows.wages
      invariant wages.is_rest_readable() == sheet.is_readable<WagesRow>(text)
      invariant drafts.matches(Rows { ..rows, wages: from_wages(wages.seen), ledger: [] })

      drafts.add_payroll(:wages, row.employee.text, row.week, row.wages, wages.line())
    }
  }

  var entries = sheet.reader_of<ledger.Entry>(:ledger, files.ledger), keys = Set<ledger.EntryKey>()
  while entries.next() is some(row) {
    invariant entries.all() == rows.ledger
    invariant entries.is_rest_readable() == sheet.is_readable<ledger.Entry>(files.ledger)
    invariant drafts.matches(Rows { ..rows, ledger: entries.seen })
    invariant if files.wages is not none { cover_all_back_pay(rows.wages, entries.seen) }
    invariant repeat_no_adjustment(entries.seen)
    invariant every entry in entries.seen { keys.has(entry.key()) }

    refuse_repeat(edit keys, row, entries.line())
    if files.wages is not none { drafts.refuse_unchecked(row, entries.line()) }
    drafts.add_adjustment(row, entries.line())
  }

  drafts
}

fn Drafts.add_rate(edit self, row: RateRow, line: Int) {
  claim every rows: Rows {
    if succeeds and (old self).matches(rows) and rows.hours.is_empty() {
      @matches(Rows { ..rows, rates: rows.rates + [row] })
    }
  }

  edit draft = @by_name.get_or_insert(row.employee.text, Draft {})
  if draft.rates.any(change => change.effective == row.effective) {
    fail Problem {
      sheet: :rates,
      line,
      message: "{row.employee} already has a rate from {row.effective}",
    }
  }

  draft.rates.push(RateChange { effective: row.effective, rate: row.rate })
}

fn Drafts.add_hours(edit self, row: HoursRow, line: Int) {
  claim every rows: Rows {
    if succeeds and (old self).matches(rows) and rows.lack_payroll() {
      @matches(Rows { ..rows, hours: rows.hours + [row] })
    }
  }

  claim every rows: Rows {
    if succeeds and (old self).matches(rows) { is_new_day(row, rows.hours) }
  }

  start = workweek.start_of(row.date, @first_day) else fail Problem {
    sheet: :hours,
    line,
    message: "the week of {row.date} starts before the year 0",
  }

  edit draft = @by_name.get_or_insert(row.employee.text, Draft {})
  edit week = draft.weeks.get_or_insert(start, Week { start })
  if week.days.any(day => day.date == row.date) {
    message =
      "{row.employee} already has hours on {row.date}; give each day one row, with its total"
    fail Problem { sheet: :hours, line, message }
  }

  rate = rates.rate_on(draft.rates, row.date) else fail Problem {
    sheet: :hours,
    line,
    message: "{row.employee} has no pay rate on {row.date}",
  }

  week.days.push(RatedDay { date: row.date, hours: row.hours, rate })
  proof @gains_day(old self, row, start, rate)
}

fn Drafts.add_bonus(edit self, row: BonusRow, line: Int) {
  claim every rows: Rows {
    if succeeds and (old self).matches(rows) {
      @matches(Rows { ..rows, bonuses: rows.bonuses + [row] })
    }
  }

  if row.to < row.from {
    fail Problem { sheet: :bonuses, line, message: "the period ends before it starts" }
  }

  edit draft = @by_name.get_or_insert(row.employee.text, Draft {})
  if draft.bonuses.any(known => known.name == row.bonus.text) {
    message = "{row.employee} already has a bonus named {row.bonus}; to revise it, change its row"
    fail Problem { sheet: :bonuses, line, message }
  }

  method = row.method else :hours
  draft.bonuses.push(Bonus {
    name: row.bonus.text,
    from: row.from,
    to: row.to,
    amount: row.amount,
    method,
  })
}

// Adds a row of payments.csv or of wages.csv.
fn Drafts.add_payroll(edit self, kind: Kind, employee: Str, start: Date, amount: Money, line: Int) {
  spec row = PayrollRow { employee, week: start, cents: amount.units }
  claim every rows: Rows {
    if succeeds and (old self).matches(rows) { @matches(rows.with_payroll(kind, row)) }
  }

  // A row of 0 loses no money if it matches no week.
  if amount == 0 and @week_of(employee, start) is none { return }

  edit paid = @paid_week(employee, start, payroll_sheet(kind), line).paid(kind)
  paid.by_payroll += amount
  paid.has_payroll_row = true
  proof @gains_payroll(old self, kind, row)
}

pub table payroll_sheet(kind: Kind) -> Sheet {
  :premium => :payments
  :wages   => :wages
}

// A row that was pasted again would count as paid twice, and leave its employee short. The keys of
// the rows so far are kept outside the drafts, so that their memory is freed before `finish`.
fn refuse_repeat(edit keys: Set<ledger.EntryKey>, row: ledger.Entry, line: Int) {
  if keys.add(row.key()) { return }

  message = "{row.employee} already has this adjustment for {row.week} in approval {row.approval}"
  fail Problem { sheet: :ledger, line, message }
}

// Back pay for a week that isn't checked would go uncounted, and another week could be paid it
// again.
fn Drafts.refuse_unchecked(self, row: ledger.Entry, line: Int) {
  claim every rows: Rows {
    if succeeds and @matches(rows) { cover_all_back_pay(rows.wages, [row]) }
  }

  if row.kind() != :wages { return }
  if @week_of(row.employee.text, row.week) is some(week) and week.is_checked() { return }

  message = "{row.employee} has back pay for the week of {row.week}, so that week needs hours and a row in wages.csv"
  fail Problem { sheet: :ledger, line, message }
}

fn Drafts.add_adjustment(edit self, row: ledger.Entry, line: Int) {
  claim every rows: Rows {
    if succeeds and (old self).matches(rows) {
      @matches(Rows { ..rows, ledger: rows.ledger + [row] })
    }
  }

  edit week = @paid_week(row.employee.text, row.week, :ledger, line)
  week.paid(row.kind()).by_ledger += row.amount
  week.latest_approval = later_approval(week.latest_approval, row)

  edit draft = @by_name.get(row.employee.text) else panic("the employee has that week")
  draft.latest_approval = later_approval(draft.latest_approval, row)
  proof @gains_adjustment(old self, row)
}

// A spreadsheet may have sorted the ledger, so the last row needn't be the latest.
fn later_approval(known: Approval?, row: ledger.Entry) -> Approval? {
  // It serves both for the employee's latest approval, and for that of the row's week.
  claim every rows: Rows {
    every week: Date? {
      if (week is none or week == row.week)
          and is_latest(known, rows.ledger, row.employee.text, week) {
        is_latest(result, rows.ledger + [row], row.employee.text, week)
      }
    }
  }

  policy = row.policy() else return known
  if known is some(latest) and latest.number > row.approval { return known }
  Approval { number: row.approval, policy }
}

// Finds the week that a payment was for. A payment that matched no week would go uncounted, and
// with a misspelled name or a wrong date, its overtime would be paid again.
fn Drafts.paid_week(self, employee: Str, start: Date, from: Sheet, line: Int) -> edit Week
    fails Problem {
  if start.weekday() != @first_day.number {
    message =
      "{start} doesn't start a workweek, since those start on {@first_day.name} (see --week-start)"
    fail Problem { sheet: from, line, message }
  }

  @week_of(employee, start) else {
    message =
      "{employee} has no hours in the week of {start}; if that's right, add a row of 0 hours"
    fail Problem { sheet: from, line, message }
  }
}

fn Drafts.week_of(self, employee: Str, start: Date) -> edit Week? {
  (try @by_name.get(employee)).weeks.get(start)
}

fn Drafts.finish(self) -> List<Employee> {
  claim every rows: Rows {
    if succeeds and @matches(rows) { all_match(result, rows, @first_day) }
  }

  var employees = List<Employee>()
  for name, draft in @by_name {
    invariant every other: Text {
      employees.any(employee => employee.name == other)
        == (@by_name.has(other) and not _rest.has(other))
    }

    invariant have_distinct_names(employees)
    invariant every rows: Rows {
      if @matches(rows) {
        every employee in employees { employee.matches(rows, @first_day) }
      }
    }

    employees.push(draft.finish(name))
  }

  employees.sort_by(employee => employee.name[..])
  prove every rows: Rows {
    every name: Text {
      if @matches(rows) and not @by_name.has(name) { has_nothing(rows, name, @first_day) }
    }
  }

  employees
}

fn Draft.finish(self, name: Str) -> Employee {
  claim if succeeds { result.name == name }
  claim every rows: Rows {
    every first_day: Weekday {
      if succeeds and @matches(rows, name, first_day) { result.matches(rows, first_day) }
    }
  }

  var weeks = @weeks.values()
  weeks.sort_by(week => week.start)
  spec sorted = weeks
  for edit week in weeks {
    week.days.sort_by(day => day.date)
    for kind in Kind.all {
      if week.paid(kind).by_payroll + week.paid(kind).by_ledger < 0 {
        message = "more was taken back from {name} than was paid for the week of {week.start}"
        fail Problem { sheet: payroll_sheet(kind), message }
      }
    }
  }

  employee = Employee { name, weeks, bonuses: @bonuses, latest_approval: @latest_approval }
  prove every rows: Rows {
    every first_day: Weekday {
      if @matches(rows, name, first_day) { employee.matches(rows, first_day) }
    }
  } by {
    sorting_loses_nothing(self, sorted, employee, rows, first_day)
  }

  employee
}
