// Gathers the five files into each employee's workweeks. It refuses records that contradict each
// other, since guessing could pay something twice.
import csv
import time { Date }
import ./bonus { Bonus, BonusAmount, Method }
import ./ledger
import ./overtime { RatedDay }
import ./rates { RateChange }
import ./settle { Unsigned }
import ./sheet { Name, Problem, Sheet }
import ./units { Amount, DayHours, HourlyRate, Money }
import ./workweek { Weekday }

// The text of each file.
pub data Files { hours: Text, rates: Text, bonuses: Text, payments: Text, ledger: Text }

pub data Week {
  start: Date,
  days: List<RatedDay> = [],
  payroll_paid: Money = 0,
  adjusted: Unsigned = 0,
}

// The weeks, and their days, are in order of date.
pub type Employee {
  pub readonly name: Text,
  pub readonly weeks: List<Week>,
  pub readonly bonuses: List<Bonus>,
}
  claim bonus.have_distinct_names(@bonuses)

data HoursRow { employee: Name, date: Date, hours: DayHours }
data RateRow { employee: Name, effective: Date, rate: HourlyRate }

data BonusRow {
  employee: Name,
  bonus: Name,
  from: Date,
  to: Date,
  amount: BonusAmount,
  method: Method?,
}

data PaymentRow { employee: Name, week: Date, premium: Amount }

HoursRow is csv.Csv
RateRow is csv.Csv
BonusRow is csv.Csv
PaymentRow is csv.Csv

// The first line of a new file.
pub fn header(of: Sheet) -> Text {
  names = match of {
    :hours => csv.column_names<HoursRow>()
    :rates => csv.column_names<RateRow>()
    :bonuses => csv.column_names<BonusRow>()
    :payments => csv.column_names<PaymentRow>()
    :ledger => csv.column_names<ledger.Entry>()
  }

  "{names.join(",")}\n"
}

// What has been read about one employee so far.
type Draft {
  rates: List<RateChange> = [],
  weeks: Map<Date, Week> = Map(),
  bonuses: List<Bonus> = [],
}
  claim bonus.have_distinct_names(@bonuses)

type Drafts { first_day: Weekday, by_name: Map<Text, Draft> = Map() }

// Returns every employee that the files name, in order of name.
pub fn read(files: Files, first_day: Weekday) -> List<Employee> {
  var drafts = Drafts { first_day }

  // Hours need the rates, and payments need the weeks that the hours make.
  sheet.each_row<RateRow>(:rates, files.rates, (row, line) => drafts.add_rate(row, line))
  sheet.each_row<HoursRow>(:hours, files.hours, (row, line) => drafts.add_hours(row, line))
  sheet.each_row<BonusRow>(:bonuses, files.bonuses, (row, line) => drafts.add_bonus(row, line))
  sheet.each_row<PaymentRow>(:payments, files.payments, (row, line) => {
    if row.premium == 0 { return }
    drafts.paid_week(row.employee, row.week, :payments, line).payroll_paid += row.premium
  })

  sheet.each_row<ledger.Entry>(:ledger, files.ledger, (row, line) => {
    drafts.paid_week(row.employee, row.week, :ledger, line).adjusted += row.amount
  })

  var employees = drafts.by_name.map((name, draft) => draft.finish(name))
  employees.sort_by(employee => employee.name[..])
  employees
}

fn Drafts.add_rate(edit self, row: RateRow, line: Int) {
  edit draft = @by_name.get_or_insert(row.employee, Draft {})
  if draft.rates.any(change => change.effective == row.effective) {
    fail Problem {
      sheet: :rates,
      line,
      message: "{row.employee} already has a rate from {row.effective}",
    }
  }

  draft.rates.push(RateChange { effective: row.effective, rate: row.rate })
}

fn Drafts.add_hours(edit self, row: HoursRow, line: Int) {
  start = workweek.start_of(row.date, @first_day) else fail Problem {
    sheet: :hours,
    line,
    message: "the week of {row.date} starts before the year 0",
  }

  edit draft = @by_name.get_or_insert(row.employee, Draft {})
  edit week = draft.weeks.get_or_insert(start, Week { start })
  if week.days.any(day => day.date == row.date) {
    message =
      "{row.employee} already has hours on {row.date}; give each day one row, with its total"
    fail Problem { sheet: :hours, line, message }
  }

  rate = rates.rate_on(draft.rates, row.date) else fail Problem {
    sheet: :hours,
    line,
    message: "{row.employee} has no pay rate on {row.date}",
  }

  week.days.push(RatedDay { date: row.date, hours: row.hours, rate })
}

fn Drafts.add_bonus(edit self, row: BonusRow, line: Int) {
  if row.to < row.from {
    fail Problem { sheet: :bonuses, line, message: "the period ends before it starts" }
  }

  edit draft = @by_name.get_or_insert(row.employee, Draft {})
  if draft.bonuses.any(known => known.name == row.bonus) {
    message = "{row.employee} already has a bonus named {row.bonus}; to revise it, change its row"
    fail Problem { sheet: :bonuses, line, message }
  }

  method = row.method else :hours
  draft.bonuses.push(Bonus {
    name: row.bonus,
    from: row.from,
    to: row.to,
    amount: row.amount,
    method,
  })
}

// Finds the week that a payment was for. A payment that matched no week would go uncounted, and
// with a misspelled name or a wrong date, its overtime would be paid again.
fn Drafts.paid_week(self, employee: Str, start: Date, from: Sheet, line: Int) -> edit Week
    fails Problem {
  if start.weekday() != @first_day.number {
    message =
      "{start} doesn't start a workweek, since those start on {@first_day.name} (see --week-start)"
    fail Problem { sheet: from, line, message }
  }

  @week_of(employee, start) else {
    message =
      "{employee} has no hours in the week of {start}; if that's right, add a row of 0 hours"
    fail Problem { sheet: from, line, message }
  }
}

fn Drafts.week_of(self, employee: Str, start: Date) -> edit Week? {
  (try @by_name.get(employee)).weeks.get(start)
}

fn Draft.finish(self, name: Str) -> Employee {
  var weeks = @weeks.values()
  weeks.sort_by(week => week.start)
  for edit week in weeks {
    week.days.sort_by(day => day.date)
    if week.payroll_paid + week.adjusted < 0 {
      message = "more was taken back from {name} than was paid for the week of {week.start}"
      fail Problem { sheet: :payments, message }
    }
  }

  Employee { name, weeks, bonuses: @bonuses }
}
