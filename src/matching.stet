// What it means for employees and their weeks to match the rows of the files. Only claims use this.
part of records

pub spec data Rows {
  rates: List<RateRow> = [],
  hours: List<HoursRow> = [],
  bonuses: List<BonusRow> = [],
  payments: List<PayrollRow> = [],
  wages: List<PayrollRow> = [],
  ledger: List<ledger.Entry> = [],
}

// A row of payments.csv or of wages.csv, which differ only in the name of a column.
pub spec data PayrollRow { employee: Text, week: Date, cents: Int }

spec fn from_payments(rows: [PaymentRow]) -> [PayrollRow] {
  rows.map(row => PayrollRow {
    employee: row.employee.text,
    week: row.week,
    cents: row.premium.units,
  })
}

spec fn from_wages(rows: [WagesRow]) -> [PayrollRow] {
  rows.map(row => PayrollRow {
    employee: row.employee.text,
    week: row.week,
    cents: row.wages.units,
  })
}

spec fn Rows.with_payroll(self, kind: Kind, row: PayrollRow) -> Rows {
  match kind {
    :premium => Rows { ..self, payments: @payments + [row] }
    :wages => Rows { ..self, wages: @wages + [row] }
  }
}

// Hours have to be read before payroll's rows. A row of 0 is for no week if its week has no hours
// yet, and a day that came later would make that week without marking it as having a row.
spec fn Rows.lack_payroll(self) -> Bool { @payments.is_empty() and @wages.is_empty() }

pub spec fn rows_in(files: Files) -> Rows {
  Rows {
    rates: sheet.rows_in<RateRow>(files.rates),
    hours: sheet.rows_in<HoursRow>(files.hours),
    bonuses: sheet.rows_in<BonusRow>(files.bonuses),
    payments: from_payments(sheet.rows_in<PaymentRow>(files.payments)),
    wages: if files.wages is some(text) { from_wages(sheet.rows_in<WagesRow>(text)) } else { [] },
    ledger: sheet.rows_in<ledger.Entry>(files.ledger),
  }
}

// No file has a row that `rows_in` leaves out, apart from blank ones.
pub spec fn are_readable(files: Files) -> Bool {
  sheet.is_readable<RateRow>(files.rates)
    and sheet.is_readable<HoursRow>(files.hours)
    and sheet.is_readable<BonusRow>(files.bonuses)
    and sheet.is_readable<PaymentRow>(files.payments)
    and (if files.wages is some(text) { sheet.is_readable<WagesRow>(text) } else { true })
    and sheet.is_readable<ledger.Entry>(files.ledger)
}

// Nobody has two rows for one day, which could have its hours paid twice.
pub spec fn repeat_no_day(rows: [HoursRow]) -> Bool {
  every at, row in rows { is_new_day(row, rows[..at]) }
}

spec fn is_new_day(row: HoursRow, earlier: [HoursRow]) -> Bool {
  every other in earlier {
    other.employee.text != row.employee.text or other.date != row.date
  }
}

// No approval pays anyone the same kind twice for one week, so a row that's repeated can't count.
pub spec fn repeat_no_adjustment(rows: [ledger.Entry]) -> Bool {
  every at, row in rows {
    every other in rows[..at] {
      other.approval != row.approval
        or other.week != row.week
        or not pays(other, row.kind(), row.employee.text)
    }
  }
}

// Each week that has had back pay has a row of wages.
pub spec fn cover_all_back_pay(wages: [PayrollRow], entries: [ledger.Entry]) -> Bool {
  every entry in entries {
    entry.kind() != :wages or has_row_for(wages, entry.employee.text, entry.week)
  }
}

// Each employee matches the rows, and nobody is left out or there twice.
pub spec fn all_match(employees: [Employee], rows: Rows, first_day: Weekday) -> Bool {
  have_distinct_names(employees)
    and (every employee in employees { employee.matches(rows, first_day) })
    and every name: Text {
      employees.any(employee => employee.name == name) or has_nothing(rows, name, first_day)
    }
}

spec fn have_distinct_names(employees: [Employee]) -> Bool {
  every j in 0..employees.size {
    every i in 0..j { employees[i].name != employees[j].name }
  }
}

// The employee has their own bonuses and latest approval, and their weeks in order of date. A week
// is only left out if it would have no days and no money. Every week has days, so money that names
// no worked week can't match, and has to be refused.
spec fn Employee.matches(self, rows: Rows, first_day: Weekday) -> Bool {
  @bonuses == bonuses_of(rows.bonuses, @name)
    and is_latest(@latest_approval, rows.ledger, @name, none)
    and (every week in @weeks {
      not week.days.is_empty() and week.matches(rows, @name, first_day)
    })
    and (every j in 0..@weeks.size {
      every i in 0..j { @weeks[i].start < @weeks[j].start }
    })
    and every start: Date {
      @weeks.any(week => week.start == start) or Week { start }.matches(rows, @name, first_day)
    }
}

// The rows give this name no bonuses, no days and no money.
spec fn has_nothing(rows: Rows, name: Str, first_day: Weekday) -> Bool {
  bonuses_of(rows.bonuses, name).is_empty()
    and every start: Date { Week { start }.matches(rows, name, first_day) }
}

// The week has each of this employee's rows that belongs in it, once, and nothing else.
spec fn Week.matches(self, rows: Rows, name: Str, first_day: Weekday) -> Bool {
  @has_days(rows.hours, rows.rates, name, first_day)
    and @payroll_paid(@premium, rows.payments, name)
    and @payroll_paid(@wages, rows.wages, name)
    and @premium.by_ledger.units == ledger_cents(rows.ledger, :premium, name, @start)
    and @wages.by_ledger.units == ledger_cents(rows.ledger, :wages, name, @start)
    and is_latest(@latest_approval, rows.ledger, name, @start)
}

// `paid` has all that these rows of payroll's give the week.
spec fn Week.payroll_paid(self, paid: Paid, rows: [PayrollRow], name: Str) -> Bool {
  paid.by_payroll.units == payroll_cents(rows, name, @start)
    and paid.has_payroll_row == (not @days.is_empty() and has_row_for(rows, name, @start))
}

// Each day carries the rate that applies to its own date, so a raise reaches no earlier hours.
spec fn Week.has_days(
  self,
  hours: [HoursRow],
  pay: [RateRow],
  name: Str,
  first_day: Weekday,
) -> Bool {
  is_permutation(@days.map(day => (day.date, day.hours)), hours_of(hours, name, @start, first_day))
    and every day in @days { rates.applies(day.rate, rates_of(pay, name), day.date) }
}

spec fn bonuses_of(rows: [BonusRow], name: Str) -> [Bonus] {
  rows.filter(row => row.employee.text == name).map(row => Bonus {
    name: row.bonus.text,
    from: row.from,
    to: row.to,
    amount: row.amount,
    method: row.method else :hours,
  })
}

spec fn payroll_cents(rows: [PayrollRow], name: Str, start: Date) -> Int {
  rows.sum(row => if row.employee == name and row.week == start { row.cents } else { 0 })
}

pub spec fn has_row_for(rows: [PayrollRow], name: Str, start: Date) -> Bool {
  any row in rows { row.employee == name and row.week == start }
}

// It's from the employee's premium row with the highest approval number, and the later on a tie.
// With a `week`, only that week's rows count.
spec fn is_latest(approval: Approval?, rows: [ledger.Entry], name: Str, week: Date?) -> Bool {
  latest = approval else return every row in rows { not pays_premium(row, name, week) }
  any at, row in rows {
    pays_premium(row, name, week)
      and row.approval == latest.number
      and row.threshold == latest.policy.threshold
      and row.extra == latest.policy.extra
      and every other_at, other in rows {
        if pays_premium(other, name, week) {
          other.approval < row.approval or (other.approval == row.approval and other_at <= at)
        }
      }
  }
}

spec fn pays_premium(row: ledger.Entry, name: Str, week: Date?) -> Bool {
  pays(row, :premium, name) and (week is none or row.week == week)
}

spec fn pays(row: ledger.Entry, kind: Kind, name: Str) -> Bool {
  row.employee.text == name and row.kind() == kind
}

spec fn ledger_cents(rows: [ledger.Entry], kind: Kind, name: Str, start: Date) -> Int {
  rows.sum(row => if pays(row, kind, name) and row.week == start { row.amount.units } else { 0 })
}

spec fn rates_of(rows: [RateRow], name: Str) -> [RateChange] {
  rows
    .filter(row => row.employee.text == name)
    .map(row => RateChange { effective: row.effective, rate: row.rate })
}

spec fn hours_of(
  rows: [HoursRow],
  name: Str,
  start: Date,
  first_day: Weekday,
) -> [(Date, DayHours)] {
  rows
    .filter(row => row.employee.text == name and workweek.holds(start, row.date, first_day))
    .map(row => (row.date, row.hours))
}
