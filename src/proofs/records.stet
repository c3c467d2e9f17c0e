// Why the drafts match the rows that have been read so far, and still do once they are sorted.
part of records

spec fn Drafts.draft(self, name: Str) -> Draft { @by_name.get(name) else Draft {} }

spec fn Draft.week(self, start: Date) -> Week { @weeks.get(start) else Week { start } }

// These rows, and no others, have been added.
spec fn Drafts.matches(self, rows: Rows) -> Bool {
  opaque
  every name: Text { @draft(name).matches(rows, name, @first_day) }
}

spec fn Draft.matches(self, rows: Rows, name: Str, first_day: Weekday) -> Bool {
  @rates == rates_of(rows.rates, name)
    and @bonuses == bonuses_of(rows.bonuses, name)
    and is_latest(@latest_approval, rows.ledger, name, none)
    and @has_matching_weeks(rows, name, first_day)
}

spec fn Draft.has_matching_weeks(self, rows: Rows, name: Str, first_day: Weekday) -> Bool {
  every start: Date {
    @weeks.has(start) == (@week(start).days.size > 0)
      and @week(start).start == start
      and @week(start).matches(rows, name, first_day)
  }
}

// Since `was`, just this week of this employee's has been made or changed, and their latest
// approval has become `latest`.
spec fn Drafts.has_changed_only(
  self,
  was: Drafts,
  employee: Str,
  start: Date,
  latest: Approval?,
) -> Bool {
  @first_day == was.first_day and every name: Text {
    @draft(name).rates == was.draft(name).rates
      and @draft(name).bonuses == was.draft(name).bonuses
      and @draft(name).latest_approval
        == (if name == employee { latest } else { was.draft(name).latest_approval })
      and every other: Date {
        if name == employee and other == start {
          @draft(name).weeks.has(other)
        } else {
          @draft(name).weeks.has(other) == was.draft(name).weeks.has(other)
            and @draft(name).week(other) == was.draft(name).week(other)
        }
      }
  }
}

proof fn one_more_day(rows: [HoursRow], row: HoursRow, name: Str, start: Date, first_day: Weekday) {
  claim hours_of(rows + [row], name, start, first_day)
    == if row.employee.text == name and workweek.holds(start, row.date, first_day) {
      hours_of(rows, name, start, first_day) + [(row.date, row.hours)]
    } else {
      hours_of(rows, name, start, first_day)
    }
}

// The row's week has gained just its day, at that day's own rate.
proof fn Drafts.gains_day(self, was: Drafts, row: HoursRow, start: Date, rate: HourlyRate) {
  spec name = row.employee.text
  spec before = was.draft(name).week(start)
  spec week = @draft(name).week(start)

  require @has_changed_only(was, name, start, was.draft(name).latest_approval)
  require workweek.holds(start, row.date, @first_day),
    rates.applies(rate, was.draft(name).rates, row.date)
  require not before.days.any(day => day.date == row.date)
  require week == Week { ..before, days: week.days }
  require week.days == before.days + [RatedDay { date: row.date, hours: row.hours, rate }]

  claim every rows: Rows {
    if was.matches(rows) { is_new_day(row, rows.hours) }
  } by {
    was.lacks_day(rows, row, start)
  }

  claim every rows: Rows {
    if was.matches(rows) and rows.lack_payroll() {
      @matches(Rows { ..rows, hours: rows.hours + [row] })
    }
  } by {
    spec more = Rows { ..rows, hours: rows.hours + [row] }
    prove before.start == start and before.matches(rows, name, @first_day)
    prove week.matches(more, name, @first_day) by {
      prove week.days.map(each => (each.date, each.hours))
        == before.days.map(each => (each.date, each.hours)) + [(row.date, row.hours)]
    }

    prove every anyone: Text {
      every other: Date { @draft(anyone).week(other).matches(more, anyone, @first_day) }
    } by {
      one_more_day(rows.hours, row, anyone, other, @first_day)

      // The other weeks still match, since the new row belongs in none of them.
      if workweek.holds(other, row.date, @first_day) {
        workweek.weeks_never_overlap(start, other, row.date, @first_day)
      }
    }
  }
}

// The row's week has gained just its amount, in this kind of pay.
proof fn Drafts.gains_payroll(self, was: Drafts, kind: Kind, row: PayrollRow) {
  spec before = was.draft(row.employee).week(row.week)
  spec week = @draft(row.employee).week(row.week)

  require was.draft(row.employee).weeks.has(row.week)
  require @has_changed_only(was, row.employee, row.week, was.draft(row.employee).latest_approval)
  require week == Week { ..before, premium: week.premium, wages: week.wages }
  require every each: Kind {
    if each == kind {
      week.paid(each).by_payroll.units == before.paid(each).by_payroll.units + row.cents
        and week.paid(each).has_payroll_row
        and week.paid(each).by_ledger == before.paid(each).by_ledger
    } else {
      week.paid(each) == before.paid(each)
    }
  }

  claim every rows: Rows {
    if was.matches(rows) { @matches(rows.with_payroll(kind, row)) }
  } by {
    spec more = rows.with_payroll(kind, row)
    prove before.start == row.week
      and before.days.size > 0
      and before.matches(rows, row.employee, @first_day)
    prove week.matches(more, row.employee, @first_day)
    prove every name: Text {
      every start: Date { @draft(name).week(start).matches(more, name, @first_day) }
    } by {
      spec other = was.draft(name).week(start)
      if name != row.employee or start != row.week {
        other.is_unaffected_by_payroll(rows, kind, row, name, @first_day)
      }
    }
  }
}

proof fn Week.is_unaffected_by_payroll(
  self,
  rows: Rows,
  kind: Kind,
  row: PayrollRow,
  name: Str,
  first_day: Weekday,
) {
  require @matches(rows, name, first_day)
  require row.employee != name or row.week != @start

  claim @matches(rows.with_payroll(kind, row), name, first_day)
}

// The row's week has gained just its amount, and it may be the latest approval of that week and of
// its employee.
proof fn Drafts.gains_adjustment(self, was: Drafts, row: ledger.Entry) {
  spec name = row.employee.text
  spec before = was.draft(name).week(row.week)
  spec week = @draft(name).week(row.week)

  require was.draft(name).weeks.has(row.week)
  require @has_changed_only(
    was,
    name,
    row.week,
    later_approval(was.draft(name).latest_approval, row),
  )
  require week.start == before.start, week.days == before.days
  require week.latest_approval == later_approval(before.latest_approval, row)
  require every kind: Kind {
    week.paid(kind).by_payroll == before.paid(kind).by_payroll
      and week.paid(kind).has_payroll_row == before.paid(kind).has_payroll_row
      and week.paid(kind).by_ledger.units
        == before.paid(kind).by_ledger.units + if kind == row.kind() { row.amount.units } else { 0 }
  }

  claim every rows: Rows {
    if was.matches(rows) { @matches(Rows { ..rows, ledger: rows.ledger + [row] }) }
  } by {
    spec more = Rows { ..rows, ledger: rows.ledger + [row] }
    prove before.start == row.week and before.matches(rows, name, @first_day)
    prove is_latest(week.latest_approval, more.ledger, name, row.week)
    prove every anyone: Text {
      every start: Date { @draft(anyone).week(start).matches(more, anyone, @first_day) }
    } by {
      spec had = was.draft(anyone).week(start)
      if anyone != name or start != row.week {
        had.is_unaffected_by_entry(rows, row, anyone, @first_day)
      }
    }

    prove every anyone: Text {
      is_latest(@draft(anyone).latest_approval, more.ledger, anyone, none)
    }
  }
}

proof fn Week.is_unaffected_by_entry(
  self,
  rows: Rows,
  row: ledger.Entry,
  name: Str,
  first_day: Weekday,
) {
  require @matches(rows, name, first_day), row.employee.text != name or row.week != @start

  claim @matches(Rows { ..rows, ledger: rows.ledger + [row] }, name, first_day)
}

// An earlier row for this day would have put the day in its week.
proof fn Drafts.lacks_day(self, rows: Rows, row: HoursRow, start: Date) {
  spec week = @draft(row.employee.text).week(start)

  require @matches(rows), workweek.holds(start, row.date, @first_day)
  require not week.days.any(day => day.date == row.date)

  claim is_new_day(row, rows.hours)

  spec listed = hours_of(rows.hours, row.employee.text, start, @first_day)
  prove week.start == start and week.matches(rows, row.employee.text, @first_day)

  prove every each in listed { each.0 != row.date }
}

spec fn Week.is_reordering_of(self, was: Week) -> Bool {
  @start == was.start
    and @premium == was.premium
    and @wages == was.wages
    and @latest_approval == was.latest_approval
    and is_permutation(@days, was.days)
}

proof fn reordered_week_matches(week: Week, was: Week, rows: Rows, name: Str, first_day: Weekday) {
  require week.is_reordering_of(was), was.matches(rows, name, first_day)

  claim week.matches(rows, name, first_day)

  prove is_permutation(
    week.days.map(day => (day.date, day.hours)),
    was.days.map(day => (day.date, day.hours)),
  )
}

proof fn sorting_loses_nothing(
  draft: Draft,
  sorted: [Week],
  employee: Employee,
  rows: Rows,
  first_day: Weekday,
) {
  require draft.matches(rows, employee.name, first_day), employee.bonuses == draft.bonuses
  require employee.latest_approval == draft.latest_approval
  require is_permutation(sorted, draft.weeks.values()), employee.weeks.size == sorted.size
  require every j in 0..sorted.size {
    every i in 0..j { sorted[i].start <= sorted[j].start }
  }

  require every at, was in sorted { employee.weeks[at].is_reordering_of(was) }

  claim employee.matches(rows, first_day)

  spec name = employee.name
  spec values = draft.weeks.values()
  prove every start, week in draft.weeks {
    week.start == start and week.matches(rows, name, first_day)
  }

  prove every at, week in employee.weeks { week.matches(rows, name, first_day) } by {
    reordered_week_matches(week, sorted[at], rows, name, first_day)
  }

  prove every j in 0..values.size {
    every i in 0..j { values[i].start != values[j].start }
  }

  prove every start: Date {
    employee.weeks.any(week => week.start == start) or Week { start }.matches(rows, name, first_day)
  }
}
