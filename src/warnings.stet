// Finds records that may be right, but would give a wrong answer if they're a slip.
import time { Date }
import ./bonus { Bonus }
import ./overtime { Policy }
import ./records { Approval, Employee }
import ./settle { Kind }
import ./statement { Line, Statement }
import ./wording

spec fn is_repriced(statement: Statement, policy: Policy) -> Bool {
  has_other_numbers(statement.latest_approval, policy) or any line in statement.lines {
    line.premium.owed > 0 and has_other_numbers(line.week.latest_approval, policy)
  }
}

spec fn has_other_numbers(approval: Approval?, policy: Policy) -> Bool {
  approval is some(latest)
    and (latest.policy.threshold != policy.threshold or latest.policy.extra != policy.extra)
}

// The week is owed premium with no row in payments.csv, or was worked with none in wages.csv.
spec fn lacks_row(line: Line, kind: Kind) -> Bool {
  match kind {
    :premium => line.premium.owed > 0 and not line.week.premium.has_payroll_row
    :wages => not line.week.wages.has_payroll_row and line.week.days.any(day => day.hours > 0)
  }
}

spec fn lacks_rows(statement: Statement, kind: Kind) -> Bool {
  statement.lines.any(line => lacks_row(line, kind))
}

// No week starts by the bonus's first day, or none ends on or after its last.
spec fn outruns(earned: Bonus, week_starts: [Date]) -> Bool {
  earned.amount > 0
    and not (week_starts.any(start => start <= earned.from)
      and week_starts.any(start => time.epoch_day(start) + 6 >= time.epoch_day(earned.to)))
}

// Every warning, in the order in which they're printed. `statements` are for the employees that the
// command includes, and `everyone` is all that the files name.
pub fn likely_slips(
  statements: [Statement],
  everyone: [Employee],
  policy: Policy,
  back_pay: Bool,
) -> List<Text> {
  // There's a warning for each slip, and no other.
  claim result.size
    == statements.count(each => is_repriced(each, policy))
      + statements.count(each => lacks_rows(each, :premium))
      + statements.sum(each => each.bonuses.count(earned => outruns(earned, each.week_starts)))
      + (if back_pay { statements.count(each => lacks_rows(each, :wages)) } else { 0 })
      + everyone.count(employee => employee.weeks.is_empty())

  // A preview with no warning offers no money for a week that payroll hasn't reported on, or at
  // numbers that the employee's last approval, or the week's own, didn't use.
  claim if result.is_empty() {
    every each in statements {
      every line in each.lines {
        line.premium.owed <= 0
          or (line.week.premium.has_payroll_row
            and (each.latest_approval?.policy else policy) == policy
            and (line.week.latest_approval?.policy else policy) == policy)
      }
    }
  }

  // Looking for them can't stop a preview.
  claim never panics

  repriced = statements.filter_map(each => other_numbers(each, policy))
  no_payments = statements.filter_map(each => missing_rows(each, :premium))
  beyond_hours = statements.flat_map(missing_hours)
  no_wages: List<Text> = if back_pay {
    statements.filter_map(each => missing_rows(each, :wages))
  } else {
    []
  }

  misspelled = everyone.filter_map(no_hours)

  prove repriced.size == statements.count(each => is_repriced(each, policy))
  prove no_payments.size == statements.count(each => lacks_rows(each, :premium))
  prove beyond_hours.size
    == statements.sum(each => each.bonuses.count(earned => outruns(earned, each.week_starts)))
  prove if back_pay {
    no_wages.size == statements.count(each => lacks_rows(each, :wages))
  }

  repriced + no_payments + beyond_hours + no_wages + misspelled
}

fn other_numbers(statement: Statement, policy: Policy) -> Text? {
  claim (result is not none) == is_repriced(statement, policy)

  if other_options(statement.latest_approval, policy) is some(options) {
    return "{statement.employee} was last approved with {options}; this run reprices every past week"
  }

  // The latest approval may have left some weeks out, as one with --from does.
  for line in statement.lines {
    if line.premium.owed > 0 and other_options(line.week.latest_approval, policy) is some(options) {
      return "{statement.employee}'s week of {line.week.start} was last approved with {options}; this run reprices it"
    }
  }

  none
}

// The approval's two options, if either differs from this run's.
fn other_options(approval: Approval?, policy: Policy) -> Text? {
  claim (result is not none) == has_other_numbers(approval, policy)

  approved = try approval?.policy
  if approved == policy { return none }

  "--threshold {wording.threshold(approved)} --extra {wording.extra(approved)}"
}

// Without its row, a premium that payroll did pay would be paid again, and wages go unchecked.
fn missing_rows(statement: Statement, kind: Kind) -> Text? {
  claim (result is not none) == lacks_rows(statement, kind)

  weeks = weeks_without_row(statement.lines, kind)
  earliest = try weeks.min()
  (which, doubt) = match kind {
    :premium => ("owed", "is a payment missing?")
    :wages => ("worked", "those wages weren't checked")
  }

  file = records.payroll_sheet(kind).file
  "{statement.employee} has no row in {file} for {weeks.size} of the weeks {which}, starting with {earliest}; {doubt}"
}

fn weeks_without_row(lines: [Line], kind: Kind) -> List<Date> {
  claim result == lines.filter(line => lacks_row(line, kind)).map(line => line.week.start)

  lines.filter_map(line => {
    needs_row = match kind {
      :premium => line.premium.owed > 0
      :wages => line.week.days.any(day => day.hours > 0)
    }

    if needs_row and not line.week.paid(kind).has_payroll_row { line.week.start } else { none }
  })
}

fn missing_hours(statement: Statement) -> List<Text> {
  claim result.size == statement.bonuses.count(earned => outruns(earned, statement.week_starts))

  var found = List<Text>()
  for earned in statement.bonuses {
    if not is_beyond_hours(earned, statement.week_starts) { continue }
    found.push(
      "{statement.employee}'s bonus {earned.name} covers weeks before or after their hours; are some hours missing?"
    )
  }

  found
}

// If some of a bonus's weeks were left out of the hours file, the others get too much of it.
fn is_beyond_hours(earned: Bonus, week_starts: [Date]) -> Bool {
  claim result == outruns(earned, week_starts)

  // Without a warning, no day that earned the bonus is before or after all of the employee's weeks.
  claim every day: Date {
    if not result and earned.amount > 0 and earned.from <= day <= earned.to {
      week_starts.any(start => start <= day)
        and week_starts.any(start => time.epoch_day(day) <= time.epoch_day(start) + 6)
    }
  }

  starts_before = week_starts.all(start => earned.from < start)
  ends_after = week_starts.all(start => time.days_between(start, earned.to) >= 7)
  earned.amount > 0 and (starts_before or ends_after)
}

fn no_hours(employee: Employee) -> Text? {
  claim (result is not none) == employee.weeks.is_empty()

  if not employee.weeks.is_empty() { return none }
  "{employee.name} has a rate or a bonus but no hours; is the name misspelled?"
}
