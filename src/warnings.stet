// Finds records that may be right, but would give a wrong answer if they're a slip.
import time { Date }
import ./bonus { Bonus }
import ./overtime { Policy }
import ./records { Approval, Employee }
import ./statement { Line, Statement }
import ./wording

spec fn is_repriced(statement: Statement, policy: Policy) -> Bool {
  has_other_numbers(statement.latest_approval, policy) or any line in statement.lines {
    line.premium.owed > 0 and has_other_numbers(line.week.latest_approval, policy)
  }
}

spec fn has_other_numbers(approval: Approval?, policy: Policy) -> Bool {
  approval is some(latest)
    and (latest.policy.threshold != policy.threshold or latest.policy.extra != policy.extra)
}

spec fn lacks_payment(line: Line) -> Bool {
  line.premium.owed > 0 and not line.week.premium.has_payroll_row
}

// No week starts by the bonus's first day, or none ends on or after its last.
spec fn outruns(earned: Bonus, week_starts: [Date]) -> Bool {
  earned.amount > 0
    and not (week_starts.any(start => start <= earned.from)
      and week_starts.any(start => time.epoch_day(start) + 6 >= time.epoch_day(earned.to)))
}

// The slips that would overpay these employees, a kind at a time.
pub fn likely_slips(statements: [Statement], policy: Policy) -> List<Text> {
  // There's a warning for each slip, and no other.
  claim result.size
    == statements.count(each => is_repriced(each, policy))
      + statements.count(each => each.lines.any(line => lacks_payment(line)))
      + statements.sum(each => each.bonuses.count(earned => outruns(earned, each.week_starts)))

  // A preview with no warning offers no money for a week that payroll hasn't reported on, or at
  // numbers that the employee's last approval, or the week's own, didn't use.
  claim if result.is_empty() {
    every each in statements {
      every line in each.lines {
        line.premium.owed <= 0
          or (line.week.premium.has_payroll_row
            and (each.latest_approval?.policy else policy) == policy
            and (line.week.latest_approval?.policy else policy) == policy)
      }
    }
  }

  // Looking for them can't stop a preview.
  claim never panics

  statements.filter_map(each => other_numbers(each, policy))
    + statements.filter_map(no_payment)
    + statements.flat_map(missing_hours)
}

spec fn is_unchecked(line: Line) -> Bool {
  not line.week.wages.has_payroll_row and line.week.days.any(day => day.hours > 0)
}

// The employees who may be owed wages that a run with --back-pay doesn't show.
pub fn unchecked_wages(statements: [Statement]) -> List<Text> {
  claim result.size == statements.count(each => each.lines.any(line => is_unchecked(line)))
  claim never panics

  statements.filter_map(no_wages)
}

pub fn names_without_hours(employees: [Employee]) -> List<Text> {
  var found = List<Text>()
  for employee in employees {
    if employee.weeks.is_empty() {
      found.push("{employee.name} has a rate or a bonus but no hours; is the name misspelled?")
    }
  }

  found
}

fn other_numbers(statement: Statement, policy: Policy) -> Text? {
  claim (result is not none) == is_repriced(statement, policy)

  if other_options(statement.latest_approval, policy) is some(options) {
    return "{statement.employee} was last approved with {options}; this run reprices every past week"
  }

  // The latest approval may have left some weeks out, as one with --from does.
  for line in statement.lines {
    if line.premium.owed > 0 and other_options(line.week.latest_approval, policy) is some(options) {
      return "{statement.employee}'s week of {line.week.start} was last approved with {options}; this run reprices it"
    }
  }

  none
}

// The approval's two options, if either differs from this run's.
fn other_options(approval: Approval?, policy: Policy) -> Text? {
  claim (result is not none) == has_other_numbers(approval, policy)

  approved = try approval?.policy
  if approved == policy { return none }

  "--threshold {wording.threshold(approved)} --extra {wording.extra(approved)}"
}

fn no_payment(statement: Statement) -> Text? {
  claim (result is not none) == statement.lines.any(line => lacks_payment(line))

  weeks = owed_without_payment_row(statement.lines)
  earliest = try weeks.min()
  "{statement.employee} has no row in payments.csv for {weeks.size} of the weeks owed, starting with {earliest}; is a payment missing?"
}

// If payroll did pay for these weeks, an approval would pay that again.
fn owed_without_payment_row(lines: [Line]) -> List<Date> {
  claim result == lines.filter(line => lacks_payment(line)).map(line => line.week.start)

  lines.filter_map(line => if line.premium.owed > 0 and not line.week.premium.has_payroll_row {
    line.week.start
  } else {
    none
  })
}

fn no_wages(statement: Statement) -> Text? {
  claim (result is not none) == statement.lines.any(line => is_unchecked(line))

  weeks = worked_without_wages_row(statement.lines)
  earliest = try weeks.min()
  "{statement.employee} has no row in wages.csv for {weeks.size} of the weeks worked, starting with {earliest}; those wages weren't checked"
}

fn worked_without_wages_row(lines: [Line]) -> List<Date> {
  claim result == lines.filter(line => is_unchecked(line)).map(line => line.week.start)

  lines.filter_map(line => {
    was_worked = line.week.days.any(day => day.hours > 0)
    if was_worked and not line.week.is_checked() { line.week.start } else { none }
  })
}

fn missing_hours(statement: Statement) -> List<Text> {
  claim result.size == statement.bonuses.count(earned => outruns(earned, statement.week_starts))

  var found = List<Text>()
  for earned in statement.bonuses {
    if not is_beyond_hours(earned, statement.week_starts) { continue }
    found.push(
      "{statement.employee}'s bonus {earned.name} covers weeks before or after their hours; are some hours missing?"
    )
  }

  found
}

// If some of a bonus's weeks were left out of the hours file, the others get too much of it.
fn is_beyond_hours(earned: Bonus, week_starts: [Date]) -> Bool {
  claim result == outruns(earned, week_starts)

  // Without a warning, no day that earned the bonus is before or after all of the employee's weeks.
  claim every day: Date {
    if not result and earned.amount > 0 and earned.from <= day <= earned.to {
      week_starts.any(start => start <= day)
        and week_starts.any(start => time.epoch_day(day) <= time.epoch_day(start) + 6)
    }
  }

  starts_before = week_starts.all(start => earned.from < start)
  ends_after = week_starts.all(start => time.days_between(start, earned.to) >= 7)
  earned.amount > 0 and (starts_before or ends_after)
}
