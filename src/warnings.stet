// Finds records that may be right, but would give a wrong answer if they're a slip.
import time { Date }
import ./bonus { Bonus }
import ./overtime { Policy }
import ./records { Employee }
import ./statement { Line, Statement }

// The slips that would overpay these employees, a kind at a time.
pub fn likely_slips(statements: [Statement], policy: Policy) -> List<Text> {
  statements.filter_map(each => other_numbers(each, policy))
    + statements.filter_map(no_payment)
    + statements.flat_map(missing_hours)
}

pub fn names_without_hours(employees: [Employee]) -> List<Text> {
  var found = List<Text>()
  for employee in employees {
    if employee.weeks.is_empty() {
      found.push("{employee.name} has a rate or a bonus but no hours; is the name misspelled?")
    }
  }

  found
}

fn other_numbers(statement: Statement, policy: Policy) -> Text? {
  approved = try statement.latest_approval?.policy
  if approved == policy { return none }

  threshold = approved.threshold.text().without_trailing_zeros()
  extra = approved.extra.text().without_trailing_zeros()
  "{statement.employee} was last approved with --threshold {threshold} --extra {extra}; this run reprices every past week"
}

fn no_payment(statement: Statement) -> Text? {
  weeks = owed_without_payment_row(statement.lines)
  earliest = try weeks.min()
  "{statement.employee} has no row in payments.csv for {weeks.size} of the weeks owed, starting with {earliest}; is a payment missing?"
}

// If payroll did pay for these weeks, an approval would pay that again.
fn owed_without_payment_row(lines: [Line]) -> List<Date> {
  lines.filter_map(line => if line.owed > 0 and not line.week.has_payment_row {
    line.week.start
  } else {
    none
  })
}

fn missing_hours(statement: Statement) -> List<Text> {
  var found = List<Text>()
  for earned in statement.bonuses {
    if not is_beyond_hours(earned, statement.lines) { continue }
    found.push(
      "{statement.employee}'s bonus {earned.name} covers weeks before or after their hours; are some hours missing?"
    )
  }

  found
}

// If some of a bonus's weeks were left out of the hours file, the others get too much of it.
fn is_beyond_hours(earned: Bonus, lines: [Line]) -> Bool {
  starts_before = lines.all(line => earned.from < line.week.start)
  ends_after = lines.all(line => time.days_between(line.week.start, earned.to) >= 7)
  earned.amount > 0 and (starts_before or ends_after)
}
