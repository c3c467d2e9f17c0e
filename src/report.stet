// Lays out statements as text for the clerk.
import time { Date }
import unicode { Align }
import ./approval { Pending }
import ./overtime { Policy }
import ./settle { Account, Kind }
import ./statement { Statement }
import ./units { Money }
import ./workweek { Weekday }

pub fn heading(policy: Policy, first_day: Weekday) -> Text {
  threshold = policy.threshold.text().without_trailing_zeros()
  extra = policy.extra.text().without_trailing_zeros()
  "Hours beyond {threshold} earn an extra {extra} of the regular rate. Workweeks start on {first_day.name}.\n"
}

pub fn included_weeks(from: Date, first_day: Weekday) -> Text {
  // A week that starts before the year 0 has no first date to print, and can have no hours.
  start = workweek.start_of(from, first_day) else from
  "Only the weeks from {start} on are included.\n"
}

// A row for each employee, and then a sentence for each overpayment.
pub fn summary(statements: [Statement], kind: Kind) -> Text {
  var rows: List<List<Text>> = [
    ["Employee", due_title(kind), "Payroll paid", "Adjusted", "Overpaid", "Owed"],
  ]
  for at, statement in statements {
    rows.push(totals_row(statement.employee, statements[at..at + 1], kind))
  }

  rows.push(totals_row("Total", statements, kind))

  table = unicode.format_table(rows, [:left, :right, :right, :right, :right, :right])
  notes = statements.map(statement => overpayments(statement, kind)).join("")
  if notes.is_empty() { table } else { "{table}\n{notes}" }
}

table due_title(kind: Kind) -> Str {
  :premium => "Premium due"
  :wages   => "Wages due"
}

fn totals_row(title: Str, statements: [Statement], kind: Kind) -> List<Text> {
  [
    title,
    "{account_total(statements, kind, account => account.due)}",
    "{account_total(statements, kind, account => account.payroll_paid)}",
    "{account_total(statements, kind, account => account.adjusted)}",
    "{statements.sum(each => each.payroll_overpaid(kind) + each.ledger_overpaid(kind))}",
    "{statements.sum(each => each.owed(kind))}",
  ]
}

fn account_total(statements: [Statement], kind: Kind, column: fn(Account) -> Money) -> Money {
  statements.sum(each => each.lines.sum(line => column(line.balance(kind).account)))
}

fn overpayments(statement: Statement, kind: Kind) -> Text {
  (in_what, earlier, later) = match kind {
    :premium => ("", "adjustments", "ones")
    :wages => (" in wages", "back pay", "back pay")
  }

  var notes = ""
  if statement.payroll_overpaid(kind) > 0 {
    notes.add(
      "{statement.employee}: payroll overpaid {statement.payroll_overpaid(kind)}{in_what}, "
    )
    notes.add("which isn't deducted from other weeks.\n")
  }

  if statement.ledger_overpaid(kind) > 0 {
    notes.add(
      "{statement.employee}: earlier {earlier} overpaid {statement.ledger_overpaid(kind)}, "
    )
    notes.add("which will count toward later {later}.\n")
  }

  notes
}

pub fn next_step(adjustments: [Pending]) -> Text {
  if adjustments.is_empty() { return "Nothing is owed.\n" }
  "To record this, run approve with the same options and --code {approval.code_for(adjustments)}\n"
}

// An approval that was killed may have been recorded, and then this is all that a second try says.
pub const nothing_recorded = """
  Nothing is owed, so nothing was recorded.
  If an earlier approval printed no receipt, see ledger.csv for what to pay.

  """

// What to pay each employee, now that these adjustments are in the ledger.
pub fn receipt(number: Int, adjustments: [Pending], by_kind: Bool) -> Text {
  var rows: List<List<Text>> = [
    if by_kind { ["Employee", "Premium", "Back pay", "To pay"] } else { ["Employee", "To pay"] },
  ]

  // An employee's back pay isn't next to their premium until they're sorted.
  by_name = adjustments.sorted_by(each => each.employee[..])
  for own in by_name.chunks_by(each => each.employee[..]) {
    rows.push(receipt_row(own[0].employee, own, by_kind))
  }

  rows.push(receipt_row("Total", adjustments, by_kind))
  table = unicode.format_table(rows, [:left, :right, :right, :right])
  "Recorded approval {number} in ledger.csv.\n\n{table}"
}

fn receipt_row(title: Str, adjustments: [Pending], by_kind: Bool) -> List<Text> {
  total = adjustments.sum(each => each.amount)
  if not by_kind { return [title, "{total}"] }

  back_pay = adjustments.sum(each => if each.kind == :wages { each.amount } else { 0 })
  [title, "{total - back_pay}", "{back_pay}", "{total}"]
}
