// Lays out statements as text for the clerk.
import unicode { Align }
import ./approval { Pending }
import ./overtime { Policy }
import ./settle { Account }
import ./statement { Statement }
import ./units { Money }
import ./workweek { Weekday }

pub fn heading(policy: Policy, first_day: Weekday) -> Text {
  threshold = policy.threshold.text().without_trailing_zeros()
  extra = policy.extra.text().without_trailing_zeros()
  "Hours beyond {threshold} earn an extra {extra} of the regular rate. Workweeks start on {first_day.name}.\n"
}

// A row for each employee, and then a sentence for each overpayment.
pub fn summary(statements: [Statement]) -> Text {
  var rows: List<List<Text>> = [
    ["Employee", "Premium due", "Payroll paid", "Adjusted", "Overpaid", "Owed"],
  ]
  for at, statement in statements {
    rows.push(totals_row(statement.employee, statements[at..at + 1]))
  }

  rows.push(totals_row("Total", statements))

  table = unicode.format_table(rows, [:left, :right, :right, :right, :right, :right])
  notes = statements.map(statement => overpayments(statement)).join("")
  if notes.is_empty() { table } else { "{table}\n{notes}" }
}

fn totals_row(title: Str, statements: [Statement]) -> List<Text> {
  [
    title,
    "{account_total(statements, account => account.due)}",
    "{account_total(statements, account => account.payroll_paid)}",
    "{account_total(statements, account => account.adjusted)}",
    "{statements.sum(each => each.payroll_overpaid(:premium) + each.ledger_overpaid(:premium))}",
    "{statements.sum(each => each.owed(:premium))}",
  ]
}

fn account_total(statements: [Statement], column: fn(Account) -> Money) -> Money {
  statements.sum(each => each.lines.sum(line => column(line.premium.account)))
}

fn overpayments(statement: Statement) -> Text {
  var notes = ""
  if statement.payroll_overpaid(:premium) > 0 {
    notes.add("{statement.employee}: payroll overpaid {statement.payroll_overpaid(:premium)}, ")
    notes.add("which isn't deducted from other weeks.\n")
  }

  if statement.ledger_overpaid(:premium) > 0 {
    notes.add(
      "{statement.employee}: earlier adjustments overpaid {statement.ledger_overpaid(:premium)}, "
    )
    notes.add("which will count toward later ones.\n")
  }

  notes
}

pub fn next_step(adjustments: [Pending]) -> Text {
  if adjustments.is_empty() { return "Nothing is owed.\n" }
  "To record this, run approve with the same options and --code {approval.code_for(adjustments)}\n"
}

// An approval that was killed may have been recorded, and then this is all that a second try says.
pub const nothing_recorded = """
  Nothing is owed, so nothing was recorded.
  If an earlier approval printed no receipt, see ledger.csv for what to pay.

  """

// What to pay each employee, now that these adjustments are in the ledger.
pub fn receipt(number: Int, adjustments: [Pending]) -> Text {
  var rows: List<List<Text>> = [["Employee", "To pay"]]
  for own in adjustments.chunks_by(each => each.employee[..]) {
    rows.push([own[0].employee, "{own.sum(each => each.amount)}"])
  }

  rows.push(["Total", "{adjustments.sum(each => each.amount)}"])
  "Recorded approval {number} in ledger.csv.\n\n{unicode.format_table(rows, [:left, :right])}"
}
