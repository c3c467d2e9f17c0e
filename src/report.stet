// Lays out statements as text for the clerk.
import time { Date }
import unicode { Align }
import ./approval { Pending }
import ./overtime { Policy }
import ./settle { Account, Kind }
import ./statement { Statement }
import ./units { Money }
import ./wording { labels_for }
import ./workweek { Weekday }

pub fn heading(policy: Policy, first_day: Weekday) -> Text {
  (threshold, extra) = (wording.threshold(policy), wording.extra(policy))
  "Hours beyond {threshold} earn an extra {extra} of the regular rate. Workweeks start on {first_day.name}.\n"
}

pub fn included_weeks(from: Date, first_day: Weekday) -> Text {
  // A week that starts before the year 0 has no first date to print, and can have no hours.
  start = workweek.start_of(from, first_day) else from
  "Only the weeks from {start} on are included.\n"
}

// A row for each employee, and then a sentence for each overpayment.
pub fn summary(statements: [Statement], kind: Kind) -> Text {
  var rows: List<List<Text>> = [
    ["Employee", labels_for(kind).due, "Payroll paid", "Adjusted", "Overpaid", "Owed"],
  ]
  for at, statement in statements {
    rows.push(totals_row(statement.employee, statements[at..at + 1], kind))
  }

  rows.push(totals_row("Total", statements, kind))

  table = unicode.format_table(rows, [:left, :right, :right, :right, :right, :right])
  notes = statements.map(statement => overpayments(statement, kind)).join("")
  if notes.is_empty() { table } else { "{table}\n{notes}" }
}

fn totals_row(title: Str, statements: [Statement], kind: Kind) -> List<Text> {
  [
    title,
    "{account_total(statements, kind, account => account.due)}",
    "{account_total(statements, kind, account => account.payroll_paid)}",
    "{account_total(statements, kind, account => account.adjusted)}",
    "{statements.sum(each => each.payroll_overpaid(kind) + each.ledger_overpaid(kind))}",
    "{statements.sum(each => each.owed(kind))}",
  ]
}

fn account_total(statements: [Statement], kind: Kind, column: fn(Account) -> Money) -> Money {
  statements.sum(each => each.lines.sum(line => column(line.balance(kind).account)))
}

fn overpayments(statement: Statement, kind: Kind) -> Text {
  labels = labels_for(kind)
  (by_payroll, by_ledger) = (statement.payroll_overpaid(kind), statement.ledger_overpaid(kind))

  var notes = ""
  if by_payroll > 0 {
    notes.add("{statement.employee}: payroll overpaid {by_payroll}{labels.overpaid_in}, ")
    notes.add("which isn't deducted from other weeks.\n")
  }

  if by_ledger > 0 {
    notes.add("{statement.employee}: {labels.earlier} overpaid {by_ledger}, ")
    notes.add("which will count toward {labels.later}.\n")
  }

  notes
}

pub fn next_step(adjustments: [Pending]) -> Text {
  if adjustments.is_empty() { return "Nothing is owed.\n" }
  "To record this, run approve with the same options and --code {approval.code_for(adjustments)}\n"
}

// An approval that was killed may have been recorded, and then this is all that a second try says.
pub const nothing_recorded = """
  Nothing is owed, so nothing was recorded.
  If an earlier approval printed no receipt, see ledger.csv for what to pay.

  """

// What to pay each employee, now that these adjustments are in the ledger.
pub fn receipt(number: Int, adjustments: [Pending], by_kind: Bool) -> Text {
  kinds: [Kind] = if by_kind { Kind.all } else { [] }
  titles = kinds.map(kind => Text(labels_for(kind).to_pay))
  var rows: List<List<Text>> = [["Employee"] + titles + ["To pay"]]

  // An employee's back pay isn't next to their premium until they're sorted.
  by_name = adjustments.sorted_by(each => each.employee[..])
  for own in by_name.chunks_by(each => each.employee[..]) {
    rows.push(receipt_row(own[0].employee, own, kinds))
  }

  rows.push(receipt_row("Total", adjustments, kinds))
  table = unicode.format_table(rows, [:left, :right, :right, :right])
  "Recorded approval {number} in ledger.csv.\n\n{table}"
}

// It has a column for each of `kinds`, and then the total.
fn receipt_row(title: Str, adjustments: [Pending], kinds: [Kind]) -> List<Text> {
  var row: List<Text> = [title]
  for kind in kinds {
    row.push("{adjustments.sum(each => if each.kind == kind { each.amount } else { 0 })}")
  }

  row.push("{adjustments.sum(each => each.amount)}")
  row
}
