// Shows the arithmetic behind a statement, week by week.
import unicode
import ./overtime { Earnings, Policy }
import ./settle { Kind }
import ./statement { Line, Statement }
import ./units { Hours }
import ./wording { labels_for }

type Row = List<Text>

pub fn explain(statement: Statement, policy: Policy) -> Text {
  var rows = List<Row>()
  for line in statement.lines {
    rows.push(["{statement.employee}, week of {line.week.start}"])
    rows.append(earning_rows(line) + premium_rows(line, policy))
    rows.append(payment_rows(line, :premium) + wage_rows(line))
    rows.push([])
  }

  unicode.format_table(rows, [:left, :right])
}

fn earning_rows(line: Line) -> List<Row> {
  var rows = List<Row>()
  for days in line.week.days.chunks_by(day => day.rate) {
    worked = hours_text(overtime.hours_worked(days))
    label = "{worked} at {exact_text(days[0].rate.text())}, from {days[0].date}"
    rows.push(row(label, overtime.base_earnings(days).text()))
  }

  for share in line.shares {
    rows.push(row("Share of bonus {share.bonus}", share.amount.text()))
  }

  rows
}

fn premium_rows(line: Line, policy: Policy) -> List<Row> {
  days = line.week.days
  var rows = List<Row>()
  if overtime.regular_rate_text(days, statement.total_of(line.shares)) is some(rate) {
    rows.push(row("Regular rate, over {hours_text(overtime.hours_worked(days))}", rate))
  }

  beyond = hours_text(overtime.overtime_hours(days, policy))
  label = "{labels_for(:premium).due}, an extra {wording.extra(policy)} for {beyond}"
  rows.push(row(label, line.premium.account.due.text()))
  rows
}

fn wage_rows(line: Line) -> List<Row> {
  if not line.week.is_checked() { return [] }
  [row(labels_for(:wages).due, line.wages.account.due.text())] + payment_rows(line, :wages)
}

fn payment_rows(line: Line, kind: Kind) -> List<Row> {
  labels = labels_for(kind)
  balance = line.balance(kind)
  account = balance.account
  var rows = List<Row>()
  for (label, amount) in [
    (labels.paid, account.payroll_paid),
    (labels.overpaid, account.payroll_overpaid()),
    (labels.adjusted, account.adjusted),
    (labels.spare, max(-account.gap(), 0)),
    (labels.covered, max(account.gap(), 0) - balance.owed),
  ] {
    if amount != 0 { rows.push(row(label, amount.text())) }
  }

  rows.push(row(labels.owed, balance.owed.text()))
  rows
}

fn row(label: Str, figure: Str) -> Row { ["  {label}", exact_text(figure)] }

fn hours_text(hours: Hours) -> Text {
  if hours == 1 { "1 hour" } else { "{hours.text().without_trailing_zeros()} hours" }
}

// Drops the zeros at the end of a decimal, but keeps two places, as money has.
fn exact_text(decimal: Str) -> Text {
  (whole, places) = decimal.cut('.')
  "{whole}.{(places else "").trim_end_chars("0").pad_end(2, '0')}"
}
