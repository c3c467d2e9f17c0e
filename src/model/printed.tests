// What the plain model says that the commands print, without blank lines or padding.
import ./model { Model }
import ./notation { date_of, hours_text, hundredths, shortest, ten_thousandths }
import ./pay { Book, Kind, Rules, Worker, all_weeks, sum_over }

// `weeks` is the explanation for `explain`, and empty for a preview.
pub fn report(model: Model, weeks: [Text], workers: [Worker], code: Str) -> List<Text> {
  policy = "{shortest(model.rules.threshold * 25)} earn an extra {shortest(model.rules.percent)}"
  var heading: List<Text> = [
    "Hours beyond {policy} of the regular rate. Workweeks start on wednesday.",
  ]
  if model.from is some(day) {
    heading.push("Only the weeks from {date_of(day - day % 7)} on are included.")
  }

  next_step = if workers.any(worker => model.is_owed(worker)) {
    "To record this, run approve with the same options and --code {code}"
  } else {
    "Nothing is owed."
  }

  tables = model.kinds().flat_map(kind => summary(workers, kind, model.rules, model.included()))
  heading + weeks + tables + warnings(model, workers) + [next_step]
}

fn summary(workers: [Worker], kind: Kind, rules: Rules, weeks: [Int]) -> List<Text> {
  (due, in_what, earlier, later) = match kind {
    :premium => ("Premium due", "", "earlier adjustments", "later ones")
    :wages => ("Wages due", " in wages", "earlier back pay", "later back pay")
  }

  books = workers.map(worker => worker.book(kind, rules))
  var lines: List<Text> = ["Employee {due} Payroll paid Adjusted Overpaid Owed"]
  for at, worker in workers { lines.push(summary_row(worker.name, [books[at]], weeks)) }
  lines.push(summary_row("Total", books, weeks))
  for at, worker in workers {
    for (who, cents, effect) in [
      (
        "payroll",
        books[at].payroll_overpaid(weeks),
        "{in_what}, which isn't deducted from other weeks",
      ),
      (earlier, books[at].ledger_overpaid(weeks), ", which will count toward {later}"),
    ] {
      if cents != 0 {
        lines.push("{worker.name}: {who} overpaid {hundredths(cents)}{effect}.")
      }
    }
  }

  lines
}

fn summary_row(title: Str, books: [Book], weeks: [Int]) -> Text {
  figures = [
    books.sum(book => sum_over(weeks, book.due)),
    books.sum(book => sum_over(weeks, book.payroll)),
    books.sum(book => sum_over(weeks, book.adjusted)),
    books.sum(book => book.payroll_overpaid(weeks) + book.ledger_overpaid(weeks)),
    books.sum(book => book.still_owed(weeks)),
  ]
  "{title} {figures.map(hundredths).join(" ")}"
}

pub fn explanation(model: Model, workers: [Worker]) -> List<Text> {
  var lines = List<Text>()
  for worker in workers {
    for week in model.included() {
      if worker.days_in(week).is_empty() { continue }
      lines.push("{worker.name}, week of {date_of(7 * week)}")
      lines.append(worker.explain_earnings(week))
      for kind in model.kinds() {
        if kind == :wages and not worker.is_checked(week) { continue }
        lines.append(worker.explain_pay(kind, week, model.rules))
      }
    }
  }

  lines
}

fn Worker.explain_earnings(self, week: Int) -> List<Text> {
  var lines = List<Text>()
  days = @days_in(week)
  for run in days.chunks_by(day => @rate(day)) {
    (worked, rate) = (@worked(run), @rate(run[0]))
    label = "{hours_text(worked)} at {hundredths(rate)}, from {date_of(run[0])}"
    lines.push("{label} {ten_thousandths(25 * worked * rate)}")
  }

  for slot, bonus in @bonuses {
    share = @share(bonus, week)
    if share > 0 { lines.push("Share of bonus B{slot} {hundredths(share)}") }
  }

  total = @worked(days)
  if total > 0 {
    regular = (200 * @earned(week) + total) / (2 * total)
    lines.push("Regular rate, over {hours_text(total)} {ten_thousandths(regular)}")
  }

  lines
}

fn Worker.explain_pay(self, kind: Kind, week: Int, rules: Rules) -> List<Text> {
  book = @book(kind, rules)
  (shortfall, owed) = (book.shortfall([week]), book.owed()[week])
  beyond = hours_text(max(@worked(@days_in(week)) - rules.threshold, 0))
  premium_due = "Premium due, an extra {shortest(rules.percent)} for {beyond}"

  // Each row has the premium's label, the wages' label, the figure, and whether 0 is shown.
  rows: [(Str, Str, Int, Bool); 7] = [
    (premium_due, "Wages due", book.due[week], true),
    ("Payroll paid", "Wages paid by payroll", book.payroll[week], false),
    ("Overpaid by payroll", "Wages overpaid by payroll", book.payroll_overpaid([week]), false),
    ("Earlier adjustments paid", "Earlier back pay", book.adjusted[week], false),
    (
      "Adjustments that this week doesn't need",
      "Back pay that this week doesn't need",
      max(-shortfall, 0),
      false,
    ),
    (
      "Covered by other weeks' adjustments",
      "Covered by other weeks' back pay",
      max(shortfall - owed, 0),
      false,
    ),
    ("Owed", "Back pay owed", owed, true),
  ]

  var lines = List<Text>()
  for (for_premium, for_wages, cents, shows_zero) in rows {
    label = if kind == :wages { for_wages } else { for_premium }
    if cents != 0 or shows_zero { lines.push("{label} {hundredths(cents)}") }
  }

  lines
}

fn warnings(model: Model, chosen: [Worker]) -> List<Text> {
  var lines = chosen.flat_map(worker => worker.other_numbers(model.rules, model.included()))
    + chosen.flat_map(worker => worker.no_payment(model.rules, model.included()))
    + chosen.flat_map(worker => worker.missing_hours())
  if model.uses_back_pay {
    lines.append(chosen.flat_map(worker => worker.no_wages(model.included())))
  }

  for worker in model.workers {
    if worker.quarters.any(day => day is not none) { continue }
    lines.push("{worker.name} has a rate or a bonus but no hours; is the name misspelled?")
  }

  lines.map(line => "Warning: {line}")
}

fn Worker.other_numbers(self, rules: Rules, included: [Int]) -> List<Text> {
  if @adjustments.last_where(each => each.kind == :premium)?.rules is some(was) and was != rules {
    return ["{@name} was last approved with {was.options()}; this run reprices every past week"]
  }

  owed = @book(:premium, rules).owed()
  for week in included {
    if owed[week] > 0
        and @adjustments_for(:premium, week).last()?.rules is some(was)
        and was != rules {
      which = "{@name}'s week of {date_of(7 * week)}"
      return ["{which} was last approved with {was.options()}; this run reprices it"]
    }
  }

  []
}

fn Rules.options(self) -> Text {
  "--threshold {shortest(@threshold * 25)} --extra {shortest(@percent)}"
}

fn Worker.no_payment(self, rules: Rules, included: [Int]) -> List<Text> {
  owed = @book(:premium, rules).owed()
  weeks = included.filter(week => owed[week] > 0 and @payments_for(:premium, week).is_empty())
  if weeks.is_empty() { return [] }
  which = "{weeks.size} of the weeks owed, starting with {date_of(7 * weeks[0])}"
  ["{@name} has no row in payments.csv for {which}; is a payment missing?"]
}

fn Worker.missing_hours(self) -> List<Text> {
  listed = all_weeks.filter(week => not @days_in(week).is_empty())
  var lines = List<Text>()
  for slot, bonus in @bonuses {
    is_within =
      listed.any(week => week <= bonus.from / 7) and listed.any(week => week >= bonus.to / 7)
    if bonus.cents == 0 or is_within { continue }
    lines.push(
      "{@name}'s bonus B{slot} covers weeks before or after their hours; are some hours missing?"
    )
  }

  lines
}

fn Worker.no_wages(self, included: [Int]) -> List<Text> {
  weeks = included.filter(week => @worked(@days_in(week)) > 0 and not @is_checked(week))
  if weeks.is_empty() { return [] }
  which = "{weeks.size} of the weeks worked, starting with {date_of(7 * weeks[0])}"
  ["{@name} has no row in wages.csv for {which}; those wages weren't checked"]
}

pub fn receipt(model: Model, workers: [Worker]) -> List<Text> {
  paid = workers.filter(worker => model.is_owed(worker))
  if paid.is_empty() {
    return [
      "Nothing is owed, so nothing was recorded.",
      "If an earlier approval printed no receipt, see ledger.csv for what to pay.",
    ]
  }

  titles = if model.uses_back_pay { "Employee Premium Back pay To pay" } else { "Employee To pay" }
  var lines: List<Text> = ["Recorded approval {model.approvals + 1} in ledger.csv.", titles]
  for worker in paid { lines.push(receipt_row(model, worker.name, [worker])) }
  lines.push(receipt_row(model, "Total", paid))
  lines
}

fn receipt_row(model: Model, title: Str, workers: [Worker]) -> Text {
  var figures = model.kinds().map(kind => workers.sum(worker => model.to_pay(worker, kind)))
  if model.uses_back_pay { figures.push(figures.sum()) }
  "{title} {figures.map(hundredths).join(" ")}"
}
