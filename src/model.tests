// Puts random histories through the real commands, and compares what they do with a plain model
// that is written from README.md and NOTES.md, and calls none of the program's arithmetic.
import time { Date }
import server/scenarios { CommandResult, read_file, run_command, write_file }
import ./main
import ./helpers { date, files_of }

const week_count = 4
const day_count = 7 * week_count
const all_weeks = List.filled_by(week_count, week => week)

table Person | title: Str {
  ann        | "Ann"
  bo         | "Bo"
}

type Day = Int where 0 <= it < day_count
type WeekIndex = Int where 0 <= it < week_count
type Quarters = Int where 0 <= it <= 96  // Of an hour.
type Cents = Int where 0 <= it <= 100_000
type Slot = Int where 0 <= it < 2
type Threshold = Int where 0 <= it <= 300  // In quarter hours.
type Percent = Int where 0 <= it <= 100

type Correction =
  | work(Day, Quarters?)                 // With none, the day has no row.
  | week_off(WeekIndex, has_rows: Bool)  // Its days have rows of 0 hours, or no rows.
  | raise(Day, Cents)
  | bonus(Slot, Day, Day, Cents, by_week: Bool)
  | pay(WeekIndex, Cents)
  | recover(WeekIndex, Cents)
  | recover_part(WeekIndex, Percent)  // Of all that the week was paid, so it's never too much.
  | pay_wages(WeekIndex, Cents)
  | recover_wages(WeekIndex, Percent, extra_cent: Bool)  // Of the week's wages and back pay.
  | forget_wages(WeekIndex)                              // Its rows in wages.csv are deleted.

// An approval is for one employee, or for all of them.
type Step =
  | correct(Person, Correction)
  | change_rules(Rules)
  | use_back_pay(Bool)
  | use_from(Day?)
  | approve(only: Person?)

type Steps = List<Step> where it.size <= 20

data Rules { threshold: Threshold, percent: Percent }
data ModelBonus { from: Int = 0, to: Int = 0, cents: Int = 0, by_week: Bool = false }

table Kind | file: Str {
  premium  | "payments.csv"
  wages    | "wages.csv"
}

// A row of its kind's file.
data Payment { kind: Kind, week: Int, cents: Int }

// A row of the ledger, and the numbers of the run that approved it.
data Adjustment { kind: Kind, week: Int, cents: Int, rules: Rules }

// One employee's records. Day 0 is Wednesday 2026-01-07, which starts a workweek. They start with
// long days and a bonus over all of the weeks, so that most corrections change what's owed.
// The first week's wages are too little for Ann and too much for Bo, and the last isn't checked.
data Worker {
  name: Text,
  first_rate: Int,
  quarters: [Int?; day_count] = [37; day_count],
  raises: [Int?; day_count] = [none; day_count],
  bonuses: [ModelBonus; 2] = [ModelBonus { from: 2, to: 24, cents: 50_003 }, ModelBonus {}],
  payments: List<Payment> = [
    Payment { kind: :wages, week: 0, cents: 120_000 },
    Payment { kind: :wages, week: 1, cents: 0 },
    Payment { kind: :wages, week: 2, cents: 110_000 },
  ],
  adjustments: List<Adjustment> = [],  // In the order in which they were approved.
}

fn Worker.days_in(self, week: Int) -> List<Int> {
  List.filled_by(7, at => 7 * week + at).filter(day => @quarters[day] is not none)
}

fn Worker.worked(self, days: [Int]) -> Int { days.sum(day => @quarters[day] else 0) }

fn Worker.rate(self, day: Int) -> Int {
  var rate = @first_rate
  for raise in @raises[..day + 1] { rate = raise else rate }
  rate
}

fn Worker.payments_for(self, kind: Kind, week: Int) -> List<Payment> {
  @payments.filter(each => each.kind == kind and each.week == week)
}

fn Worker.adjustments_for(self, kind: Kind, week: Int) -> List<Adjustment> {
  @adjustments.filter(each => each.kind == kind and each.week == week)
}

fn Worker.payroll(self, kind: Kind, week: Int) -> Int {
  @payments_for(kind, week).sum(each => each.cents)
}

fn Worker.adjusted(self, kind: Kind, week: Int) -> Int {
  @adjustments_for(kind, week).sum(each => each.cents)
}

fn Worker.all_paid(self, kind: Kind, week: Int) -> Int {
  @payroll(kind, week) + @adjusted(kind, week)
}

fn Worker.weights(self, bonus: ModelBonus) -> List<Int> {
  all_weeks.map(week => {
    worked = @worked(@days_in(week).filter(day => bonus.from <= day <= bonus.to))
    if bonus.by_week and worked > 0 { 1 } else { worked }
  })
}

fn Worker.share(self, bonus: ModelBonus, week: Int) -> Int {
  if bonus.cents == 0 { return 0 }

  weights = @weights(bonus)
  whole = weights.sum()
  odd_cents = bonus.cents - weights.sum(weight => bonus.cents * weight / whole)
  lost = weights.map(weight => bonus.cents * weight % whole)
  ahead = all_weeks.count(
    other => lost[other] > lost[week] or (lost[other] == lost[week] and other < week)
  )
  bonus.cents * weights[week] / whole + if ahead < odd_cents { 1 } else { 0 }
}

// In quarters of a cent.
fn Worker.earned(self, week: Int) -> Int {
  @days_in(week).sum(day => @worked([day]) * @rate(day))
    + 4 * @bonuses.sum(bonus => @share(bonus, week))
}

fn Worker.premium_due(self, week: Int, rules: Rules) -> Int {
  worked = @worked(@days_in(week))
  if worked <= rules.threshold { return 0 }
  (2 * @earned(week) * (worked - rules.threshold) * rules.percent + 400 * worked) / (800 * worked)
}

fn Worker.is_checked(self, week: Int) -> Bool {
  not @days_in(week).is_empty() and not @payments_for(:wages, week).is_empty()
}

fn Worker.wages_due(self, week: Int) -> Int {
  if not @is_checked(week) { return 0 }
  (@days_in(week).sum(day => @worked([day]) * @rate(day)) + 2) / 4
}

// One employee's premium or wages, in cents for each week.
data Book { due: List<Int>, payroll: List<Int>, adjusted: List<Int> }

fn Worker.book(self, kind: Kind, rules: Rules) -> Book {
  Book {
    due: all_weeks.map(week => match kind {
      :premium => @premium_due(week, rules)
      :wages => @wages_due(week)
    }),
    payroll: all_weeks.map(week => @payroll(kind, week)),
    adjusted: all_weeks.map(week => @adjusted(kind, week)),
  }
}

fn sum_over(weeks: [Int], by_week: [Int]) -> Int { weeks.sum(week => by_week[week]) }

// What payroll left unpaid in these weeks, less their adjustments.
fn Book.shortfall(self, weeks: [Int]) -> Int {
  weeks.sum(week => max(@due[week] - @payroll[week], 0) - @adjusted[week])
}

fn Book.owed(self) -> List<Int> {
  var left = @shortfall(all_weeks), owed = List<Int>()
  for week in all_weeks {
    owed.push(max(min(@shortfall([week]), left), 0))
    left -= owed[week]
  }

  owed
}

// All that the employee lacks, less what the weeks that are left out have first call on.
fn Book.still_owed(self, included: [Int]) -> Int {
  earlier = all_weeks.filter(week => not included.has(week))
  max(@shortfall(all_weeks) - earlier.sum(week => max(@shortfall([week]), 0)), 0)
}

fn Book.payroll_overpaid(self, weeks: [Int]) -> Int {
  weeks.sum(week => max(@payroll[week] - @due[week], 0))
}

// The smaller of the included weeks' figure and that of a run without --from.
fn Book.ledger_overpaid(self, included: [Int]) -> Int {
  max(min(-@shortfall(included), -@shortfall(all_weeks)), 0)
}

type Model {
  rules: Rules,
  uses_back_pay: Bool,
  from: Day?,
  workers: List<Worker> = [
    Worker { name: "Ann", first_rate: 2001 },
    Worker { name: "Bo", first_rate: 1750 },
  ],
  approvals: Int = 0,
  ledger: List<Text> = [],  // Its rows, without their times.
}

fn is_chosen(worker: Worker, only: Person?) -> Bool { only is none or only?.title == worker.name }

fn Model.included(self) -> List<Int> { all_weeks.filter(week => week >= (@from else 0) / 7) }

// The kinds of pay that a command deals with.
fn Model.kinds(self) -> List<Kind> {
  if @uses_back_pay { [:premium, :wages] } else { [:premium] }
}

fn Model.to_pay(self, worker: Worker, kind: Kind) -> Int {
  sum_over(@included(), worker.book(kind, @rules).owed())
}

fn Model.is_owed(self, worker: Worker) -> Bool { @kinds().any(kind => @to_pay(worker, kind) > 0) }

// The file that a command has to complain of, or none if it has to accept the records.
fn Model.file_at_fault(self, only: Person?) -> Str? {
  for kind in @kinds() {
    for w in @workers {
      for paid in w.payments {
        if paid.kind == kind and paid.cents != 0 and w.days_in(paid.week).is_empty() {
          return kind.file
        }
      }
    }
  }

  for w in @workers {
    for row in w.adjustments {
      has_no_wages = @uses_back_pay and row.kind == :wages and not w.is_checked(row.week)
      if w.days_in(row.week).is_empty() or has_no_wages { return "ledger.csv" }
    }
  }

  for w in @workers {
    for week in all_weeks {
      for kind in @kinds() {
        if w.all_paid(kind, week) < 0 { return kind.file }
      }
    }
  }

  chosen = @workers.filter(worker => is_chosen(worker, only))
  if chosen.any(w => w.bonuses.any(bonus => bonus.cents > 0 and w.weights(bonus).sum() == 0)) {
    return "bonuses.csv"
  }

  none
}

fn Model.approve(edit self, only: Person?) {
  (rows_before, included) = (@ledger.size, @included())
  for kind in @kinds() {
    policy = match kind {
      :premium => "{hundredths(@rules.threshold * 25)}00,{hundredths(@rules.percent)}00"
      :wages => ","
    }

    for edit worker in @workers {
      if not is_chosen(worker, only) { continue }
      book = worker.book(kind, @rules)
      for week, cents in book.owed() {
        if cents == 0 or not included.has(week) { continue }
        worker.adjustments.push(Adjustment { kind, week, cents, rules: @rules })
        money = "{hundredths(cents)},{hundredths(book.due[week])}"
        @ledger.push("{@approvals + 1},{worker.name},{date_of(7 * week)},{money},{policy}")
      }
    }
  }

  if @ledger.size > rows_before { @approvals += 1 }
}

fn Worker.correct(edit self, correction: Correction) {
  match correction {
    :work(day, quarters) => @quarters[day] = quarters
    :week_off(week, has_rows) => for day in 7 * week..7 * week + 7 {
      @quarters[day] = if has_rows { 0 } else { none }
    }
    :raise(day, rate) => @raises[day] = rate
    :bonus(slot, a, b, cents, by_week) => {
      @bonuses[slot] = ModelBonus { from: min(a, b), to: max(a, b), cents, by_week }
    }
    :pay(week, cents) => @pay(:premium, week, cents)
    :recover(week, cents) => @pay(:premium, week, -cents)
    :recover_part(week, percent) => @pay(:premium, week, -@all_paid(:premium, week) * percent / 100)
    :pay_wages(week, cents) => @pay(:wages, week, cents)
    :recover_wages(week, percent, extra_cent) => {
      cents = @all_paid(:wages, week) * percent / 100 + if extra_cent { 1 } else { 0 }
      @pay(:wages, week, -cents)
    }
    :forget_wages(week) => @payments.retain(paid => paid.kind != :wages or paid.week != week)
  }
}

fn Worker.pay(edit self, kind: Kind, week: Int, cents: Int) {
  @payments.push(Payment { kind, week, cents })
}

fn date_of(day: Int) -> Date { date("2026-01-07").plus_days(day) else panic("it's in 2026") }

fn hundredths(n: Int) -> Text {
  "{if n < 0 { "-" } else { "" }}{n.abs() / 100}.{(n.abs() % 100).zero_pad(2)}"
}

// These hundredths, with no zeros at the end.
fn shortest(n: Int) -> Text { hundredths(n).trim_end_chars("0").trim_suffix(".") }

// With two places, or up to four if it needs them.
fn ten_thousandths(n: Int) -> Text {
  hundredths(n / 100) + (n % 100).zero_pad(2).trim_end_chars("0")
}

fn hours_text(quarters: Int) -> Text {
  if quarters == 4 { "1 hour" } else { "{shortest(25 * quarters)} hours" }
}

// The employees' hours and rates are mixed together, and run backward.
fn Model.write_files(self) {
  var hours = "", rates = "", bonuses = "", payments = "", wages = ""
  for worker in @workers {
    rates.add("{worker.name},2020-01-01,{hundredths(worker.first_rate)}\n")
    for slot, bonus in worker.bonuses {
      method = if bonus.by_week { "weeks" } else { "hours" }
      period = "{date_of(bonus.from)},{date_of(bonus.to)}"
      bonuses.add("{worker.name},B{slot},{period},{hundredths(bonus.cents)},{method}\n")
    }

    for paid in worker.payments {
      edit rows = if paid.kind == :wages { wages } else { payments }
      rows.add("{worker.name},{date_of(7 * paid.week)},{hundredths(paid.cents)}\n")
    }
  }

  for day in reverse 0..day_count {
    for worker in reverse @workers {
      start = "{worker.name},{date_of(day)}"
      if worker.quarters[day] is some(worked) { hours.add("{start},{hundredths(worked * 25)}\n") }
      if worker.raises[day] is some(rate) { rates.add("{start},{hundredths(rate)}\n") }
    }
  }

  files = files_of(hours, rates, bonuses, payments)
  write_file("pay/hours.csv", files.hours)
  write_file("pay/rates.csv", files.rates)
  write_file("pay/bonuses.csv", files.bonuses)
  write_file("pay/payments.csv", files.payments)
  write_file("pay/wages.csv", "employee,week,wages\n{wages}")
}

fn ledger_without_times() -> List<Text> {
  ledger = read_file("pay/ledger.csv") else panic("init made it")
  ledger.lines()[1..].map(row => {
    cells = row.split(',').list()
    "{cells[0]},{cells[2..].join(",")}"
  })
}

// What the clerk should read. Each of these functions returns lines as `lines_of` does, and
// `weeks` are the included ones.

fn summary_row(title: Str, books: [Book], weeks: [Int]) -> Text {
  figures = [
    books.sum(book => sum_over(weeks, book.due)),
    books.sum(book => sum_over(weeks, book.payroll)),
    books.sum(book => sum_over(weeks, book.adjusted)),
    books.sum(book => book.payroll_overpaid(weeks) + book.ledger_overpaid(weeks)),
    books.sum(book => book.still_owed(weeks)),
  ]
  "{title} {figures.map(hundredths).join(" ")}"
}

fn summary(workers: [Worker], kind: Kind, rules: Rules, weeks: [Int]) -> List<Text> {
  (due, in_what, earlier, later) = match kind {
    :premium => ("Premium due", "", "earlier adjustments", "later ones")
    :wages => ("Wages due", " in wages", "earlier back pay", "later back pay")
  }

  books = workers.map(worker => worker.book(kind, rules))
  var lines: List<Text> = ["Employee {due} Payroll paid Adjusted Overpaid Owed"]
  for at, worker in workers { lines.push(summary_row(worker.name, [books[at]], weeks)) }
  lines.push(summary_row("Total", books, weeks))
  for at, worker in workers {
    for (who, cents, effect) in [
      (
        "payroll",
        books[at].payroll_overpaid(weeks),
        "{in_what}, which isn't deducted from other weeks",
      ),
      (earlier, books[at].ledger_overpaid(weeks), ", which will count toward {later}"),
    ] {
      if cents != 0 {
        lines.push("{worker.name}: {who} overpaid {hundredths(cents)}{effect}.")
      }
    }
  }

  lines
}

fn Worker.explain_earnings(self, week: Int) -> List<Text> {
  var lines = List<Text>()
  days = @days_in(week)
  for run in days.chunks_by(day => @rate(day)) {
    (worked, rate) = (@worked(run), @rate(run[0]))
    label = "{hours_text(worked)} at {hundredths(rate)}, from {date_of(run[0])}"
    lines.push("{label} {ten_thousandths(25 * worked * rate)}")
  }

  for slot, bonus in @bonuses {
    share = @share(bonus, week)
    if share > 0 { lines.push("Share of bonus B{slot} {hundredths(share)}") }
  }

  total = @worked(days)
  if total > 0 {
    regular = (200 * @earned(week) + total) / (2 * total)
    lines.push("Regular rate, over {hours_text(total)} {ten_thousandths(regular)}")
  }

  lines
}

fn Worker.explain_pay(self, kind: Kind, week: Int, rules: Rules) -> List<Text> {
  book = @book(kind, rules)
  (shortfall, owed) = (book.shortfall([week]), book.owed()[week])
  beyond = hours_text(max(@worked(@days_in(week)) - rules.threshold, 0))
  premium_due = "Premium due, an extra {shortest(rules.percent)} for {beyond}"

  // Each row has the premium's label, the wages' label, the figure, and whether 0 is shown.
  rows: [(Str, Str, Int, Bool); 7] = [
    (premium_due, "Wages due", book.due[week], true),
    ("Payroll paid", "Wages paid by payroll", book.payroll[week], false),
    ("Overpaid by payroll", "Wages overpaid by payroll", book.payroll_overpaid([week]), false),
    ("Earlier adjustments paid", "Earlier back pay", book.adjusted[week], false),
    (
      "Adjustments that this week doesn't need",
      "Back pay that this week doesn't need",
      max(-shortfall, 0),
      false,
    ),
    (
      "Covered by other weeks' adjustments",
      "Covered by other weeks' back pay",
      max(shortfall - owed, 0),
      false,
    ),
    ("Owed", "Back pay owed", owed, true),
  ]

  var lines = List<Text>()
  for (for_premium, for_wages, cents, shows_zero) in rows {
    label = if kind == :wages { for_wages } else { for_premium }
    if cents != 0 or shows_zero { lines.push("{label} {hundredths(cents)}") }
  }

  lines
}

fn Model.explanation(self, workers: [Worker]) -> List<Text> {
  var lines = List<Text>()
  for worker in workers {
    for week in @included() {
      if worker.days_in(week).is_empty() { continue }
      lines.push("{worker.name}, week of {date_of(7 * week)}")
      lines.append(worker.explain_earnings(week))
      for kind in @kinds() {
        if kind == :wages and not worker.is_checked(week) { continue }
        lines.append(worker.explain_pay(kind, week, @rules))
      }
    }
  }

  lines
}

fn Rules.options(self) -> Text {
  "--threshold {shortest(@threshold * 25)} --extra {shortest(@percent)}"
}

fn Worker.other_numbers(self, rules: Rules, included: [Int]) -> List<Text> {
  if @adjustments.last_where(each => each.kind == :premium)?.rules is some(was) and was != rules {
    return ["{@name} was last approved with {was.options()}; this run reprices every past week"]
  }

  owed = @book(:premium, rules).owed()
  for week in included {
    if owed[week] > 0
        and @adjustments_for(:premium, week).last()?.rules is some(was)
        and was != rules {
      which = "{@name}'s week of {date_of(7 * week)}"
      return ["{which} was last approved with {was.options()}; this run reprices it"]
    }
  }

  []
}

fn Worker.no_payment(self, rules: Rules, included: [Int]) -> List<Text> {
  owed = @book(:premium, rules).owed()
  weeks = included.filter(week => owed[week] > 0 and @payments_for(:premium, week).is_empty())
  if weeks.is_empty() { return [] }
  which = "{weeks.size} of the weeks owed, starting with {date_of(7 * weeks[0])}"
  ["{@name} has no row in payments.csv for {which}; is a payment missing?"]
}

fn Worker.missing_hours(self) -> List<Text> {
  listed = all_weeks.filter(week => not @days_in(week).is_empty())
  var lines = List<Text>()
  for slot, bonus in @bonuses {
    is_within =
      listed.any(week => week <= bonus.from / 7) and listed.any(week => week >= bonus.to / 7)
    if bonus.cents == 0 or is_within { continue }
    lines.push(
      "{@name}'s bonus B{slot} covers weeks before or after their hours; are some hours missing?"
    )
  }

  lines
}

fn Worker.no_wages(self, included: [Int]) -> List<Text> {
  weeks = included.filter(week => @worked(@days_in(week)) > 0 and not @is_checked(week))
  if weeks.is_empty() { return [] }
  which = "{weeks.size} of the weeks worked, starting with {date_of(7 * weeks[0])}"
  ["{@name} has no row in wages.csv for {which}; those wages weren't checked"]
}

fn Model.warnings(self, chosen: [Worker]) -> List<Text> {
  var lines = chosen.flat_map(worker => worker.other_numbers(@rules, @included()))
    + chosen.flat_map(worker => worker.no_payment(@rules, @included()))
    + chosen.flat_map(worker => worker.missing_hours())
  if @uses_back_pay {
    lines.append(chosen.flat_map(worker => worker.no_wages(@included())))
  }

  for worker in @workers {
    if worker.quarters.any(day => day is not none) { continue }
    lines.push("{worker.name} has a rate or a bonus but no hours; is the name misspelled?")
  }

  lines.map(line => "Warning: {line}")
}

fn Model.report(self, weeks: [Text], workers: [Worker], code: Str) -> List<Text> {
  policy = "{shortest(@rules.threshold * 25)} earn an extra {shortest(@rules.percent)}"
  var heading: List<Text> = [
    "Hours beyond {policy} of the regular rate. Workweeks start on wednesday.",
  ]
  if @from is some(day) {
    heading.push("Only the weeks from {date_of(day - day % 7)} on are included.")
  }

  next_step = if workers.any(worker => @is_owed(worker)) {
    "To record this, run approve with the same options and --code {code}"
  } else {
    "Nothing is owed."
  }

  tables = @kinds().flat_map(kind => summary(workers, kind, @rules, @included()))
  heading + weeks + tables + @warnings(workers) + [next_step]
}

fn Model.receipt_row(self, title: Str, workers: [Worker]) -> Text {
  var figures = @kinds().map(kind => workers.sum(worker => @to_pay(worker, kind)))
  if @uses_back_pay { figures.push(figures.sum()) }
  "{title} {figures.map(hundredths).join(" ")}"
}

fn Model.receipt(self, workers: [Worker]) -> List<Text> {
  paid = workers.filter(worker => @is_owed(worker))
  if paid.is_empty() {
    return [
      "Nothing is owed, so nothing was recorded.",
      "If an earlier approval printed no receipt, see ledger.csv for what to pay.",
    ]
  }

  titles = if @uses_back_pay { "Employee Premium Back pay To pay" } else { "Employee To pay" }
  var lines: List<Text> = ["Recorded approval {@approvals + 1} in ledger.csv.", titles]
  for worker in paid { lines.push(@receipt_row(worker.name, [worker])) }
  lines.push(@receipt_row("Total", paid))
  lines
}

// The lines of a command that succeeded, without their padding.
fn lines_of(ran: CommandResult) -> List<Text> {
  expect (ran.exit_code, ran.stderr) == (0, "")
  ran.stdout.lines().filter(line => not line.is_blank()).map(line => line.words().list().join(" "))
}

// Previews, explains and approves, in both the program and the model.
fn Model.check_approval(edit self, only: Person?) {
  var options = "pay --week-start wednesday --threshold {hundredths(@rules.threshold * 25)}"
  options.add(" --extra {hundredths(@rules.percent)}")
  if only is some(person) { options.add(" --employee {person.title}") }
  if @uses_back_pay { options.add(" --back-pay") }
  if @from is some(day) { options.add(" --from {date_of(day)}") }

  @write_files()
  preview = run_command("preview {options}")
  explanation = run_command("explain {options}")
  code = preview.stdout.trim().cut_text("--code ").1 else "none"
  approval = run_command("approve {options} --code {code}")
  if @file_at_fault(only) is some(file) {
    expect (preview.exit_code, preview.stdout) == (1, "")
    expect preview.stderr.starts_with("overtime: {file}")
    expect explanation == preview and approval == preview
  } else {
    chosen = @workers.filter(worker => is_chosen(worker, only))
    expect lines_of(preview) == @report([], chosen, code)
    expect lines_of(explanation) == @report(@explanation(chosen), chosen, code)
    expect lines_of(approval) == @receipt(chosen)
    @approve(only)
  }

  expect ledger_without_times() == @ledger
}

fn check_history(
  steps: [Step],
  rules: Rules = Rules { threshold: 160, percent: 50 },
  uses_back_pay: Bool = false,
  from: Day? = none,
) {
  scenarios.run(main.main, autostart: false, () => {
    var model = Model { rules, uses_back_pay, from }
    var accepted = copy model.workers
    expect run_command("init pay").exit_code == 0
    for step in steps + [Step.approve(none)] {
      match step {
        :correct(person, correction) => model.workers[Int(person)].correct(correction)
        :change_rules(changed) => model.rules = changed
        :use_back_pay(is_on) => model.uses_back_pay = is_on
        :use_from(day) => model.from = day
        :approve(only) => {
          model.check_approval(only)

          // The clerk undoes corrections that are refused, or every later step would be too.
          if model.file_at_fault(none) is none { accepted = model.workers }
          if model.file_at_fault(only) is not none { model.restore(accepted) }
        }
      }
    }
  })
}

// Goes back to earlier records, but keeps the ledger.
fn Model.restore(edit self, earlier: [Worker]) {
  for at, was in earlier {
    @workers[at] = Worker { ..was, adjustments: @workers[at].adjustments }
  }
}

test "a random history matches a plain model" (steps: Steps, rules: Rules) with scenarios {
  set_time_limit(120s)
  check_history(steps, rules)
}

test "a random history that starts with --back-pay matches the model" (steps: Steps, rules: Rules)
    with scenarios {
  set_time_limit(120s)
  check_history(steps, rules, uses_back_pay: true)
}

test "a random history that starts with --from matches the model" (
  steps: Steps,
  rules: Rules,
  from: Day,
) with scenarios {
  set_time_limit(120s)
  check_history(
    steps + [Step.approve(none), Step.use_from(none)],
    rules,
    uses_back_pay: true,
    from: from,
  )
}

test "a week without work inside a bonus's period matches the model" with scenarios {
  check_history([
    :correct(:ann, :bonus(1, 0, 27, 10_000, by_week: true)),
    :correct(:ann, :week_off(1, has_rows: each(false, true))),
    :approve(:ann),
    :correct(:ann, :week_off(2, has_rows: each(false, true))),
    :approve(none),
    :correct(:ann, :work(8, 1)),
  ])
}

test "overpayments and their recovery match the model" with scenarios {
  check_history([
    :correct(:bo, :pay(0, 100_000)),
    :approve(none),
    :correct(:bo, :bonus(0, 0, 6, 50_003, by_week: false)),
    :approve(:bo),
    :correct(:bo, :raise(24, 1900)),
    :correct(:bo, :recover(0, 50_000)),
    :correct(:bo, :recover(1, each(1000, 10_000, 100_000))),
  ])
}

test "a bonus that can't be spread stops only its own employee" with scenarios {
  check_history([
    :correct(:bo, :week_off(3, has_rows: true)),
    :correct(:bo, :bonus(1, 21, 27, 1, by_week: false)),
    :approve(:ann),
    :approve(:bo),
  ])
}

test "hours that start late or end early match the model" with scenarios {
  check_history([
    :correct(:ann, :week_off(each(0, 3), has_rows: each(false, true))),
    :correct(:bo, :week_off(3, has_rows: false)),
    :correct(:bo, :bonus(1, 20, 21, 1, by_week: true)),
    :approve(:bo),
  ])
}

test "approvals with other numbers match the model" with scenarios {
  check_history([
    :approve(none),
    :change_rules(Rules { threshold: each(140, 160, 180), percent: each(25, 75) }),
    :approve(:ann),
  ])
}

test "back pay that's no longer needed, and its recovery, match the model" with scenarios {
  check_history([
    :use_back_pay(true),
    :approve(none),
    :correct(:ann, :raise(7, 1900)),
    :approve(:ann),
    :correct(:ann, :pay_wages(3, each(0, 100_000))),
    :correct(:ann, :recover_wages(1, each(10, 100), extra_cent: each(false, true))),
  ])
}

test "approvals with and without --back-pay match the model" with scenarios {
  check_history([
    :approve(:bo),
    :use_back_pay(true),
    :change_rules(Rules { threshold: 180, percent: 50 }),
    :approve(none),
    :correct(:bo, each(:forget_wages(1), :week_off(1, has_rows: false), :raise(3, 2500))),
    :use_back_pay(false),
    :approve(none),
    :use_back_pay(true),
  ])
}

test "spare adjustments on either side of --from match the model" with scenarios {
  check_history([
    :use_back_pay(true),
    :approve(none),
    :correct(
      :ann,
      each(:bonus(0, 0, 6, 60_000, by_week: false), :bonus(0, 21, 27, 60_000, by_week: false)),
    ),
    :correct(:ann, :raise(0, each(1900, 2200))),
    :correct(:ann, :raise(14, each(1900, 2300))),
    :use_from(each(13, 14)),
    :approve(none),
    :use_from(none),
  ])
}

test "weeks that were last approved with different numbers match the model" with scenarios {
  check_history([
    :approve(each(none, Person.bo)),
    :change_rules(
      each(Rules { threshold: 140, percent: 50 }, Rules { threshold: 160, percent: 75 })
    ),
    :use_from(21),
    :approve(each(none, Person.ann)),
    :use_from(each(0, 7)),
    :approve(none),
    :use_from(none),
  ])
}
