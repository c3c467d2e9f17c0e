// Puts random histories through the real commands, and compares what they do with a plain model
// that is written from README.md and NOTES.md, and calls none of the program's arithmetic.
import time { Date }
import server/scenarios { CommandResult, read_file, run_command, write_file }
import ./main
import ./helpers { date, files_of }

const week_count = 4
const day_count = 7 * week_count
const all_weeks = List.filled_by(week_count, week => week)

table Person | title: Str {
  ann        | "Ann"
  bo         | "Bo"
}

type Day = Int where 0 <= it < day_count
type WeekIndex = Int where 0 <= it < week_count
type Quarters = Int where 0 <= it <= 96  // Of an hour.
type Cents = Int where 0 <= it <= 100_000
type Slot = Int where 0 <= it < 2
type Threshold = Int where 0 <= it <= 300  // In quarter hours.
type Percent = Int where 0 <= it <= 100

type Correction =
  | work(Day, Quarters?)                 // With none, the day has no row.
  | week_off(WeekIndex, has_rows: Bool)  // Its days have rows of 0 hours, or no rows.
  | raise(Day, Cents)
  | bonus(Slot, Day, Day, Cents, by_week: Bool)
  | pay(WeekIndex, Cents)
  | recover(WeekIndex, Cents)
  | recover_part(WeekIndex, Percent)  // Of all that the week was paid, so it's never too much.
  | pay_wages(WeekIndex, Cents)
  | recover_wages(WeekIndex, Percent, extra_cent: Bool)  // Of the week's wages and back pay.
  | forget_wages(WeekIndex)                              // Its rows in wages.csv are deleted.

// An approval is for one employee, or for all of them.
type Step =
  | correct(Person, Correction)
  | change_rules(Rules)
  | use_back_pay(Bool)
  | use_from(Day?)
  | approve(only: Person?)

type Steps = List<Step> where it.size <= 20

data Rules { threshold: Threshold, percent: Percent }
data ModelBonus { from: Int = 0, to: Int = 0, cents: Int = 0, by_week: Bool = false }
data Payment { week: Int, cents: Int }

// One employee's records. Day 0 is Wednesday 2026-01-07, which starts a workweek. They start with
// long days and a bonus over all of the weeks, so that most corrections change what's owed.
// The first week's wages are too little for Ann and too much for Bo, and the last isn't checked.
data Worker {
  name: Text,
  first_rate: Int,
  quarters: [Int?; day_count] = [37; day_count],
  raises: [Int?; day_count] = [none; day_count],
  bonuses: [ModelBonus; 2] = [ModelBonus { from: 2, to: 24, cents: 50_003 }, ModelBonus {}],
  payments: List<Payment> = [],
  adjusted: [Int; week_count] = [0; week_count],
  approved_with: Rules? = none,
  week_approved_with: [Rules?; week_count] = [none; week_count],
  wages: List<Payment> = [
    Payment { week: 0, cents: 120_000 },
    Payment { week: 1, cents: 0 },
    Payment { week: 2, cents: 110_000 },
  ],
  back_paid: [Int; week_count] = [0; week_count],
}

fn Worker.days_in(self, week: Int) -> List<Int> {
  List.filled_by(7, at => 7 * week + at).filter(day => @quarters[day] is not none)
}

fn Worker.worked(self, days: [Int]) -> Int { days.sum(day => @quarters[day] else 0) }

fn Worker.rate(self, day: Int) -> Int {
  var rate = @first_rate
  for raise in @raises[..day + 1] { rate = raise else rate }
  rate
}

fn Worker.payroll(self, week: Int) -> Int {
  @payments.filter(payment => payment.week == week).sum(payment => payment.cents)
}

fn Worker.weights(self, bonus: ModelBonus) -> List<Int> {
  all_weeks.map(week => {
    worked = @worked(@days_in(week).filter(day => bonus.from <= day <= bonus.to))
    if bonus.by_week and worked > 0 { 1 } else { worked }
  })
}

fn Worker.share(self, bonus: ModelBonus, week: Int) -> Int {
  if bonus.cents == 0 { return 0 }

  weights = @weights(bonus)
  whole = weights.sum()
  odd_cents = bonus.cents - weights.sum(weight => bonus.cents * weight / whole)
  lost = weights.map(weight => bonus.cents * weight % whole)
  ahead = all_weeks.count(
    other => lost[other] > lost[week] or (lost[other] == lost[week] and other < week)
  )
  bonus.cents * weights[week] / whole + if ahead < odd_cents { 1 } else { 0 }
}

// In quarters of a cent.
fn Worker.earned(self, week: Int) -> Int {
  @days_in(week).sum(day => @worked([day]) * @rate(day))
    + 4 * @bonuses.sum(bonus => @share(bonus, week))
}

fn Worker.due(self, week: Int, rules: Rules) -> Int {
  worked = @worked(@days_in(week))
  if worked <= rules.threshold { return 0 }
  (2 * @earned(week) * (worked - rules.threshold) * rules.percent + 400 * worked) / (800 * worked)
}

fn Worker.unpaid(self, rules: Rules) -> List<Int> {
  all_weeks.map(week => max(@due(week, rules) - @payroll(week), 0))
}

fn Worker.owed(self, rules: Rules) -> List<Int> {
  unpaid = @unpaid(rules)
  var left = unpaid.sum() - @adjusted.sum(), owed = List<Int>()
  for week in all_weeks {
    owed.push(max(min(unpaid[week] - @adjusted[week], left), 0))
    left -= owed[week]
  }

  owed
}

fn Worker.is_checked(self, week: Int) -> Bool {
  not @days_in(week).is_empty() and @wages.any(paid => paid.week == week)
}

fn Worker.wages_paid(self, week: Int) -> Int {
  @wages.filter(paid => paid.week == week).sum(paid => paid.cents)
}

fn Worker.wages_due(self, week: Int) -> Int {
  if not @is_checked(week) { return 0 }
  (@days_in(week).sum(day => @worked([day]) * @rate(day)) + 2) / 4
}

fn Worker.unpaid_wages(self) -> List<Int> {
  all_weeks.map(week => max(@wages_due(week) - @wages_paid(week), 0))
}

fn Worker.back_pay(self) -> List<Int> {
  unpaid = @unpaid_wages()
  var left = unpaid.sum() - @back_paid.sum(), owed = List<Int>()
  for week in all_weeks {
    owed.push(max(min(unpaid[week] - @back_paid[week], left), 0))
    left -= owed[week]
  }

  owed
}

type Model {
  rules: Rules,
  uses_back_pay: Bool,
  from: Day?,
  workers: List<Worker> = [
    Worker { name: "Ann", first_rate: 2001 },
    Worker { name: "Bo", first_rate: 1750 },
  ],
  approvals: Int = 0,
  ledger: List<Text> = [],  // Its rows, without their times.
}

fn is_chosen(worker: Worker, only: Person?) -> Bool { only is none or only?.title == worker.name }

fn Model.included(self) -> List<Int> { all_weeks.filter(week => week >= (@from else 0) / 7) }

fn sum_over(weeks: [Int], by_week: [Int]) -> Int { weeks.sum(week => by_week[week]) }

fn Model.to_pay(self, worker: Worker) -> Int {
  sum_over(@included(), worker.owed(@rules))
    + if @uses_back_pay { sum_over(@included(), worker.back_pay()) } else { 0 }
}

// The file that a command has to complain of, or none if it has to accept the records.
fn Model.file_at_fault(self, only: Person?) -> Str? {
  if @workers.any(
    w => w.payments.any(paid => paid.cents != 0 and w.days_in(paid.week).is_empty())
  ) {
    return "payments.csv"
  }

  if @uses_back_pay
      and @workers.any(
        w => w.wages.any(paid => paid.cents != 0 and w.days_in(paid.week).is_empty())
      ) {
    return "wages.csv"
  }

  for w in @workers {
    for week in all_weeks {
      has_no_hours = w.adjusted[week] + w.back_paid[week] > 0 and w.days_in(week).is_empty()
      has_no_wages = @uses_back_pay and w.back_paid[week] > 0 and not w.is_checked(week)
      if has_no_hours or has_no_wages { return "ledger.csv" }
    }
  }

  for w in @workers {
    for week in all_weeks {
      if w.payroll(week) + w.adjusted[week] < 0 { return "payments.csv" }
      if @uses_back_pay and w.wages_paid(week) + w.back_paid[week] < 0 { return "wages.csv" }
    }
  }

  chosen = @workers.filter(worker => is_chosen(worker, only))
  if chosen.any(w => w.bonuses.any(bonus => bonus.cents > 0 and w.weights(bonus).sum() == 0)) {
    return "bonuses.csv"
  }

  none
}

fn Model.approve(edit self, only: Person?) {
  (rows_before, included) = (@ledger.size, @included())
  policy = "{hundredths(@rules.threshold * 25)}00,{hundredths(@rules.percent)}00"
  for edit worker in @workers {
    if not is_chosen(worker, only) { continue }
    for week, amount in worker.owed(@rules) {
      if amount == 0 or not included.has(week) { continue }
      worker.adjusted[week] += amount
      worker.approved_with = @rules
      worker.week_approved_with[week] = @rules
      money = "{hundredths(amount)},{hundredths(worker.due(week, @rules))}"
      @ledger.push("{@approvals + 1},{worker.name},{date_of(7 * week)},{money},{policy}")
    }
  }

  for edit worker in @workers {
    if not @uses_back_pay or not is_chosen(worker, only) { continue }
    for week, amount in worker.back_pay() {
      if amount == 0 or not included.has(week) { continue }
      worker.back_paid[week] += amount
      money = "{hundredths(amount)},{hundredths(worker.wages_due(week))}"
      @ledger.push("{@approvals + 1},{worker.name},{date_of(7 * week)},{money},,")
    }
  }

  if @ledger.size > rows_before { @approvals += 1 }
}

fn Worker.correct(edit self, correction: Correction) {
  match correction {
    :work(day, quarters) => @quarters[day] = quarters
    :week_off(week, has_rows) => for day in 7 * week..7 * week + 7 {
      @quarters[day] = if has_rows { 0 } else { none }
    }
    :raise(day, rate) => @raises[day] = rate
    :bonus(slot, a, b, cents, by_week) => {
      @bonuses[slot] = ModelBonus { from: min(a, b), to: max(a, b), cents, by_week }
    }
    :pay(week, cents) => @payments.push(Payment { week, cents })
    :recover(week, cents) => @payments.push(Payment { week, cents: -cents })
    :recover_part(week, percent) => {
      @payments.push(Payment { week, cents: -(@payroll(week) + @adjusted[week]) * percent / 100 })
    }
    :pay_wages(week, cents) => @wages.push(Payment { week, cents })
    :recover_wages(week, percent, extra_cent) => {
      cents = (@wages_paid(week) + @back_paid[week]) * percent / 100
        + if extra_cent { 1 } else { 0 }
      @wages.push(Payment { week, cents: -cents })
    }
    :forget_wages(week) => @wages.retain(paid => paid.week != week)
  }
}

fn date_of(day: Int) -> Date { date("2026-01-07").plus_days(day) else panic("it's in 2026") }

fn hundredths(n: Int) -> Text {
  "{if n < 0 { "-" } else { "" }}{n.abs() / 100}.{(n.abs() % 100).zero_pad(2)}"
}

// These hundredths, with no zeros at the end.
fn shortest(n: Int) -> Text { hundredths(n).trim_end_chars("0").trim_suffix(".") }

// With two places, or up to four if it needs them.
fn ten_thousandths(n: Int) -> Text {
  hundredths(n / 100) + (n % 100).zero_pad(2).trim_end_chars("0")
}

fn hours_text(quarters: Int) -> Text {
  if quarters == 4 { "1 hour" } else { "{shortest(25 * quarters)} hours" }
}

// The employees' hours and rates are mixed together, and run backward.
fn Model.write_files(self) {
  var hours = "", rates = "", bonuses = "", payments = "", wages = ""
  for worker in @workers {
    rates.add("{worker.name},2020-01-01,{hundredths(worker.first_rate)}\n")
    for slot, bonus in worker.bonuses {
      method = if bonus.by_week { "weeks" } else { "hours" }
      period = "{date_of(bonus.from)},{date_of(bonus.to)}"
      bonuses.add("{worker.name},B{slot},{period},{hundredths(bonus.cents)},{method}\n")
    }

    for paid in worker.payments {
      payments.add("{worker.name},{date_of(7 * paid.week)},{hundredths(paid.cents)}\n")
    }

    for paid in worker.wages {
      wages.add("{worker.name},{date_of(7 * paid.week)},{hundredths(paid.cents)}\n")
    }
  }

  for day in reverse 0..day_count {
    for worker in reverse @workers {
      start = "{worker.name},{date_of(day)}"
      if worker.quarters[day] is some(worked) { hours.add("{start},{hundredths(worked * 25)}\n") }
      if worker.raises[day] is some(rate) { rates.add("{start},{hundredths(rate)}\n") }
    }
  }

  files = files_of(hours, rates, bonuses, payments)
  write_file("pay/hours.csv", files.hours)
  write_file("pay/rates.csv", files.rates)
  write_file("pay/bonuses.csv", files.bonuses)
  write_file("pay/payments.csv", files.payments)
  write_file("pay/wages.csv", "employee,week,wages\n{wages}")
}

fn ledger_without_times() -> List<Text> {
  ledger = read_file("pay/ledger.csv") else panic("init made it")
  ledger.lines()[1..].map(row => {
    cells = row.split(',').list()
    "{cells[0]},{cells[2..].join(",")}"
  })
}

// What the clerk should read. Each of these functions returns lines as `lines_of` does, and
// `weeks` are the included ones.

fn Worker.payroll_overpaid(self, rules: Rules, weeks: [Int]) -> Int {
  weeks.sum(week => max(@payroll(week) - @due(week, rules), 0))
}

fn Worker.ledger_overpaid(self, rules: Rules, weeks: [Int]) -> Int {
  overadjusted(@unpaid(rules), @adjusted, weeks)
}

// The smaller of the included weeks' figure and that of a run without --from.
fn overadjusted(unpaid: [Int], adjusted: [Int], weeks: [Int]) -> Int {
  max(min(sum_over(weeks, adjusted) - sum_over(weeks, unpaid), adjusted.sum() - unpaid.sum()), 0)
}

// All that the employee lacks, less what the weeks that are left out have first call on.
fn still_owed(unpaid: [Int], adjusted: [Int], weeks: [Int]) -> Int {
  earlier = all_weeks.filter(week => not weeks.has(week))
  max(unpaid.sum() - adjusted.sum() - earlier.sum(week => max(unpaid[week] - adjusted[week], 0)), 0)
}

fn summary_row(title: Str, workers: [Worker], rules: Rules, weeks: [Int]) -> Text {
  figures = [
    workers.sum(w => weeks.sum(week => w.due(week, rules))),
    workers.sum(w => weeks.sum(week => w.payroll(week))),
    workers.sum(w => sum_over(weeks, w.adjusted)),
    workers.sum(w => w.payroll_overpaid(rules, weeks) + w.ledger_overpaid(rules, weeks)),
    workers.sum(w => still_owed(w.unpaid(rules), w.adjusted, weeks)),
  ]
  "{title} {figures.map(hundredths).join(" ")}"
}

fn summary(workers: [Worker], rules: Rules, weeks: [Int]) -> List<Text> {
  var lines: List<Text> = ["Employee Premium due Payroll paid Adjusted Overpaid Owed"]
  for worker in workers { lines.push(summary_row(worker.name, [worker], rules, weeks)) }
  lines.push(summary_row("Total", workers, rules, weeks))
  for worker in workers {
    for (who, cents, effect) in [
      ("payroll", worker.payroll_overpaid(rules, weeks), "isn't deducted from other weeks"),
      ("earlier adjustments", worker.ledger_overpaid(rules, weeks), "will count toward later ones"),
    ] {
      if cents == 0 { continue }
      lines.push("{worker.name}: {who} overpaid {hundredths(cents)}, which {effect}.")
    }
  }

  lines
}

fn Worker.wages_overpaid(self, weeks: [Int]) -> Int {
  weeks.sum(week => max(@wages_paid(week) - @wages_due(week), 0))
}

fn Worker.back_pay_overpaid(self, weeks: [Int]) -> Int {
  overadjusted(@unpaid_wages(), @back_paid, weeks)
}

fn wages_row(title: Str, workers: [Worker], weeks: [Int]) -> Text {
  figures = [
    workers.sum(w => weeks.sum(week => w.wages_due(week))),
    workers.sum(w => weeks.sum(week => w.wages_paid(week))),
    workers.sum(w => sum_over(weeks, w.back_paid)),
    workers.sum(w => w.wages_overpaid(weeks) + w.back_pay_overpaid(weeks)),
    workers.sum(w => still_owed(w.unpaid_wages(), w.back_paid, weeks)),
  ]
  "{title} {figures.map(hundredths).join(" ")}"
}

fn wages_summary(workers: [Worker], weeks: [Int]) -> List<Text> {
  var lines: List<Text> = ["Employee Wages due Payroll paid Adjusted Overpaid Owed"]
  for worker in workers { lines.push(wages_row(worker.name, [worker], weeks)) }
  lines.push(wages_row("Total", workers, weeks))
  for worker in workers {
    for (who, cents, effect) in [
      ("payroll", worker.wages_overpaid(weeks), " in wages, which isn't deducted from other weeks"),
      (
        "earlier back pay",
        worker.back_pay_overpaid(weeks),
        ", which will count toward later back pay",
      ),
    ] {
      if cents != 0 {
        lines.push("{worker.name}: {who} overpaid {hundredths(cents)}{effect}.")
      }
    }
  }

  lines
}

fn Worker.explain_earnings(self, week: Int) -> List<Text> {
  var lines = List<Text>()
  days = @days_in(week)
  for run in days.chunks_by(day => @rate(day)) {
    (worked, rate) = (@worked(run), @rate(run[0]))
    label = "{hours_text(worked)} at {hundredths(rate)}, from {date_of(run[0])}"
    lines.push("{label} {ten_thousandths(25 * worked * rate)}")
  }

  for slot, bonus in @bonuses {
    share = @share(bonus, week)
    if share > 0 { lines.push("Share of bonus B{slot} {hundredths(share)}") }
  }

  total = @worked(days)
  if total > 0 {
    regular = (200 * @earned(week) + total) / (2 * total)
    lines.push("Regular rate, over {hours_text(total)} {ten_thousandths(regular)}")
  }

  lines
}

fn Worker.explain_week(self, week: Int, rules: Rules) -> List<Text> {
  if @days_in(week).is_empty() { return [] }

  var lines: List<Text> = ["{@name}, week of {date_of(7 * week)}"]
  lines.append(@explain_earnings(week))

  (due, unpaid, owed) = (@due(week, rules), @unpaid(rules)[week], @owed(rules)[week])
  beyond = hours_text(max(@worked(@days_in(week)) - rules.threshold, 0))
  lines.push("Premium due, an extra {shortest(rules.percent)} for {beyond} {hundredths(due)}")
  for (label, cents) in [
    ("Payroll paid", @payroll(week)),
    ("Overpaid by payroll", max(@payroll(week) - due, 0)),
    ("Earlier adjustments paid", @adjusted[week]),
    ("Adjustments that this week doesn't need", max(@adjusted[week] - unpaid, 0)),
    ("Covered by other weeks' adjustments", max(unpaid - @adjusted[week] - owed, 0)),
  ] {
    if cents != 0 { lines.push("{label} {hundredths(cents)}") }
  }

  lines.push("Owed {hundredths(owed)}")
  lines
}

fn Worker.explain_wages(self, week: Int) -> List<Text> {
  if not @is_checked(week) { return [] }

  (due, unpaid, owed) = (@wages_due(week), @unpaid_wages()[week], @back_pay()[week])
  var lines: List<Text> = ["Wages due {hundredths(due)}"]
  for (label, cents) in [
    ("Wages paid by payroll", @wages_paid(week)),
    ("Wages overpaid by payroll", max(@wages_paid(week) - due, 0)),
    ("Earlier back pay", @back_paid[week]),
    ("Back pay that this week doesn't need", max(@back_paid[week] - unpaid, 0)),
    ("Covered by other weeks' back pay", max(unpaid - @back_paid[week] - owed, 0)),
  ] {
    if cents != 0 { lines.push("{label} {hundredths(cents)}") }
  }

  lines.push("Back pay owed {hundredths(owed)}")
  lines
}

fn Rules.options(self) -> Text {
  "--threshold {shortest(@threshold * 25)} --extra {shortest(@percent)}"
}

fn Worker.other_numbers(self, rules: Rules, included: [Int]) -> List<Text> {
  if @approved_with is some(was) and was != rules {
    return ["{@name} was last approved with {was.options()}; this run reprices every past week"]
  }

  owed = @owed(rules)
  for week in included {
    if owed[week] > 0 and @week_approved_with[week] is some(was) and was != rules {
      which = "{@name}'s week of {date_of(7 * week)}"
      return ["{which} was last approved with {was.options()}; this run reprices it"]
    }
  }

  []
}

fn Worker.no_payment(self, rules: Rules, included: [Int]) -> List<Text> {
  owed = @owed(rules)
  weeks = included.filter(week => owed[week] > 0 and @payments.all(paid => paid.week != week))
  if weeks.is_empty() { return [] }
  which = "{weeks.size} of the weeks owed, starting with {date_of(7 * weeks[0])}"
  ["{@name} has no row in payments.csv for {which}; is a payment missing?"]
}

fn Worker.missing_hours(self) -> List<Text> {
  listed = all_weeks.filter(week => not @days_in(week).is_empty())
  var lines = List<Text>()
  for slot, bonus in @bonuses {
    is_within =
      listed.any(week => week <= bonus.from / 7) and listed.any(week => week >= bonus.to / 7)
    if bonus.cents == 0 or is_within { continue }
    lines.push(
      "{@name}'s bonus B{slot} covers weeks before or after their hours; are some hours missing?"
    )
  }

  lines
}

fn Worker.no_wages(self, included: [Int]) -> List<Text> {
  weeks = included.filter(week => @worked(@days_in(week)) > 0 and not @is_checked(week))
  if weeks.is_empty() { return [] }
  which = "{weeks.size} of the weeks worked, starting with {date_of(7 * weeks[0])}"
  ["{@name} has no row in wages.csv for {which}; those wages weren't checked"]
}

fn Model.warnings(self, chosen: [Worker]) -> List<Text> {
  var lines = chosen.flat_map(worker => worker.other_numbers(@rules, @included()))
    + chosen.flat_map(worker => worker.no_payment(@rules, @included()))
    + chosen.flat_map(worker => worker.missing_hours())
  if @uses_back_pay {
    lines.append(chosen.flat_map(worker => worker.no_wages(@included())))
  }

  for worker in @workers {
    if worker.quarters.any(day => day is not none) { continue }
    lines.push("{worker.name} has a rate or a bonus but no hours; is the name misspelled?")
  }

  lines.map(line => "Warning: {line}")
}

fn Model.report(self, weeks: [Text], workers: [Worker], code: Str) -> List<Text> {
  policy = "{shortest(@rules.threshold * 25)} earn an extra {shortest(@rules.percent)}"
  var heading: List<Text> = [
    "Hours beyond {policy} of the regular rate. Workweeks start on wednesday.",
  ]
  if @from is some(day) {
    heading.push("Only the weeks from {date_of(day - day % 7)} on are included.")
  }

  next_step = if workers.any(worker => @to_pay(worker) > 0) {
    "To record this, run approve with the same options and --code {code}"
  } else {
    "Nothing is owed."
  }

  wages: List<Text> = if @uses_back_pay { wages_summary(workers, @included()) } else { [] }
  heading + weeks + summary(workers, @rules, @included()) + wages + @warnings(workers) + [next_step]
}

fn Model.receipt_row(self, title: Str, workers: [Worker]) -> Text {
  premium = workers.sum(worker => sum_over(@included(), worker.owed(@rules)))
  if not @uses_back_pay { return "{title} {hundredths(premium)}" }

  back_pay = workers.sum(worker => sum_over(@included(), worker.back_pay()))
  "{title} {[premium, back_pay, premium + back_pay].map(hundredths).join(" ")}"
}

fn Model.receipt(self, workers: [Worker]) -> List<Text> {
  paid = workers.filter(worker => @to_pay(worker) > 0)
  if paid.is_empty() {
    return [
      "Nothing is owed, so nothing was recorded.",
      "If an earlier approval printed no receipt, see ledger.csv for what to pay.",
    ]
  }

  titles = if @uses_back_pay { "Employee Premium Back pay To pay" } else { "Employee To pay" }
  var lines: List<Text> = ["Recorded approval {@approvals + 1} in ledger.csv.", titles]
  for worker in paid { lines.push(@receipt_row(worker.name, [worker])) }
  lines.push(@receipt_row("Total", paid))
  lines
}

// The lines of a command that succeeded, without their padding.
fn lines_of(ran: CommandResult) -> List<Text> {
  expect (ran.exit_code, ran.stderr) == (0, "")
  ran.stdout.lines().filter(line => not line.is_blank()).map(line => line.words().list().join(" "))
}

// Previews, explains and approves, in both the program and the model.
fn Model.check_approval(edit self, only: Person?) {
  var options = "pay --week-start wednesday --threshold {hundredths(@rules.threshold * 25)}"
  options.add(" --extra {hundredths(@rules.percent)}")
  if only is some(person) { options.add(" --employee {person.title}") }
  if @uses_back_pay { options.add(" --back-pay") }
  if @from is some(day) { options.add(" --from {date_of(day)}") }

  @write_files()
  preview = run_command("preview {options}")
  explanation = run_command("explain {options}")
  code = preview.stdout.trim().cut_text("--code ").1 else "none"
  approval = run_command("approve {options} --code {code}")
  if @file_at_fault(only) is some(file) {
    expect (preview.exit_code, preview.stdout) == (1, "")
    expect preview.stderr.starts_with("overtime: {file}")
    expect explanation == preview and approval == preview
  } else {
    chosen = @workers.filter(worker => is_chosen(worker, only))
    var weeks = List<Text>()
    for worker in chosen {
      for week in @included() {
        weeks.append(worker.explain_week(week, @rules))
        if @uses_back_pay { weeks.append(worker.explain_wages(week)) }
      }
    }

    expect lines_of(preview) == @report([], chosen, code)
    expect lines_of(explanation) == @report(weeks, chosen, code)
    expect lines_of(approval) == @receipt(chosen)
    @approve(only)
  }

  expect ledger_without_times() == @ledger
}

fn check_history(
  steps: [Step],
  rules: Rules = Rules { threshold: 160, percent: 50 },
  uses_back_pay: Bool = false,
  from: Day? = none,
) {
  scenarios.run(main.main, autostart: false, () => {
    var model = Model { rules, uses_back_pay, from }
    var accepted = copy model.workers
    expect run_command("init pay").exit_code == 0
    for step in steps + [Step.approve(none)] {
      match step {
        :correct(person, correction) => model.workers[Int(person)].correct(correction)
        :change_rules(changed) => model.rules = changed
        :use_back_pay(is_on) => model.uses_back_pay = is_on
        :use_from(day) => model.from = day
        :approve(only) => {
          model.check_approval(only)

          // The clerk undoes corrections that are refused, or every later step would be too.
          if model.file_at_fault(none) is none { accepted = model.workers }
          if model.file_at_fault(only) is not none { model.restore(accepted) }
        }
      }
    }
  })
}

// Goes back to earlier records, but keeps the ledger.
fn Model.restore(edit self, earlier: [Worker]) {
  for at, was in earlier {
    @workers[at] = Worker {
      ..was,
      adjusted: @workers[at].adjusted,
      approved_with: @workers[at].approved_with,
      week_approved_with: @workers[at].week_approved_with,
      back_paid: @workers[at].back_paid,
    }
  }
}

test "a random history matches a plain model" (steps: Steps, rules: Rules) with scenarios {
  set_time_limit(120s)
  check_history(steps, rules)
}

test "a random history that starts with --back-pay matches the model" (steps: Steps, rules: Rules)
    with scenarios {
  set_time_limit(120s)
  check_history(steps, rules, uses_back_pay: true)
}

test "a random history that starts with --from matches the model" (
  steps: Steps,
  rules: Rules,
  from: Day,
) with scenarios {
  set_time_limit(120s)
  check_history(
    steps + [Step.approve(none), Step.use_from(none)],
    rules,
    uses_back_pay: true,
    from: from,
  )
}

test "a week without work inside a bonus's period matches the model" with scenarios {
  check_history([
    :correct(:ann, :bonus(1, 0, 27, 10_000, by_week: true)),
    :correct(:ann, :week_off(1, has_rows: each(false, true))),
    :approve(:ann),
    :correct(:ann, :week_off(2, has_rows: each(false, true))),
    :approve(none),
    :correct(:ann, :work(8, 1)),
  ])
}

test "overpayments and their recovery match the model" with scenarios {
  check_history([
    :correct(:bo, :pay(0, 100_000)),
    :approve(none),
    :correct(:bo, :bonus(0, 0, 6, 50_003, by_week: false)),
    :approve(:bo),
    :correct(:bo, :raise(24, 1900)),
    :correct(:bo, :recover(0, 50_000)),
    :correct(:bo, :recover(1, each(1000, 10_000, 100_000))),
  ])
}

test "a bonus that can't be spread stops only its own employee" with scenarios {
  check_history([
    :correct(:bo, :week_off(3, has_rows: true)),
    :correct(:bo, :bonus(1, 21, 27, 1, by_week: false)),
    :approve(:ann),
    :approve(:bo),
  ])
}

test "hours that start late or end early match the model" with scenarios {
  check_history([
    :correct(:ann, :week_off(each(0, 3), has_rows: each(false, true))),
    :correct(:bo, :week_off(3, has_rows: false)),
    :correct(:bo, :bonus(1, 20, 21, 1, by_week: true)),
    :approve(:bo),
  ])
}

test "approvals with other numbers match the model" with scenarios {
  check_history([
    :approve(none),
    :change_rules(Rules { threshold: each(140, 160, 180), percent: each(25, 75) }),
    :approve(:ann),
  ])
}

test "back pay that's no longer needed, and its recovery, match the model" with scenarios {
  check_history([
    :use_back_pay(true),
    :approve(none),
    :correct(:ann, :raise(7, 1900)),
    :approve(:ann),
    :correct(:ann, :pay_wages(3, each(0, 100_000))),
    :correct(:ann, :recover_wages(1, each(10, 100), extra_cent: each(false, true))),
  ])
}

test "approvals with and without --back-pay match the model" with scenarios {
  check_history([
    :approve(:bo),
    :use_back_pay(true),
    :change_rules(Rules { threshold: 180, percent: 50 }),
    :approve(none),
    :correct(:bo, each(:forget_wages(1), :week_off(1, has_rows: false), :raise(3, 2500))),
    :use_back_pay(false),
    :approve(none),
    :use_back_pay(true),
  ])
}

test "spare adjustments on either side of --from match the model" with scenarios {
  check_history([
    :use_back_pay(true),
    :approve(none),
    :correct(
      :ann,
      each(:bonus(0, 0, 6, 60_000, by_week: false), :bonus(0, 21, 27, 60_000, by_week: false)),
    ),
    :correct(:ann, :raise(0, each(1900, 2200))),
    :correct(:ann, :raise(14, each(1900, 2300))),
    :use_from(each(13, 14)),
    :approve(none),
    :use_from(none),
  ])
}

test "weeks that were last approved with different numbers match the model" with scenarios {
  check_history([
    :approve(each(none, Person.bo)),
    :change_rules(
      each(Rules { threshold: 140, percent: 50 }, Rules { threshold: 160, percent: 75 })
    ),
    :use_from(21),
    :approve(each(none, Person.ann)),
    :use_from(each(0, 7)),
    :approve(none),
    :use_from(none),
  ])
}
