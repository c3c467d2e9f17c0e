// The plain model's arithmetic for one employee. Like the rest of this folder, it's written from
// README.md and NOTES.md, and mustn't call the program's code, or one slip would be in both.

pub const week_count = 4
pub const day_count = 7 * week_count
pub const all_weeks = List.filled_by(week_count, week => week)

pub type Threshold = Int where 0 <= it <= 300  // In quarter hours.
pub type Percent = Int where 0 <= it <= 100

pub data Rules { threshold: Threshold, percent: Percent }
pub data ModelBonus { from: Int = 0, to: Int = 0, cents: Int = 0, by_week: Bool = false }

pub table Kind | file: Str {
  premium      | "payments.csv"
  wages        | "wages.csv"
}

// A row of its kind's file.
pub data Payment { kind: Kind, week: Int, cents: Int }

// A row of the ledger, and the numbers of the run that approved it.
pub data Adjustment { kind: Kind, week: Int, cents: Int, rules: Rules }

// One employee's records. Day 0 is Wednesday 2026-01-07, which starts a workweek. They start with
// long days and a bonus over all of the weeks, so that most corrections change what's owed.
// The first week's wages are too little for Ann and too much for Bo, and the last isn't checked.
pub data Worker {
  name: Text,
  first_rate: Int,
  quarters: [Int?; day_count] = [37; day_count],
  raises: [Int?; day_count] = [none; day_count],
  bonuses: [ModelBonus; 2] = [ModelBonus { from: 2, to: 24, cents: 50_003 }, ModelBonus {}],
  payments: List<Payment> = [
    Payment { kind: :wages, week: 0, cents: 120_000 },
    Payment { kind: :wages, week: 1, cents: 0 },
    Payment { kind: :wages, week: 2, cents: 110_000 },
  ],
  adjustments: List<Adjustment> = [],  // In the order in which they were approved.
}

pub fn Worker.days_in(self, week: Int) -> List<Int> {
  List.filled_by(7, at => 7 * week + at).filter(day => @quarters[day] is not none)
}

pub fn Worker.worked(self, days: [Int]) -> Int { days.sum(day => @quarters[day] else 0) }

pub fn Worker.rate(self, day: Int) -> Int {
  var rate = @first_rate
  for raise in @raises[..day + 1] { rate = raise else rate }
  rate
}

pub fn Worker.payments_for(self, kind: Kind, week: Int) -> List<Payment> {
  @payments.filter(each => each.kind == kind and each.week == week)
}

pub fn Worker.adjustments_for(self, kind: Kind, week: Int) -> List<Adjustment> {
  @adjustments.filter(each => each.kind == kind and each.week == week)
}

fn Worker.payroll(self, kind: Kind, week: Int) -> Int {
  @payments_for(kind, week).sum(each => each.cents)
}

fn Worker.adjusted(self, kind: Kind, week: Int) -> Int {
  @adjustments_for(kind, week).sum(each => each.cents)
}

pub fn Worker.all_paid(self, kind: Kind, week: Int) -> Int {
  @payroll(kind, week) + @adjusted(kind, week)
}

pub fn Worker.weights(self, bonus: ModelBonus) -> List<Int> {
  all_weeks.map(week => {
    worked = @worked(@days_in(week).filter(day => bonus.from <= day <= bonus.to))
    if bonus.by_week and worked > 0 { 1 } else { worked }
  })
}

pub fn Worker.share(self, bonus: ModelBonus, week: Int) -> Int {
  if bonus.cents == 0 { return 0 }

  weights = @weights(bonus)
  whole = weights.sum()
  odd_cents = bonus.cents - weights.sum(weight => bonus.cents * weight / whole)
  lost = weights.map(weight => bonus.cents * weight % whole)
  ahead = all_weeks.count(
    other => lost[other] > lost[week] or (lost[other] == lost[week] and other < week)
  )
  bonus.cents * weights[week] / whole + if ahead < odd_cents { 1 } else { 0 }
}

// In quarters of a cent.
pub fn Worker.earned(self, week: Int) -> Int {
  @days_in(week).sum(day => @worked([day]) * @rate(day))
    + 4 * @bonuses.sum(bonus => @share(bonus, week))
}

fn Worker.premium_due(self, week: Int, rules: Rules) -> Int {
  worked = @worked(@days_in(week))
  if worked <= rules.threshold { return 0 }
  (2 * @earned(week) * (worked - rules.threshold) * rules.percent + 400 * worked) / (800 * worked)
}

pub fn Worker.is_checked(self, week: Int) -> Bool {
  not @days_in(week).is_empty() and not @payments_for(:wages, week).is_empty()
}

fn Worker.wages_due(self, week: Int) -> Int {
  if not @is_checked(week) { return 0 }
  (@days_in(week).sum(day => @worked([day]) * @rate(day)) + 2) / 4
}

// One employee's premium or wages, in cents for each week.
pub data Book { due: List<Int>, payroll: List<Int>, adjusted: List<Int> }

pub fn Worker.book(self, kind: Kind, rules: Rules) -> Book {
  Book {
    due: all_weeks.map(week => match kind {
      :premium => @premium_due(week, rules)
      :wages => @wages_due(week)
    }),
    payroll: all_weeks.map(week => @payroll(kind, week)),
    adjusted: all_weeks.map(week => @adjusted(kind, week)),
  }
}

pub fn sum_over(weeks: [Int], by_week: [Int]) -> Int { weeks.sum(week => by_week[week]) }

// What payroll left unpaid in these weeks, less their adjustments.
pub fn Book.shortfall(self, weeks: [Int]) -> Int {
  weeks.sum(week => max(@due[week] - @payroll[week], 0) - @adjusted[week])
}

pub fn Book.owed(self) -> List<Int> {
  var left = @shortfall(all_weeks), owed = List<Int>()
  for week in all_weeks {
    owed.push(max(min(@shortfall([week]), left), 0))
    left -= owed[week]
  }

  owed
}

// All that the employee lacks, less what the weeks that are left out have first call on.
pub fn Book.still_owed(self, included: [Int]) -> Int {
  earlier = all_weeks.filter(week => not included.has(week))
  max(@shortfall(all_weeks) - earlier.sum(week => max(@shortfall([week]), 0)), 0)
}

pub fn Book.payroll_overpaid(self, weeks: [Int]) -> Int {
  weeks.sum(week => max(@payroll[week] - @due[week], 0))
}

// The smaller of the included weeks' figure and that of a run without --from.
pub fn Book.ledger_overpaid(self, included: [Int]) -> Int {
  max(min(-@shortfall(included), -@shortfall(all_weeks)), 0)
}
