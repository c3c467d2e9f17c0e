// Puts random histories through the real commands, and compares the ledger with a plain model that
// is written from the README and calls none of the program's arithmetic.
import time { Date }
import server/scenarios { read_file, run_command, write_file }
import ./main
import ./helpers { date, files_of }

const day_count = 21

type Day = Int where 0 <= it < day_count
type WeekIndex = Int where 0 <= it < day_count / 7
type Quarters = Int where 0 <= it <= 96  // Of an hour.
type Cents = Int where 0 <= it <= 100_000
type Slot = Int where 0 <= it < 2

// A correction to the records, or a run of the clerk's.
type Step =
  | work(Day, Quarters)
  | raise(Day, Cents)
  | bonus(Slot, Day, Day, Cents, by_week: Bool)
  | pay(WeekIndex, Cents)
  | approve

type Steps = List<Step> where it.size <= 12

data ModelBonus { from: Int = 0, to: Int = 0, cents: Int = 0, by_week: Bool = false }

// Day 0 is Wednesday 2026-01-07, which starts a workweek. Every day has some work, so that any
// bonus can be spread, and there's always overtime to correct.
type Model {
  threshold: Int,  // In quarter hours.
  percent: Int,
  quarters: [Int; day_count] = [37; day_count],
  raises: [Int?; day_count] = [none; day_count],
  bonuses: [ModelBonus; 2] = [ModelBonus {}; 2],
  payroll: [Int; 3] = [0; 3],
  adjusted: [Int; 3] = [0; 3],
}

fn Model.share(self, bonus: ModelBonus, week: Int) -> Int {
  var weights = [0; 3]
  for day in bonus.from..=bonus.to {
    weights[day / 7] = if bonus.by_week { 1 } else { weights[day / 7] + @quarters[day] }
  }

  whole = weights.sum()
  odd_cents = bonus.cents - weights.sum(weight => bonus.cents * weight / whole)
  lost = weights.map(weight => bonus.cents * weight % whole)
  ahead = [0, 1, 2].count(
    other => lost[other] > lost[week] or (lost[other] == lost[week] and other < week)
  )
  bonus.cents * weights[week] / whole + if ahead < odd_cents { 1 } else { 0 }
}

fn Model.due(self, week: Int) -> Int {
  var rate = 2001, worked = 0, earned = 4 * @bonuses.sum(bonus => @share(bonus, week))
  for day in 0..day_count {
    rate = @raises[day] else rate
    if day / 7 != week { continue }
    worked += @quarters[day]
    earned += @quarters[day] * rate
  }

  (2 * earned * max(worked - @threshold, 0) * @percent + 400 * worked) / (800 * worked)
}

fn Model.approve(edit self) {
  unpaid = [0, 1, 2].map(week => max(@due(week) - @payroll[week], 0))
  var left = unpaid.sum() - @adjusted.sum()
  for week in 0..3 {
    amount = max(min(unpaid[week] - @adjusted[week], left), 0)
    @adjusted[week] += amount
    left -= amount
  }
}

fn date_of(day: Int) -> Date {
  date("2026-01-07").plus_days(day) else panic("it's in January")
}

fn hundredths(n: Int) -> Text { "{n / 100}.{(n % 100).zero_pad(2)}" }

fn Model.write_files(self) {
  var hours = "", rates = "Ann,2020-01-01,20.01\n", bonuses = "", payments = ""
  for day in reverse 0..day_count {
    hours.add("Ann,{date_of(day)},{hundredths(@quarters[day] * 25)}\n")
    if @raises[day] is some(rate) { rates.add("Ann,{date_of(day)},{hundredths(rate)}\n") }
  }

  for slot, bonus in @bonuses {
    method = if bonus.by_week { "weeks" } else { "hours" }
    bonuses.add(
      "Ann,B{slot},{date_of(bonus.from)},{date_of(bonus.to)},{hundredths(bonus.cents)},{method}\n"
    )
  }

  for week, paid in @payroll { payments.add("Ann,{date_of(week * 7)},{hundredths(paid)}\n") }

  files = files_of(hours, rates, bonuses, payments)
  write_file("pay/hours.csv", files.hours)
  write_file("pay/rates.csv", files.rates)
  write_file("pay/bonuses.csv", files.bonuses)
  write_file("pay/payments.csv", files.payments)
}

fn adjusted_in_ledger() -> [Int; 3] {
  var totals = [0; 3]
  ledger = read_file("pay/ledger.csv") else panic("init made it")
  for row in ledger.lines()[1..] {
    cells = row.split(',').list()
    cents = cells[4].replace(".", "").to_int() else panic("it's an amount")
    totals[time.days_between(date_of(0), date(cells[3])) / 7] += cents
  }

  totals
}

type Threshold = Int where 0 <= it <= 300
type Percent = Int where 0 <= it <= 100

test "the ledger matches a plain model" (steps: Steps, threshold: Threshold, percent: Percent)
    with scenarios {
  set_time_limit(120s)
  options = "pay --threshold {hundredths(threshold * 25)} --extra {hundredths(percent)} --week-start wednesday"
  scenarios.run(main.main, autostart: false, () => {
    var model = Model { threshold, percent }
    expect run_command("init pay").exit_code == 0
    for step in steps + [Step.approve] {
      match step {
        :work(day, quarters) => model.quarters[day] = max(quarters, 1)
        :raise(day, rate) => model.raises[day] = rate
        :bonus(slot, a, b, cents, by_week) => model.bonuses[slot] = ModelBonus {
          from: min(a, b),
          to: max(a, b),
          cents,
          by_week,
        }
        :pay(week, cents) => model.payroll[week] += cents
        :approve => {
          model.write_files()
          model.approve()
          (_, code) = run_command("preview {options}").stdout.trim().cut_last(' ')
          expect run_command("approve {options} --code {code else "none"}").exit_code == 0
          expect adjusted_in_ledger() == model.adjusted
        }
      }
    }
  })
}
