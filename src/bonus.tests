import ./helpers { date }
import ./units { DayHours }

fn day(on: Str, hours: DayHours) -> RatedDay { RatedDay { date: date(on), hours, rate: 20 } }

fn january_shares(from: Str, to: Str, amount: BonusAmount, method: Method) -> Text {
  weeks: List<List<RatedDay>> = [
    [day("2026-01-05", 10), day("2026-01-06", 10)],
    [day("2026-01-12", 0)],
    [day("2026-01-19", 10)],
    [day("2026-01-26", 10), day("2026-01-27", 20)],
  ]

  bonus = Bonus { name: "Q1", from: date(from), to: date(to), amount, method }
  shares = spread(bonus, weeks) else return "none"
  "{shares}"
}

test "by hours, only the days within the period count" {
  expect january_shares("2026-01-01", "2026-01-31", 60, :hours) == "[20.00, 0.00, 10.00, 30.00]"
  expect january_shares("2026-01-06", "2026-01-26", 60, :hours) == "[20.00, 0.00, 20.00, 20.00]"
  expect january_shares("2026-01-19", "2026-01-19", 60, :hours) == "[0.00, 0.00, 60.00, 0.00]"
}

test "by weeks, each week with work in the period gets the same" {
  expect january_shares("2026-01-01", "9999-12-31", 60, :weeks) == "[20.00, 0.00, 20.00, 20.00]"
}

test "odd cents are all given out" {
  expect january_shares("2026-01-01", "2026-01-31", 1.01, :weeks) == "[0.34, 0.00, 0.34, 0.33]"
  expect january_shares("2026-01-01", "2026-01-31", 0.01, :hours) == "[0.00, 0.00, 0.00, 0.01]"
}

test "a bonus with no work in its period can't be spread" {
  expect january_shares("2026-01-07", "2026-01-18", 60, each(Method.all)) == "none"
}
