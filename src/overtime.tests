import ./helpers { date, usual_policy }

fn days_at(rate: HourlyRate, hours: [DayHours]) -> List<RatedDay> {
  hours.map(worked => RatedDay { date: date("2026-01-05"), hours: worked, rate })
}

test "only the hours beyond the threshold earn a premium" {
  expect premium([], 0, usual_policy) == 0
  expect premium(days_at(20, [20, 20]), 500, usual_policy) == 0
  expect premium(days_at(20, [20, 20, 5]), 0, usual_policy) == 50
  expect premium(days_at(20, [20, 20, 5]), 0, Policy { threshold: 37.5, extra: 1 }) == 150
  expect premium(days_at(20, [8]), 0, Policy { threshold: 0, extra: 0.25 }) == 40
}

test "bonuses and a midweek raise are averaged over all of the week's hours" {
  days = days_at(20, [10, 10]) + days_at(22, [10, 10, 10])
  expect base_earnings(days) == 1060
  expect regular_rate_text(days, 100) == "23.2000"
  expect premium(days, 100, usual_policy) == 116
}

test "the premium is rounded once, and a half cent goes up" {
  expect premium(days_at(20.01, [20, 20, 1]), 0, usual_policy) == 10.01
  expect premium(days_at(20.0099, [20, 20, 1]), 0, usual_policy) == 10

  // A regular rate that was rounded to 21.67 would give 216.70.
  expect premium(days_at(20, [20, 20, 20]), 100, usual_policy) == 216.67
}

test "the largest figures don't overflow" {
  days = days_at(1_000_000, [24; 7])
  expect premium(days, 1_000_000_000_000, Policy { threshold: 0, extra: 1 }) == 1_000_168_000_000
}

expect regular_rate_text(days_at(20, [0]), 0) is none
