import ./helpers { date }

test "a raise starts on its effective date, whatever the order of the changes" {
  var changes: List<RateChange> = [
    RateChange { effective: date("2026-01-01"), rate: 20 },
    RateChange { effective: date("2026-01-07"), rate: 22 },
    RateChange { effective: date("9999-12-31"), rate: 99 },
  ]
  if each(false, true) { changes.reverse() }

  expect rate_on(changes, date("2025-12-31")) is none
  expect rate_on(changes, date("2026-01-06")) == 20
  expect rate_on(changes, date("2026-01-07")) == 22
  expect rate_on(changes, date("2026-01-08")) == 22
}

expect rate_on([], date("2026-01-07")) is none
