import ./helpers { date }

expect start_of(date("2026-01-05"), :monday) == date("2026-01-05")
expect start_of(date("2026-01-04"), :monday) == date("2025-12-29")
expect start_of(date("2026-01-04"), :sunday) == date("2026-01-04")
expect start_of(date("0000-01-01"), :monday) is none

test "a day's workweek starts on the chosen weekday, at most six days earlier" (
  day: Date,
  first: Weekday,
) {
  start = start_of(day, first) else {
    expect day < date("0000-01-07")
    return
  }

  expect start.weekday() == first.number
  expect 0 <= time.days_between(start, day) <= 6
}
