import ./helpers { date }
import ./units { DayHours, HourlyRate }

fn day(hours: DayHours, rate: HourlyRate) -> RatedDay {
  RatedDay { date: date("2026-01-05"), hours, rate }
}

test "each day's hours are paid at that day's rate" {
  expect due([]) == 0
  expect due([day(20, 20), day(10, 22), day(0, 30)]) == 620
  expect due([day(24, 1_000_000); 7]) == 168_000_000
}

test "wages are rounded once, and a half cent goes up" {
  expect due([day(1, 20.005)]) == 20.01
  expect due([day(1, 20.0049)]) == 20

  // Days that were each rounded to 108.82 would give 217.64.
  expect due([day(7.25, 15.01); 2]) == 217.65
}
