// A workweek is seven days from a fixed day of the week, and is known by its first date.
import time { Date }

pub table Weekday | number: Int {
  monday          | 1
  tuesday         | 2
  wednesday       | 3
  thursday        | 4
  friday          | 5
  saturday        | 6
  sunday          | 7
}

// The workweek that starts on `start` is the one that holds `day`.
pub spec fn holds(start: Date, day: Date, first: Weekday) -> Bool {
  time.weekday_of(start) == first.number and 0 <= time.epoch_day(day) - time.epoch_day(start) < 7
}

// The workweek that starts on `start` holds `from`, or is a later one. With none, any week will do.
pub spec fn is_included(start: Date, from: Date?) -> Bool {
  day = from else return true
  time.epoch_day(day) <= time.epoch_day(start) + 6
}

// Returns the first date of the workweek that holds `day`, or none if that's before the year 0.
pub fn start_of(day: Date, first: Weekday) -> Date? {
  claim if result is some(start) { holds(start, day, first) } else { day.year == 0 }

  day.plus_days(-(day.weekday() - first.number).floor_mod(7))
}

// No day is in two workweeks.
pub proof fn weeks_never_overlap(a: Date, b: Date, day: Date, first: Weekday) {
  require holds(a, day, first), holds(b, day, first)

  claim a == b
}

// The included weeks are just those from the first date that a preview prints.
pub proof fn weeks_are_included_from_start(start: Date, day: Date, first: Weekday) {
  require time.weekday_of(start) == first.number

  claim if start_of(day, first) is some(printed) { is_included(start, day) == (start >= printed) }
}
