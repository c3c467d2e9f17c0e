// A workweek is seven days from a fixed day of the week, and is known by its first date.
import time { Date }

pub table Weekday | number: Int {
  monday          | 1
  tuesday         | 2
  wednesday       | 3
  thursday        | 4
  friday          | 5
  saturday        | 6
  sunday          | 7
}

// Returns the first date of the workweek that holds `day`, or none if that's before the year 0.
pub fn start_of(day: Date, first: Weekday) -> Date? {
  day.plus_days(-(day.weekday() - first.number).floor_mod(7))
}
