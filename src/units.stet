// The quantities that the other modules share. The upper limits are far above any real payroll's,
// and are there so that a figure that would overflow is refused where it's read.

pub type Money = Decimal(2)
pub type Hours = Decimal(4)
pub type Rate = Decimal(4)  // Money for an hour.
pub type Fraction = Decimal(4)

// One sum of money in a file.
pub type Amount = Money where -1_000_000_000 <= it <= 1_000_000_000, "must be within a billion of 0"

pub type DayHours = Hours where 0 <= it <= 24, "must be from 0 to 24"
pub type WeekHours = Hours where 0 <= it <= 168, "must be from 0 to 168"
pub type HourlyRate = Rate where 0 <= it <= 1_000_000, "must be from 0 to 1000000"
