// Works out one workweek's regular rate, and the overtime premium that it earns.
import time { Date }
import ./units { DayHours, Fraction, HourlyRate, Hours, Money, WeekHours }

pub type ExtraFraction = Fraction
  where 0 <= it <= 1, "must be from 0 to 1, such as 0.5 for time and a half"

// Each hour beyond `threshold` earns `extra` times the regular rate, on top of its base pay.
pub data Policy { threshold: WeekHours, extra: ExtraFraction }

pub data RatedDay { date: Date, hours: DayHours, rate: HourlyRate }

// This has the places of hours and of a rate together, so their product is exact.
pub type Earnings = Decimal(8)

pub const earnings_units_per_cent = 1_000_000
const fraction_units = 10_000
const rate_units = 10_000

pub fn hours_worked(days: [RatedDay]) -> Hours { Hours.units(days.sum(day => day.hours.units)) }

pub fn base_earnings(days: [RatedDay]) -> Earnings {
  Earnings.units(days.sum(day => day.hours.units * day.rate.units))
}

pub fn overtime_hours(days: [RatedDay], policy: Policy) -> Hours {
  max(hours_worked(days) - policy.threshold, 0)
}

// Base earnings and bonuses, in the units of Earnings.
fn all_earnings(days: [RatedDay], bonuses: Money) -> i128 {
  i128(base_earnings(days).units) + i128(bonuses.units) * earnings_units_per_cent
}

// This is rounded to four places, so it's only for showing, and it may be too large for a Rate.
// It's none for a week with no hours.
pub fn regular_rate_text(days: [RatedDay], bonuses: Money) -> Text? {
  require days.size <= 7, bonuses >= 0

  // Any week can be explained, however large its bonuses and however few its hours.
  claim never panics

  units = try all_earnings(days, bonuses).div_round(hours_worked(days).units, :half_up)
  "{units / rate_units}.{Int(units % rate_units).zero_pad(4)}"
}

// Rounds only once, to the nearest cent. A half cent goes to the employee.
pub fn premium(days: [RatedDay], bonuses: Money, policy: Policy) -> Money {
  require bonuses >= 0

  // In cents, the exact premium is `exact / scale`. The claims use none of the helpers above.
  spec worked = days.sum(day => day.hours.units)
  spec earned = days.sum(day => day.hours.units * day.rate.units) + bonuses.units * 1_000_000
  spec exact = earned * (worked - policy.threshold.units) * policy.extra.units
  spec scale = worked * 10_000_000_000
  claim if worked <= policy.threshold.units {
    result == 0
  } else {
    (2 * result.units - 1) * scale <= 2 * exact < (2 * result.units + 1) * scale
  }

  // Overtime never costs the employee anything.
  claim result >= 0

  beyond = overtime_hours(days, policy)
  if beyond == 0 { return 0 }

  numerator = all_earnings(days, bonuses) * beyond.units * policy.extra.units
  denominator = i128(hours_worked(days).units) * fraction_units * earnings_units_per_cent
  Money.units(Int((2 * numerator + denominator) / (2 * denominator)))
}
