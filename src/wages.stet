// Works out one workweek's ordinary wages: its straight-time pay, without premium or bonuses.
import ./overtime { RatedDay, earnings_units_per_cent }
import ./units { Money }

// Rounds only once, to the nearest cent. A half cent goes to the employee.
pub fn due(days: [RatedDay]) -> Money {
  // In cents, the exact wages are `exact / 1_000_000`.
  spec exact = days.sum(day => day.hours.units * day.rate.units)
  claim (2 * result.units - 1) * 1_000_000 <= 2 * exact < (2 * result.units + 1) * 1_000_000
  claim result >= 0

  earned = overtime.base_earnings(days).units
  Money.units((earned + earnings_units_per_cent / 2) / earnings_units_per_cent)
}
