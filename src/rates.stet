// Finds the hourly rate that applies to a day's work.
import time { Date }
import ./units { HourlyRate }

// The rate applies from the start of its effective date until a later change takes effect.
pub data RateChange { effective: Date, rate: HourlyRate }

// `rate` is from the latest change that had taken effect by that day.
pub spec fn applies(rate: HourlyRate, changes: [RateChange], day: Date) -> Bool {
  any chosen in changes {
    chosen.rate == rate
      and chosen.effective <= day
      and every other in changes { other.effective <= chosen.effective or other.effective > day }
  }
}

// Returns none if no rate had taken effect by that day. The changes may be in any order.
pub fn rate_on(changes: [RateChange], day: Date) -> HourlyRate? {
  claim (result is none) == every change in changes { change.effective > day }
  claim if result is some(rate) { applies(rate, changes, day) }

  var latest: RateChange? = none
  for at, change in changes {
    invariant (latest is none) == every seen in changes[..at] { seen.effective > day }
    invariant if latest is some(best) {
      changes.has(best)
        and best.effective <= day
        and every seen in changes[..at] { seen.effective <= best.effective or seen.effective > day }
    }

    if change.effective > day { continue }
    if latest is some(known) and known.effective >= change.effective { continue }
    latest = change
  }

  latest?.rate
}

// A raise leaves every earlier day's rate as it was.
pub proof fn raise_spares_earlier_days(
  changes: [RateChange],
  raised: [RateChange],
  raise: RateChange,
  day: Date,
) {
  require raised == changes + [raise], day < raise.effective
  require every a in changes {
    every b in changes { a.effective != b.effective or a == b }
  }

  claim rate_on(raised, day) == rate_on(changes, day)
}
