// Spreads a bonus over the workweeks in which it was earned.
import time { Date }
import ./overtime { RatedDay }
import ./units { Amount, Money }

pub type Method =
  | hours  // in proportion to the hours worked in the bonus's period
  | weeks  // equally among the weeks with any work in that period

pub type BonusAmount = Amount where it >= 0, "can't be negative"

// It was earned from `from` to `to`, including both.
pub data Bonus { name: Text, from: Date, to: Date, amount: BonusAmount, method: Method }

pub spec fn was_earned_in(bonus: Bonus, days: [RatedDay]) -> Bool {
  any day in days { bonus.from <= day.date <= bonus.to and day.hours > 0 }
}

// How much a week counts toward the bonus, by its method.
pub spec fn stake(bonus: Bonus, days: [RatedDay]) -> Int {
  match bonus.method {
    :hours => days.filter(day => bonus.from <= day.date <= bonus.to).sum(day => day.hours.units)
    :weeks => if was_earned_in(bonus, days) { 1 } else { 0 }
  }
}

// These cents are less than one away from the exact part of the bonus that `days`, which is one of
// `weeks`, has earned.
pub spec fn is_fair_share(
  cents: Int,
  bonus: Bonus,
  days: [RatedDay],
  weeks: [List<RatedDay>],
) -> Bool {
  whole = weeks.sum(each => stake(bonus, each))
  (cents - 1) * whole < bonus.amount.units * stake(bonus, days) < (cents + 1) * whole
}

// `cents` has a share of the bonus for each of `weeks`. They add up to it, only a week that earned
// it has one, and each is fair. A bonus of 0 needs no week to have earned it.
pub spec fn is_spread(bonus: Bonus, weeks: [List<RatedDay>], cents: [Int]) -> Bool {
  cents.size == weeks.size and cents.sum() == bonus.amount.units and every at, days in weeks {
    if bonus.amount > 0 and was_earned_in(bonus, days) {
      cents[at] >= 0 and is_fair_share(cents[at], bonus, days, weeks)
    } else {
      cents[at] == 0
    }
  }
}

pub spec fn have_distinct_names(bonuses: [Bonus]) -> Bool {
  every j in 0..bonuses.size {
    every i in 0..j { bonuses[i].name != bonuses[j].name }
  }
}

// The hours that count toward this bonus, in the units of Hours.
fn earning_hours(bonus: Bonus, days: [RatedDay]) -> Int {
  claim result >= 0 and (result > 0) == was_earned_in(bonus, days)

  days.sum(day => if bonus.from <= day.date <= bonus.to { day.hours.units } else { 0 })
}

fn weight(bonus: Bonus, days: [RatedDay]) -> Int {
  claim result >= 0 and (result > 0) == was_earned_in(bonus, days)
  claim result == stake(bonus, days)

  hours = earning_hours(bonus, days)
  match bonus.method {
    :hours => hours
    :weeks => min(hours, 1)
  }
}

// Returns each week's share, or none if no week earned the bonus. Odd cents go to the weeks that
// lost most by rounding down, and to the earlier of two that lost the same.
pub fn spread(bonus: Bonus, weeks: [List<RatedDay>]) -> List<Money>? {
  claim (result is not none) == any days in weeks { was_earned_in(bonus, days) }
  claim if result is some(shares) {
    shares.size == weeks.size and shares.sum(share => share.units) == bonus.amount.units
  }

  claim if result is some(shares) {
    every at in 0..weeks.size {
      shares[at] >= 0 and (shares[at] == 0 or was_earned_in(bonus, weeks[at]))
    }
  }

  claim if result is some(shares) {
    every at, days in weeks { is_fair_share(shares[at].units, bonus, days, weeks) }
  }

  claim if result is some(shares) { is_spread(bonus, weeks, shares.map(share => share.units)) }

  amount: Money = bonus.amount
  weights = weeks.map(days => weight(bonus, days))
  prove weights.sum() == weeks.sum(days => stake(bonus, days))
  amount.split_by_weights(weights)
}
