// The ledger: a CSV file with a row for each adjustment that has been approved.
import csv
import time { Date }
import ./overtime { ExtraFraction }
import ./sheet { Name }
import ./units { Amount, Money, WeekHours }

pub type Adjustment = Amount where it > 0, "must be above 0"
pub type ApprovalNumber = Int where it > 0, "must be above 0"

// `due`, `threshold` and `extra` are there for an audit: the week's whole premium at the time, and
// the numbers that it was worked out with.
pub data Entry {
  approval: ApprovalNumber,
  approved_at: Text,
  employee: Name,
  week: Date,
  amount: Adjustment,
  due: Money,
  threshold: WeekHours,
  extra: ExtraFraction,
}

pub Entry is csv.Csv { is_saved = true }
