// Turns what's owed into ledger entries, once the clerk has approved it.
import codec
import sha256
import time { Date }
import ./ledger { Adjustment, ApprovalNumber, Entry }
import ./overtime { Policy }
import ./sheet { Problem }
import ./statement { Statement }
import ./units { Money }

// An adjustment that's waiting for approval.
pub data Pending { employee: Text, week: Date, amount: Money, due: Money }

pub fn pending(statements: [Statement]) -> List<Pending> {
  var all = List<Pending>()
  for statement in statements {
    for line in statement.lines {
      if line.owed == 0 { continue }
      all.push(Pending {
        employee: statement.employee,
        week: line.week.start,
        amount: line.owed,
        due: line.account.due,
      })
    }
  }

  all
}

// A short digest that a preview prints and an approval has to quote. It changes if the records
// change in between, so that nothing is recorded that the clerk hasn't seen.
pub fn code_for(adjustments: [Pending]) -> Text {
  var digest = sha256.Sha256.new()
  for each in adjustments {
    digest.add("{each.employee}\t{each.week}\t{each.amount}\t{each.due}\n")
  }

  codec.hex(digest.digest()[..5])
}

pub fn entries_for(
  adjustments: [Pending],
  approval: ApprovalNumber,
  now: Moment,
  policy: Policy,
) -> List<Entry> {
  adjustments.map(each => Entry {
    approval,
    approved_at: time.format_ms(now),
    employee: each.employee,
    week: each.week,
    amount: Adjustment.of(each.amount) else fail Problem {
      sheet: :ledger,
      message: "{each.employee} is owed over a billion for the week of {each.week}, which is too much to record",
    },
    due: each.due,
    threshold: policy.threshold,
    extra: policy.extra,
  })
}
