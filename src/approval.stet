// Turns what's owed into ledger entries, once the clerk has approved it.
import codec
import sha256
import time { Date }
import ./ledger { Adjustment, ApprovalNumber, Entry }
import ./names { Name }
import ./overtime { Policy }
import ./settle { Kind }
import ./sheet { Problem }
import ./statement { Line, Statement }
import ./units { Money }

// An adjustment that's waiting for approval.
pub data Pending { kind: Kind, employee: Text, week: Date, amount: Money, due: Money }

spec fn owed_weeks(kind: Kind, employee: Text, lines: [Line]) -> [Pending] {
  lines.filter(line => line.balance(kind).owed != 0).map(line => Pending {
    kind,
    employee,
    week: line.week.start,
    amount: line.balance(kind).owed,
    due: line.balance(kind).account.due,
  })
}

// Everyone's premium comes before anyone's back pay, both in the code and in the ledger.
pub fn pending(statements: [Statement]) -> List<Pending> {
  // There's one for each week and kind that's owed something, for just that amount, and no others.
  claim result
    == statements.flat_map(each => owed_weeks(:premium, each.employee, each.lines))
      + statements.flat_map(each => owed_weeks(:wages, each.employee, each.lines))

  // What's offered as back pay is for a week that's owed wages.
  claim every adjustment in result {
    adjustment.kind == :premium or any each in statements {
      each.employee == adjustment.employee
        and any line in each.lines { line.week.start == adjustment.week and line.wages.owed != 0 }
    }
  }

  // Nothing is offered for a week that the statements leave out.
  claim every adjustment in result {
    any each in statements {
      any line in each.lines { line.week.start == adjustment.week }
    }
  }

  pending_of(:premium, statements) + pending_of(:wages, statements)
}

fn pending_of(kind: Kind, statements: [Statement]) -> List<Pending> {
  claim result == statements.flat_map(each => owed_weeks(kind, each.employee, each.lines))

  var all = List<Pending>()
  for statement in statements {
    for line in statement.lines {
      balance = line.balance(kind)
      if balance.owed == 0 { continue }
      all.push(Pending {
        kind,
        employee: statement.employee,
        week: line.week.start,
        amount: balance.owed,
        due: balance.account.due,
      })
    }
  }

  all
}

// A short digest that a preview prints and an approval has to quote. It changes if the records
// change in between, so that nothing is recorded that the clerk hasn't seen.
pub fn code_for(adjustments: [Pending]) -> Text {
  var digest = sha256.Sha256.new()
  for each in adjustments {
    mark = if each.kind == :wages { "\twages" } else { "" }
    digest.add("{each.employee}\t{each.week}\t{each.amount}\t{each.due}{mark}\n")
  }

  codec.hex(digest.digest()[..5])
}

// Each adjustment has one entry, which pays the same employee the same amount for the same week,
// as the same kind of pay.
pub spec fn are_recorded(adjustments: [Pending], entries: [Entry]) -> Bool {
  entries.size == adjustments.size and every at, each in adjustments {
    entries[at].kind() == each.kind
      and entries[at].employee.text == each.employee
      and entries[at].week == each.week
      and entries[at].amount == each.amount
      and entries[at].due == each.due
  }
}

// Returns the ledger `before`, with a row for each adjustment at its end.
pub fn added_to(
  before: Str,
  adjustments: [Pending],
  number: ApprovalNumber,
  now: Moment,
  policy: Policy,
) -> Text {
  claim if succeeds { result.starts_with(before) }

  spec had = sheet.rows_in<Entry>(before)
  claim if succeeds {
    had.is_prefix_of(sheet.rows_in<Entry>(result))
      and are_recorded(adjustments, sheet.rows_in<Entry>(result)[had.size..])
  }

  entries = entries_for(adjustments, number, now, policy)
  after = ledger.with_entries(before, entries)
  if not ledger.has_gained_only(before, after, entries) {
    panic("the new ledger doesn't hold just what was approved")
  }

  after
}

fn entries_for(
  adjustments: [Pending],
  approval: ApprovalNumber,
  now: Moment,
  policy: Policy,
) -> List<Entry> {
  claim succeeds == every each in adjustments { 0 < each.amount <= 1_000_000_000 }
  claim if succeeds { are_recorded(adjustments, result) }
  claim if succeeds {
    every entry in result {
      entry.approval == approval
        and (entry.kind() == :wages
          or (entry.threshold == policy.threshold and entry.extra == policy.extra))
    }
  }

  adjustments.map(each => Entry {
    approval,
    approved_at: time.format_ms(now),
    employee: Name { text: each.employee },
    week: each.week,
    amount: Adjustment.of(each.amount) else fail Problem {
      sheet: :ledger,
      message: "{each.employee} is owed over a billion for the week of {each.week}, which is too much to record",
    },
    due: each.due,
    threshold: if each.kind == :premium { policy.threshold } else { none },
    extra: if each.kind == :premium { policy.extra } else { none },
  })
}
