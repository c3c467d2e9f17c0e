import ./helpers { files_of }

// Ann works 50 hours in one week and 30 in the next, and payroll has paid her premium at 20.00.
fn ann(rates: Str = "", bonuses: Str = "", ledger: Str = "") -> Statement {
  hours = "Ann,2026-01-05,20\nAnn,2026-01-06,20\nAnn,2026-01-07,10\nAnn,2026-01-12,15\nAnn,2026-01-13,15\n"
  files = files_of(hours, "Ann,2026-01-01,20\n{rates}", bonuses, "Ann,2026-01-05,100\n", ledger)
  recalculate(records.read(files, :monday)[0], Policy { threshold: 40, extra: 0.5 })
}

expect ann().owed() == 0

test "a backdated raise counts only from its date" {
  expect ann(rates: "Ann,2026-01-05,25\n").owed() == 25
  expect ann(rates: "Ann,2026-01-07,25\n").owed() == 5
  expect ann(rates: "Ann,2026-01-08,25\n").owed() == 0
}

test "several bonuses each add their share to a week" {
  statement = ann(bonuses: "Ann,Q1,2026-01-01,2026-03-31,800,\nAnn,Spot,2026-01-12,2026-01-12,7,\n")
  expect statement.lines.map(line => total_of(line.shares).text()) == ["500.00", "307.00"]
  expect statement.owed() == 50
}

test "a revised bonus owes only the difference, or shows what was overpaid" {
  ledger = "1,then,Ann,2026-01-05,50,150,40,0.5\n"
  expect ann(bonuses: "Ann,Q1,2026-01-01,2026-03-31,800,\n", ledger: ledger).owed() == 0
  expect ann(bonuses: "Ann,Q1,2026-01-01,2026-03-31,960,\n", ledger: ledger).owed() == 10

  lowered = ann(bonuses: "Ann,Q1,2026-01-01,2026-03-31,640,\n", ledger: ledger)
  expect (lowered.owed(), lowered.ledger_overpaid(), lowered.payroll_overpaid()) == (0, 10, 0)
}

test "a bonus that no week earned is refused, unless it's 0" {
  expect ann(bonuses: "Ann,Q2,2026-04-01,2026-06-30,0,\n").owed() == 0
  expect ann(bonuses: "Ann,Q2,2026-04-01,2026-06-30,0.01,\n") fails Problem {
    message: "Ann has no hours from 2026-04-01 to 2026-06-30 to spread Q2 over",
    ..,
  }
}
