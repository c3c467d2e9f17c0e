import ./helpers { files_of, usual_policy }

// Ann works 50 hours in one week and 30 in the next, and payroll has paid her premium at 20.00.
fn ann(rates: Str = "", bonuses: Str = "", ledger: Str = "", wages: Str? = none) -> Statement {
  hours = "Ann,2026-01-05,20\nAnn,2026-01-06,20\nAnn,2026-01-07,10\nAnn,2026-01-12,15\nAnn,2026-01-13,15\n"
  files =
    files_of(hours, "Ann,2026-01-01,20\n{rates}", bonuses, "Ann,2026-01-05,100\n", ledger, wages)
  recalculate(records.read(files, :monday)[0], usual_policy)
}

expect ann().owed(:premium) == 0

test "a backdated raise counts only from its date" {
  expect ann(rates: "Ann,2026-01-05,25\n").owed(:premium) == 25
  expect ann(rates: "Ann,2026-01-07,25\n").owed(:premium) == 5
  expect ann(rates: "Ann,2026-01-08,25\n").owed(:premium) == 0
}

test "several bonuses each add their share to a week" {
  statement = ann(bonuses: "Ann,Q1,2026-01-01,2026-03-31,800,\nAnn,Spot,2026-01-12,2026-01-12,7,\n")
  expect statement.lines.map(line => total_of(line.shares).text()) == ["500.00", "307.00"]
  expect statement.owed(:premium) == 50
}

test "a revised bonus owes only the difference, or shows what was overpaid" {
  ledger = "1,then,Ann,2026-01-05,50,150,40,0.5\n"
  expect ann(bonuses: "Ann,Q1,2026-01-01,2026-03-31,800,\n", ledger: ledger).owed(:premium) == 0
  expect ann(bonuses: "Ann,Q1,2026-01-01,2026-03-31,960,\n", ledger: ledger).owed(:premium) == 10

  lowered = ann(bonuses: "Ann,Q1,2026-01-01,2026-03-31,640,\n", ledger: ledger)
  expect (
    lowered.owed(:premium),
    lowered.ledger_overpaid(:premium),
    lowered.payroll_overpaid(:premium),
  ) == (0, 10, 0)
}

test "a bonus that no week earned is refused, unless it's 0" {
  expect ann(bonuses: "Ann,Q2,2026-04-01,2026-06-30,0,\n").owed(:premium) == 0
  expect ann(bonuses: "Ann,Q2,2026-04-01,2026-06-30,0.01,\n") fails Problem {
    message: "Ann has no hours from 2026-04-01 to 2026-06-30 to spread Q2 over",
    ..,
  }
}

const wages_at_20 = "Ann,2026-01-05,1000\nAnn,2026-01-12,600\n"
const raise = "Ann,2026-01-07,22\n"

fn back_pay(statement: Statement) -> Text { "{statement.lines.map(line => line.wages.owed)}" }

test "a raise owes wages from its date, and a bonus owes none" {
  expect back_pay(ann(rates: raise, wages: wages_at_20)) == "[20.00, 60.00]"
  expect back_pay(ann(bonuses: "Ann,Q1,2026-01-01,2026-03-31,800,\n", wages: wages_at_20))
    == "[0.00, 0.00]"
}

test "only a week with a row of wages is checked, and a row of 0 owes them all" {
  expect back_pay(ann(rates: raise)) == "[0.00, 0.00]"
  expect back_pay(ann(rates: raise, wages: "Ann,2026-01-12,0\n")) == "[0.00, 660.00]"
}

test "spare back pay covers another week's wages, but what payroll overpaid doesn't" {
  spare = ann(rates: raise, ledger: "1,then,Ann,2026-01-05,45,1045,,\n", wages: wages_at_20)
  expect back_pay(spare) == "[0.00, 35.00]"

  overpaid = ann(rates: raise, wages: wages_at_20 + "Ann,2026-01-05,45\n")
  expect back_pay(overpaid) == "[0.00, 60.00]"
  expect (overpaid.payroll_overpaid(:wages), overpaid.payroll_overpaid(:premium)) == (25, 0)
}

test "back pay and premium never count toward each other" {
  too_much_back_pay = "1,then,Ann,2026-01-05,500,1500,,\n"
  wages: Str? = each(none, wages_at_20)
  expect ann(rates: raise, ledger: too_much_back_pay, wages: wages).lines.map(line => line.premium)
    == ann(rates: raise).lines.map(line => line.premium)

  too_much_premium = "1,then,Ann,2026-01-05,500,600,40,0.5\n"
  expect back_pay(ann(rates: raise, ledger: too_much_premium, wages: wages_at_20))
    == "[20.00, 60.00]"
}
