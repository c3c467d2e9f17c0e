fn account(due: Unsigned, payroll_paid: Money, adjusted: Unsigned) -> Account {
  Account { due, payroll_paid, adjusted }
}

test "payroll's payments and earlier adjustments both count as paid" {
  expect owed([]).is_empty()
  expect "{owed([account(100, 60, 0), account(100, 60, 25), account(100, 60, 40)])}"
    == "[40.00, 15.00, 0.00]"
}

test "what payroll overpaid doesn't reduce another week" {
  accounts = [account(50, 80, 0), account(100, 60, 0)]
  expect "{owed(accounts)}" == "[0.00, 40.00]"
  expect accounts[0].payroll_overpaid() == 30
  expect ledger_overpaid(accounts) == 0
}

test "an adjustment that its week no longer needs covers other weeks" {
  expect "{owed([account(50, 50, 30), account(70, 50, 0), account(70, 50, 0)])}"
    == "[0.00, 10.00, 0.00]"

  accounts = [account(50, 50, 30), account(70, 50, 0)]
  expect "{owed(accounts)}" == "[0.00, 0.00]"
  expect ledger_overpaid(accounts) == 10
}

test "an overpayment that payroll has recovered is no longer counted" {
  expect ledger_overpaid([account(0, -30, 30)]) == 0
  expect "{owed([account(0, -30, 30)])}" == "[0.00]"
}
