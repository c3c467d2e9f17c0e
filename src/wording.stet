// What each kind of pay calls its figures, and how a policy's two numbers are written.
import ./overtime { Policy }
import ./settle { Kind }

pub data Labels {
  // The columns of the summary and the receipt.
  due: Str,
  to_pay: Str,

  // A week's rows in an explanation.
  paid: Str,
  overpaid: Str,
  adjusted: Str,
  spare: Str,
  covered: Str,
  owed: Str,

  // The parts of the notes on overpayments.
  overpaid_in: Str,
  earlier: Str,
  later: Str,
}

pub fn labels_for(kind: Kind) -> Labels {
  match kind {
    :premium => Labels {
      due: "Premium due",
      to_pay: "Premium",
      paid: "Payroll paid",
      overpaid: "Overpaid by payroll",
      adjusted: "Earlier adjustments paid",
      spare: "Adjustments that this week doesn't need",
      covered: "Covered by other weeks' adjustments",
      owed: "Owed",
      overpaid_in: "",
      earlier: "earlier adjustments",
      later: "later ones",
    }
    :wages => Labels {
      due: "Wages due",
      to_pay: "Back pay",
      paid: "Wages paid by payroll",
      overpaid: "Wages overpaid by payroll",
      adjusted: "Earlier back pay",
      spare: "Back pay that this week doesn't need",
      covered: "Covered by other weeks' back pay",
      owed: "Back pay owed",
      overpaid_in: " in wages",
      earlier: "earlier back pay",
      later: "later back pay",
    }
  }
}

pub fn threshold(policy: Policy) -> Text { policy.threshold.text().without_trailing_zeros() }

pub fn extra(policy: Policy) -> Text { policy.extra.text().without_trailing_zeros() }
