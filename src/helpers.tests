import time { Date }
import ./records { Files }

pub fn date(text: Str) -> Date { Date.parse(text) else panic("{text} isn't a date") }

// Puts each file's header above these rows.
pub fn files_of(
  hours: Str = "",
  rates: Str = "",
  bonuses: Str = "",
  payments: Str = "",
  ledger: Str = "",
  wages: Str? = none,
) -> Files {
  Files {
    hours: "employee,date,hours\n{hours}",
    rates: "employee,effective,rate\n{rates}",
    bonuses: "employee,bonus,from,to,amount,method\n{bonuses}",
    payments: "employee,week,premium\n{payments}",
    wages: wages.map(rows => "employee,week,wages\n{rows}"),
    ledger: "approval,approved_at,employee,week,amount,due,threshold,extra\n{ledger}",
  }
}
