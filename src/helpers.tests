// Builds the records that the tests start from.
import time { Date }
import ./overtime { Policy }
import ./records { Files }

pub const usual_policy = Policy { threshold: 40, extra: 0.5 }

pub fn date(text: Str) -> Date { Date.parse(text) else panic("{text} isn't a date") }

// Puts each file's header above these rows.
pub fn files_of(
  hours: Str = "",
  rates: Str = "",
  bonuses: Str = "",
  payments: Str = "",
  ledger: Str = "",
  wages: Str? = none,
) -> Files {
  Files {
    hours: "employee,date,hours\n{hours}",
    rates: "employee,effective,rate\n{rates}",
    bonuses: "employee,bonus,from,to,amount,method\n{bonuses}",
    payments: "employee,week,premium\n{payments}",
    wages: wages.map(rows => "employee,week,wages\n{rows}"),
    ledger: "approval,approved_at,employee,week,amount,due,threshold,extra\n{ledger}",
  }
}

// Rows of hours for four days in a row.
pub fn four_days(name: Str, first: Str, hours: Int) -> Text {
  days = List.filled_by(4, at => date(first).plus_days(at) else panic("it's in 2026"))
  days.map(day => "{name},{day},{hours}\n").join("")
}
