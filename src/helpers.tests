import time { Date }
import server/scenarios { run_command, write_file }
import ./main
import ./records { Files }

pub fn date(text: Str) -> Date { Date.parse(text) else panic("{text} isn't a date") }

// Puts each file's header above these rows.
pub fn files_of(
  hours: Str = "",
  rates: Str = "",
  bonuses: Str = "",
  payments: Str = "",
  ledger: Str = "",
  wages: Str? = none,
) -> Files {
  Files {
    hours: "employee,date,hours\n{hours}",
    rates: "employee,effective,rate\n{rates}",
    bonuses: "employee,bonus,from,to,amount,method\n{bonuses}",
    payments: "employee,week,premium\n{payments}",
    wages: wages.map(rows => "employee,week,wages\n{rows}"),
    ledger: "approval,approved_at,employee,week,amount,due,threshold,extra\n{ledger}",
  }
}

pub fn with_files(files: Files, scene: fn()) {
  scenarios.run(
    main.main,
    autostart: false,
    files: [
      ("pay/hours.csv", files.hours.bytes),
      ("pay/rates.csv", files.rates.bytes),
      ("pay/bonuses.csv", files.bonuses.bytes),
      ("pay/payments.csv", files.payments.bytes),
      ("pay/ledger.csv", files.ledger.bytes),
    ],
    () => {
      if files.wages is some(text) { write_file("pay/wages.csv", text) }
      scene()
    },
  )
}

// Rows of hours for four days in a row.
pub fn four_days(name: Str, first: Str, hours: Int) -> Text {
  days = List.filled_by(4, at => date(first).plus_days(at) else panic("it's in 2026"))
  days.map(day => "{name},{day},{hours}\n").join("")
}

pub fn output_of(command: Str) -> Text {
  ran = run_command(command)
  expect (ran.exit_code, ran.stderr) == (0, "")
  ran.stdout
}

// The approve command for what a preview with these options shows now.
pub fn approval_of(options: Str) -> Text {
  (_, code) = run_command("preview {options}").stdout.trim().cut_last(' ')
  "approve {options} --code {code else panic("a preview has spaces")}"
}
