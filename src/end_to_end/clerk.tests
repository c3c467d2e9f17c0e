// What the tests of the real commands share. They run main on a simulated machine, whose folder
// `pay` holds the clerk's files.
import server/scenarios { CommandResult, read_file, run_command, write_file }
import ../helpers { files_of }
import ../ledger
import ../main
import ../records { Files }
import ../sheet

const example_hours: Str = embed "../../example/hours.csv"
const example_rates: Str = embed "../../example/rates.csv"
const example_bonuses: Str = embed "../../example/bonuses.csv"
const example_payments: Str = embed "../../example/payments.csv"
const example_wages: Str = embed "../../example/wages.csv"
const example_ledger: Str = embed "../../example/ledger.csv"

pub const example = Files {
  hours: example_hours,
  rates: example_rates,
  bonuses: example_bonuses,
  payments: example_payments,
  wages: example_wages,
  ledger: example_ledger,
}

pub const usual = "pay --threshold 40 --extra 0.5"
pub const with_back_pay = "{usual} --back-pay"

// With a threshold of 30, both of the example's employees are owed something.
pub const both_owed = "pay --threshold 30 --extra 0.5"

// These approve what the example owes, before anything in it is changed.
pub const approve_premium = "approve {usual} --code 99a056c504"
pub const approve_both = "approve {with_back_pay} --code b2aa86340d"

pub const nothing_recorded = """
  Nothing is owed, so nothing was recorded.
  If an earlier approval printed no receipt, see ledger.csv for what to pay.

  """

pub const wrong_code =
  "the code doesn't match what's owed now, so nothing was recorded; preview again"

pub fn with_files(files: Files, scene: fn()) {
  var disk: List<(Str, [u8])> = [
    ("pay/hours.csv", files.hours.bytes),
    ("pay/rates.csv", files.rates.bytes),
    ("pay/bonuses.csv", files.bonuses.bytes),
    ("pay/payments.csv", files.payments.bytes),
    ("pay/ledger.csv", files.ledger.bytes),
  ]
  if files.wages is some(text) { disk.push(("pay/wages.csv", text.bytes)) }
  scenarios.run(main.main, autostart: false, files: disk, scene)
}

// Makes this the only row of bonuses.csv. It's Ann's bonus January, as in the example.
pub fn revise_bonus(from: Str, to: Str, amount: Str) {
  write_file("pay/bonuses.csv", files_of(bonuses: "Ann,January,{from},{to},{amount},\n").bonuses)
}

pub fn write_ledger(rows: Str) { write_file("pay/ledger.csv", files_of(ledger: rows).ledger) }

pub fn contents_of(file: Str) -> Text { read_file("pay/{file}") else panic("{file} is missing") }

// The ledger's rows, as "approval employee week amount", and then "wages" for back pay.
pub fn recorded() -> List<Text> {
  var rows = List<Text>()
  text = contents_of("ledger.csv")
  var entries = sheet.reader_of<ledger.Entry>(:ledger, text)
  while entries.next() is some(entry) {
    mark = if entry.threshold is none { " wages" } else { "" }
    rows.push("{entry.approval} {entry.employee} {entry.week} {entry.amount}{mark}")
  }

  rows
}

pub fn refused(exit_code: u8, message: Str) -> CommandResult {
  CommandResult { exit_code, stderr: "overtime: {message}\n" }
}

pub fn output_of(command: Str) -> Text {
  ran = run_command(command)
  expect (ran.exit_code, ran.stderr) == (0, "")
  ran.stdout
}

// The approve command for what a preview with these options shows now.
pub fn approval_of(options: Str) -> Text {
  (_, code) = run_command("preview {options}").stdout.trim().cut_last(' ')
  "approve {options} --code {code else panic("a preview has spaces")}"
}
