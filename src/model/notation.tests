// How the model writes its days, money and hours.
import time { Date }
import ../helpers { date }

pub fn date_of(day: Int) -> Date { date("2026-01-07").plus_days(day) else panic("it's in 2026") }

pub fn hundredths(n: Int) -> Text {
  "{if n < 0 { "-" } else { "" }}{n.abs() / 100}.{(n.abs() % 100).zero_pad(2)}"
}

// These hundredths, with no zeros at the end.
pub fn shortest(n: Int) -> Text { hundredths(n).trim_end_chars("0").trim_suffix(".") }

// With two places, or up to four if it needs them.
pub fn ten_thousandths(n: Int) -> Text {
  hundredths(n / 100) + (n % 100).zero_pad(2).trim_end_chars("0")
}

pub fn hours_text(quarters: Int) -> Text {
  if quarters == 4 { "1 hour" } else { "{shortest(25 * quarters)} hours" }
}
