import ./helpers { files_of }
import ./records

fn warnings_for(rates: Str = "", bonuses: Str = "") -> List<Text> {
  hours = "Ann,2026-01-06,8\nBo,2026-01-13,8\n"
  find(
    records.read(files_of(hours, "Ann,2026-01-01,20\nBo,2026-01-01,20\n{rates}", bonuses), :monday)
  )
}

expect warnings_for(bonuses: "Ann,Q1,2026-01-05,2026-01-18,5,\n").is_empty()

expect warnings_for(rates: "ann,2026-01-06,22\n")
  == ["ann has a rate or a bonus but no hours; is the name misspelled?"]

test "a bonus that goes beyond the hours file is named once" {
  period = each("2026-01-04,2026-01-18", "2026-01-05,2026-01-19")
  expect warnings_for(bonuses: "Ann,Q1,{period},5,\nBo,Q1,{period},5,\n") == [
    "bonus Q1 covers weeks that hours.csv doesn't reach, so all of it goes to the weeks that it has",
  ]
}
