// Finds records that may be right, but would give a wrong answer if they're a slip.
import time
import ./records { Employee }

pub fn find(employees: [Employee]) -> List<Text> {
  var found = bonuses_beyond_hours(employees)
  for employee in employees {
    if employee.weeks.is_empty() {
      found.push("{employee.name} has a rate or a bonus but no hours; is the name misspelled?")
    }
  }

  found
}

// If some of a bonus's weeks were left out of the hours file, the others get too much of it.
fn bonuses_beyond_hours(employees: [Employee]) -> List<Text> {
  first = employees.filter_map(employee => employee.weeks.first()?.start).min() else return []
  last = employees.filter_map(employee => employee.weeks.last()?.start).max() else return []

  var names = Set<Text>()
  for employee in employees {
    for bonus in employee.bonuses {
      if bonus.amount > 0 and (bonus.from < first or time.days_between(last, bonus.to) >= 7) {
        names.add(bonus.name)
      }
    }
  }

  names.map(
    name => "bonus {name} covers weeks that hours.csv doesn't reach, so all of it goes to the weeks that it has"
  )
}
