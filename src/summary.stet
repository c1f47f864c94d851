// What the outlook says in words.
import ./outlook { Warning }
import ./preview { Preview }
import ./record
import ./sidebar
import ./verdict

pub fn ending(preview: Preview) {
  future = preview.outlook.ending()
  record.verdict_title(verdict.of(future) else panic("an outlook runs to the end of the game"))
  record.goals(future)
}

pub fn warnings(preview: Preview) {
  sidebar.heading("Warnings")
  for warning in Warning.all {
    match preview.outlook.first_year(warning) {
      some(year) => sidebar.fact(warning.title, "year {year}", is_bad: true)
      none => sidebar.fact(warning.title, "never")
    }
  }
}
