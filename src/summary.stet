// What the outlook says in words.
import extra/term_ui as ui
import extra/tui { Style }
import ./climate { Weather }
import ./outlook { Assumptions, Warning }
import ./preview { Preview }
import ./record
import ./verdict
import ./widgets { fact, heading }
import ./words

pub fn assumptions(assumed: Assumptions, this_year: Weather) {
  later = if assumed.has_drought {
    "the next five are dry, the rest usual"
  } else {
    "and later years are usual"
  }

  orders = if assumed.deepens {
    "You only deepen low or dry wells, once after each harvest."
  } else {
    "You give no more orders."
  }

  assumption("Drought", assumed.has_drought, "This year stays {this_year.title}, {later}.")
  assumption("Deepening", assumed.deepens, orders)
}

fn assumption(switch: Str, is_on: Bool, meaning: Str) {
  ui.row(() => {
    ui.label(" {setting(switch, is_on)}", style: Style { bold: true }, width: :fixed(16))
    ui.label(meaning)
  })
}

// Stands in for the assumptions during a visit, where there's only room for one line.
pub fn reminder(assumed: Assumptions) {
  (drought, deepening) =
    (setting("drought", assumed.has_drought), setting("deepening", assumed.deepens))
  ui.label(
    " This hasn't happened yet. It's the outlook with {drought} and {deepening}.",
    style: Style { color: :yellow, bold: true },
  )
}

fn setting(switch: Str, is_on: Bool) -> Text {
  if is_on { "{switch} on" } else { "{switch} off" }
}

pub fn ending(preview: Preview) {
  future = preview.outlook.ending()
  record.verdict_title(verdict.of(future) else panic("an outlook runs to the end of the game"))
  record.goals(future)

  entry = preview.without_orders else return
  ui.label("Without this season's orders", style: Style { bold: true })
  ui.label("  {words.families(entry.families)}, pool {entry.pool_percent}%")
}

pub fn warnings(preview: Preview) {
  heading("Warnings")
  for warning in Warning.all {
    match preview.outlook.first_year(warning) {
      some(year) => fact(warning.title, "year {year}", is_bad: true)
      none => fact(warning.title, "never")
    }
  }
}
