// How the screen is laid out, and what each key does.
import extra/term_ui as ui
import extra/tui { Run, Style }
import ./app { App, Lens }
import ./cutaway
import ./help
import ./land { Plot }
import ./layout { min_columns, min_rows }
import ./map { Scale }
import ./oasis { Oasis }
import ./outlook { Assumptions }
import ./preview { Preview }
import ./record
import ./sidebar
import ./summary
import ./village { Village }
import ./widgets { heading }
import ./words

// This runs again after every key or timer, so change the state only inside a handler, such as
// `if ui.is_pressed(…)` or `if ui.every(…)`.
pub fn show(edit state: App) {
  ui.with_size((columns, rows) => {
    if columns < min_columns or rows < min_rows {
      ui.text(
        "The oasis needs a window of {min_columns} by {min_rows}. Enlarge it, or press q to quit."
      )
    } else if state.preview is not none {
      outlook_page(edit state, scale_for(columns, rows))
    } else {
      header(state.game)
      match state.page {
        :oasis => oasis_page(edit state, scale_for(columns, rows))
        :record => record_page(edit state)
      }
    }
  })

  if is_typed("?") { state.dialog = :help }
  if is_typed("q") { ask_to_quit(edit state) }
  match state.dialog {
    some(:help) => help_dialog(edit state)
    some(:quit) => quit_dialog(edit state)
    none => {}
  }
}

fn ask_to_quit(edit state: App) {
  if state.is_midgame() { state.dialog = :quit } else { ui.quit() }
}

fn help_dialog(edit state: App) {
  ui.dialog("help", "The Shrinking Oasis", width: :fixed(min_columns), gap: 1, () => {
    help.show()
    if ui.is_pressed(:enter) or ui.is_pressed(:escape) or is_typed(" ?") { state.dialog = none }
    if is_typed("q") { ask_to_quit(edit state) }
  })
}

fn quit_dialog(edit state: App) {
  ui.dialog("quit", "Leave the village?", () => {
    ui.text("This game won't be saved.")
    key_line("q leave, Esc stay")
    if is_typed("q") { ui.quit() }
    if ui.is_pressed(:escape) or is_typed("n") { state.dialog = none }
  })
}

// Returns true when any one of these characters is typed.
fn is_typed(chars: Str) -> Bool {
  for char in chars.chars {
    if ui.is_pressed(:char(char)) { return true }
  }

  false
}

fn scale_for(columns: Size, rows: Size) -> Scale {
  width = ((columns - sidebar.width - map.gutter - 1) / land.columns).clamp(2, 6)
  Scale { width, height: if width >= 3 and rows >= 38 { 2 } else { 1 } }
}

fn header(game: Village) {
  date = if game.is_over() {
    "The end"
  } else {
    "{game.season().title}, year {game.year()} of {village.term_years} ({game.weather().title})"
  }

  title_bar(date, game)
}

fn title_bar(title: Str, game: Village) {
  ui.row(padding: (1, 0), style: Style { reverse: true, bold: true }, () => {
    ui.label(title, width: :fill)
    ui.label(
      "{words.families(game.families)}   {words.baskets(game.store)}   pool {game.oasis.aquifer.pool_percent()}%"
    )
  })
}

fn oasis_page(edit state: App, scale: Scale) {
  scene(state.game, state.cursor, state.lens, scale)
  notice_line(state)
  if state.game.is_over() {
    key_line("n new village, v view, r record, q quit")
  } else {
    key_line("d dig, p plant, +/- turns, space season, y year, v view, r record, o outlook, ? help")
    order_keys(edit state)
  }

  looking_keys(edit state)
  if is_typed("r") { state.page = :record }
  if is_typed("o") { state.open_outlook() }
  time_keys(edit state)
}

fn record_page(edit state: App) {
  ui.row(gap: 2, padding: (1, 0), () => {
    heading("The village record")
    record.legend()
  })

  ui.row(height: :percent(45), gap: 1, () => {
    ui.canvas((edit frame) => record.draw_chart(edit frame, state.game.record))
    ui.column(width: :fixed(sidebar.width), () => record.verdict_and_goals(state.game))
  })

  record.scroll_back(edit state.record_top)
  record.year_list(state.game.record)
  next = if state.game.is_over() { "n new village" } else { "space season, y year, o outlook" }
  key_line("↑↓ scroll, {next}, r map, q quit")
  if is_typed("r") or ui.is_pressed(:escape) { state.page = :oasis }
  if not state.game.is_over() and is_typed("o") {
    state.record_top = record.scrolled_top(state.game.record)
    state.open_outlook()
  }

  time_keys(edit state)
}

fn outlook_page(edit state: App, scale: Scale) {
  // Whatever key is pressed, looking changes nothing.
  claim app.has_only_looked(old state, state)

  edit preview = state.preview else return
  if preview.is_visiting {
    visit(edit preview, state.assumed, scale)
    looking_keys(edit state)
  } else {
    overview(edit preview, state.game, state.assumed)
    if is_typed("w") { state.switch_drought() }
    if is_typed("d") { state.switch_deepening() }
    if ui.is_pressed(:escape) { state.close_outlook() }
  }

  if is_typed("o") { state.close_outlook() }
}

fn overview(edit preview: Preview, game: Village, assumed: Assumptions) {
  header(game)
  ui.row(gap: 2, padding: (1, 0), () => {
    heading("The outlook")
    record.legend(has_coming_years: true)
  })

  summary.assumptions(assumed, game.weather())
  coming_years(edit preview)
  key_line("↑↓ year, Enter visit, w drought, d deepening, o back, ? help, q quit")
  if ui.is_pressed(:enter) { preview.is_visiting = true }
}

fn coming_years(edit preview: Preview) {
  entries = preview.outlook.ending().record
  coming = preview.outlook.harvests.size
  ui.row(height: :percent(45), gap: 1, () => {
    ui.canvas((edit frame) => record.draw_chart(edit frame, entries, coming))
    ui.column(width: :fixed(sidebar.width), () => {
      summary.ending(preview)
      summary.warnings(preview)
    })
  })

  preview.choose(record.year_chooser(entries.last_items(coming), preview.chosen))
  if is_typed("k") { preview.step(-1) }
  if is_typed("j") { preview.step(1) }
}

fn visit(edit preview: Preview, assumed: Assumptions, scale: Scale) {
  future = preview.future()
  title_bar("The outlook: end of year {future.years_passed()}", future)
  scene(future, preview.cursor, preview.lens, scale, coming: preview.chosen + 1)
  summary.reminder(assumed)
  key_line("[ earlier, ] later, v view, Esc list, o leave outlook, ? help, q quit")
  if is_typed("[") { preview.step(-1) }
  if is_typed("]") { preview.step(1) }
  if ui.is_pressed(:escape) { preview.is_visiting = false }
}

// The map, the cutaway and the sidebar. The last `coming` years of the record haven't happened yet.
fn scene(game: Village, cursor: Plot, lens: Lens, scale: Scale, coming: Size = 0) {
  ui.row(height: :fill, gap: 1, () => {
    pictures(game.oasis, cursor, lens, scale)
    ui.column(width: :fixed(sidebar.width), () => {
      sidebar.show(game, cursor)
      ui.spacer()
      record.legend(has_coming_years: coming > 0)
      ui.canvas(
        height: :fixed(6 * scale.height),
        (edit frame) => record.draw_chart(edit frame, game.record, coming),
      )
    })
  })
}

fn pictures(place: Oasis, cursor: Plot, lens: Lens, scale: Scale) {
  ui.column(width: :fixed(map.gutter + land.columns * scale.width), height: :fill, () => {
    caption(map.legend(lens))
    ui.canvas(
      height: :fixed(land.rows * scale.height),
      (edit frame) => map.draw(edit frame, place, cursor, lens, scale),
    )
    caption(cutaway.legend())
    ui.canvas((edit frame) => cutaway.draw(edit frame, place, cursor.row, scale.width))
  })
}

fn caption(runs: List<Run>) {
  ui.styled_text([Run { text: " ".repeat(map.gutter) }] + runs, wraps: false)
}

fn notice_line(state: App) {
  match state.notice {
    :quiet => ui.label(" ")
    :news(text) => ui.label(" {text}", style: Style { bold: true })
    :refusal(text) => ui.label(" {text}", style: Style { color: :red, bold: true })
  }
}

// Takes a list such as "d dig, p plant". Hints are two spaces apart, or one if room is short.
fn key_line(hints: Str) {
  ui.with_size(height: :fixed(1), (columns, _) => {
    gap = if hints.char_count() + 2 <= columns { " " } else { "" }
    var runs = List<Run>()
    for hint in hints.split_text(", ") {
      (key, some(action)) = hint.cut(' ') else panic("a hint is a key and an action")
      runs.push(Run { text: " {key}", style: Style { color: :cyan, bold: true } })
      runs.push(Run { text: " {action}{gap}" })
    }

    ui.styled_text(runs, wraps: false)
  })
}

fn looking_keys(edit state: App) {
  if ui.is_pressed(:left) or is_typed("h") { state.move_cursor(-1, 0) }
  if ui.is_pressed(:right) or is_typed("l") { state.move_cursor(1, 0) }
  if ui.is_pressed(:up) or is_typed("k") { state.move_cursor(0, -1) }
  if ui.is_pressed(:down) or is_typed("j") { state.move_cursor(0, 1) }
  if is_typed("v") { state.next_lens() }
}

fn order_keys(edit state: App) {
  if is_typed("d") { state.order(:dig) }
  if is_typed("p") { state.order(:plant) }
  if is_typed("x") { state.order(:clear) }
  if is_typed("+=") { state.order(:more) }
  if is_typed("-_") { state.order(:less) }
  if is_typed("s") { state.order(:keep_deep) }
  if is_typed("u") { state.undo() }
  if is_typed("a") { state.copy_turns() }
}

fn time_keys(edit state: App) {
  if state.game.is_over() {
    if is_typed("n") { state.restart() }
    return
  }

  if is_typed(" ") { state.pass_season() }
  if is_typed("y") { state.pass_to_harvest() }
}
