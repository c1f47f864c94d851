// The village record, which sets each year's harvest beside the size of the pool.
import extra/term_ui as ui
import extra/tui { Color, Frame, Run, Style }
import ./paint { eighths }
import ./verdict { Verdict, goal_families, goal_pool_percent }
import ./village { Entry, Village, term_years }
import ./words

// The columns on each side of the chart, for its two scales.
const margin = 4

pub fn legend(has_coming_years: Bool = false) {
  var runs: List<Run> = [
    Run { text: "▇", style: Style { color: paint.dates.color() } },
    Run { text: " harvest  " },
    Run { text: "●", style: Style { color: paint.ripple.color() } },
    Run { text: " pool" },
  ]
  if has_coming_years {
    runs.push(Run { text: "  ▒", style: Style { color: paint.dates.color() } })
    runs.push(Run { text: "○", style: Style { color: paint.ripple.color() } })
    runs.push(Run { text: " coming" })
  }

  ui.styled_text(runs)
}

// Shows the whole term if there's room, and otherwise the latest years. The last `coming` of the
// entries haven't happened yet.
pub fn draw_chart(edit frame: Frame, entries: [Entry], coming: Size = 0) {
  (room, rows) = (frame.columns - 2 * margin, frame.rows - 1)
  if room < 1 or rows < 1 { return }
  years = min(room, term_years)
  bar_width = room / years
  first = max(entries.size - years, 0)
  top = max(entries.map(entry => entry.harvest).max() else 0, 1).round_up(50)

  for at in 0..years {
    left = margin + at * bar_width
    is_coming = first + at >= entries.size - coming
    for row in 0..rows {
      (glyph, style) = cell(entries.get(first + at), is_coming, top, rows - 1 - row, rows)
      frame.put(left, row, glyph.repeat(bar_width), style)
    }

    year = first + at + 1
    if year == 1 or year % 5 == 0 { frame.put(left, rows, "{year}", Style { dim: true }) }
  }

  right = margin + years * bar_width
  frame.put(0, 0, "{top}".pad_start(margin - 1), Style { color: paint.dates.color() })
  frame.put(margin - 2, rows - 1, "0", Style { color: paint.dates.color() })
  frame.put(right, 0, "100%", Style { color: paint.ripple.color() })
  frame.put(right, rows - 1, "0%", Style { color: paint.ripple.color() })
}

// `height` counts rows from the bottom of the chart.
fn cell(year: Entry?, is_coming: Bool, top: Int, height: Int, rows: Int) -> (Text, Style) {
  entry = year else return (" ", paint.dates.on(paint.sky))
  filled = ((entry.harvest * rows * 8).ceil_div(top) - height * 8).clamp(0, 8)
  pool_height = (min(entry.pool_percent, 100) * (rows - 1) + 50) / 100
  has_pool = height == pool_height
  if is_coming { coming_cell(filled, has_pool) } else { past_cell(filled, has_pool) }
}

fn past_cell(filled: Size, has_pool: Bool) -> (Text, Style) {
  if not has_pool { return (eighths[filled], paint.dates.on(paint.sky)) }
  if filled >= 4 { ("●", paint.water.on(paint.dates)) } else { ("●", paint.ripple.on(paint.sky)) }
}

// A coming year has a shaded bar and a hollow dot, so that it can be told apart without color.
fn coming_cell(filled: Size, has_pool: Bool) -> (Text, Style) {
  faint = paint.dates.toward(paint.sky, 50)
  if has_pool {
    return ("○", paint.ripple.on(if filled >= 4 { faint } else { paint.sky }))
  }

  if filled == 8 {
    ("▒", paint.dates.on(paint.sky))
  } else {
    (eighths[filled], faint.on(paint.sky))
  }
}

// Shows how near the village is to its goals, under the verdict once the game is over.
pub fn verdict_and_goals(game: Village) {
  if verdict.of(game) is some(judged) {
    verdict_title(judged)
    ui.text(judged.story)
  } else {
    ui.label("By the end of year {term_years}", style: Style { bold: true })
  }

  ui.label(" ")
  goals(game)
  ui.label("Seed {game.seed}", style: Style { dim: true })
}

pub fn verdict_title(judged: Verdict) {
  ui.label(judged.title, style: Style {
    color: if judged == :living { :green } else { :yellow },
    bold: true,
  })
}

pub fn goals(game: Village) {
  goal_line("Families", game.families, goal_families, "")
  goal_line("Pool", game.oasis.aquifer.pool_percent(), goal_pool_percent, "%")
}

fn goal_line(name: Str, value: Int, goal: Int, unit: Str) {
  (mark, color) = if value >= goal { ("✓", Color.green) } else { ("✗", Color.red) }
  ui.label("{mark} {name} {value}{unit}, goal {goal}{unit}", style: Style { color })
}

pub fn year_list(entries: [Entry]) {
  column_titles()
  if entries.is_empty() {
    return ui.column(height: :fill, () => ui.label(" The record begins with the first harvest."))
  }

  ui.scroll_list("years", entries.size, follows_end: true, at => year_row(entries[at]))
}

// Returns the first row in view, or none if the list is following the latest year.
pub fn scrolled_top(entries: [Entry]) -> Size? {
  (first, end) = ui.visible_items("years")
  if end < entries.size { first } else { none }
}

// A list forgets its place while it's hidden, and can't be scrolled until it has been drawn again.
pub fn scroll_back(edit top: Size?) {
  (_, end) = ui.visible_items("years")
  if end > 0 and top.take() is some(first) { ui.scroll_to("years", first) }
}

// Returns the position of the year that's chosen now.
pub fn year_chooser(entries: [Entry], chosen: Size) -> Size {
  column_titles()
  ui.list("coming years", entries.size, chosen, at => year_row(entries[at]))
}

fn column_titles() {
  ui.label(line(["Year", "Rain", "Harvest", "Pool", "Families", "Pumped", "Salt"]), style: Style {
    bold: true,
    underline: true,
  })
}

fn year_row(entry: Entry) {
  ui.row(gap: 2, () => {
    ui.label(entry_line(entry))
    ui.text(words.events(entry), width: :fill)
  })
}

fn entry_line(entry: Entry) -> Text {
  line([
    "{entry.year}",
    entry.weather.title,
    "{entry.harvest}",
    "{entry.pool_percent}%",
    "{entry.families}",
    entry.turns_pumped.with_commas(),
    entry.salt_in_fields.with_commas(),
  ])
}

fn line(cells: [Text]) -> Text {
  var text = ""
  for at, width in [5, 6, 8, 5, 9, 7, 8] { text.add(cells[at].pad_start(width)) }
  text
}
