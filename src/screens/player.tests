// What the tests of the screens share: a player, the keys that it presses, and ways to read what it
// sees. Each other file in this folder tests one feature, by its keys and its screens.
import extra/term_ui as ui
import extra/tui { Frame }
import ../app { App }
import ../land { Plot }
import ../map
import ../view
import ../village

// A Session runs the view with no terminal. The help starts closed.
pub data Player { state: App, session: ui.Session }

pub fn Player.new(size: (Int, Int) = (80, 24), seed: Int = 1) -> Player {
  Player { state: App.new(seed), session: ui.Session.new(size) }
}

// Returns the text on the screen after these keys are typed.
pub fn Player.press(edit self, keys: Str) -> Text {
  @session.send_keys(keys)
  @frame().text()
}

pub fn Player.frame(edit self) -> Frame {
  @session.render((edit provider) => with ui.View = edit provider { view.show(edit @state) })
}

// Returns the two characters that the map has for a plot.
pub fn Player.mark(edit self, plot: Plot) -> Text {
  line = @press("").lines()[map_top + plot.row].char_list()
  column = map.gutter + 2 * plot.column
  "{line[column]}{line[column + 1]}"
}

// Returns the year that's highlighted in the outlook's list after these keys.
pub fn Player.year_after(edit self, keys: Str) -> Int? {
  _ = @press(keys)
  highlighted = ui.highlighted_text(@frame())
  [_header, row] = highlighted.lines() else return none
  (try row.words().first()).to_int()
}

pub fn screen_after(keys: Str) -> Text {
  var player = Player.new()
  player.press(keys)
}

pub const left = "\x1b[D"
pub const right = "\x1b[C"
pub const up = "\x1b[A"
pub const down = "\x1b[B"
pub const escape = "\x1b"

// The groves that a village starts with.
pub const first_four: List<Plot> = [
  Plot { column: 12, row: 5 },
  Plot { column: 12, row: 6 },
  Plot { column: 13, row: 6 },
  Plot { column: 12, row: 7 },
]

// The eastern farm is this well and six groves, across the pool from the first well.
pub const eastern_well = Plot { column: 20, row: 6 }
pub const to_eastern_well = "lllllllll"
pub const to_western_well = "hhhhhhhhh"

const dig_and_plant_farm = to_eastern_well + "dkplpjpjphphp"
const back_from_last_grove = "hhhhhhhhk"

// Each of these starts and ends with the cursor on the first well, which is the western one.
pub const cut_share_to_10 = "-------"
pub const make_eastern_farm = dig_and_plant_farm + back_from_last_grove

// This also gives every grove six turns.
pub const make_thirsty_farm = dig_and_plant_farm + "+++a" + back_from_last_grove

// The rows of a screen of 80 by 24, counted from 0. The header and the map's legend come first, and
// the message and the keys come last.
pub const map_top = 2
pub const first_well_row = map_top + village.first_well.row
pub const cutaway_legend_row = map_top + land.rows
pub const cutaway_bottom = 21

// The line above the keys, in a window of any size.
pub fn message(screen: Str) -> Text { screen.lines().last_items(2)[0].trim() }

// Whether some line has this name and then this value.
pub fn has_fact(screen: Str, name: Str, value: Str) -> Bool {
  screen.lines().any(line => line.contains(name) and line.trim_end().ends_with(" {value}"))
}

// Whether some line begins with these words, however they're spaced.
pub fn has_line(screen: Str, start: Str) -> Bool {
  screen.lines().any(line => "{line.words().list().join(" ")} ".starts_with("{start} "))
}

pub fn has_ending(screen: Str, families: Int, pool: Int) -> Bool {
  screen.contains("Families {families}, goal 28") and screen.contains("Pool {pool}%, goal 40%")
}

pub fn has_warnings(
  screen: Str,
  low_well: Str,
  salt: Str,
  palms_die: Str,
  small_pool: Str,
) -> Bool {
  has_fact(screen, "Well low or dry", low_well)
    and has_fact(screen, "Salt hurts", salt)
    and has_fact(screen, "Palms die", palms_die)
    and has_fact(screen, "Pool under 40%", small_pool)
}

// Returns the rows of the record's or the outlook's list that are in view.
pub fn listed_years(screen: Str) -> List<Text> {
  rows = screen.lines().filter(line => line.words().get(1) is some("wet" | "usual" | "dry"))
  rows.map(row => Text(row.trim_suffix("┃").trim_end()))
}
