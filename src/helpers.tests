// What the tests of several modules share.
import colors { ColorSupport }
import extra/tui { Frame, Run, Style }
import ./climate { Season, Weather }
import ./grove { Grove, Turns }
import ./land { Plot, Terrain, plots }
import ./oasis { Oasis }
import ./orders { Order }
import ./village { Entry, Village, first_well }
import ./well { Well }

pub fn pass_seasons(edit game: Village, seasons: Int) {
  for _ in 0..seasons { _ = game.pass_season() }
}

pub fn pass_years(edit game: Village, years: Int) { pass_seasons(edit game, 4 * years) }

// Passes years that are all one season, and have no harvest, so that no palms die.
pub fn pass_years_of(edit place: Oasis, season: Season, years: Int, weather: Weather = :usual) {
  for week in 0..48 * years { place.pass_week(week, season, weather) }
}

type Near = Int where 0 <= it < 5

// One step of a generated game. Orders go to the plots round the first well, so that they often
// meet.
pub type Step = give(Order, Near, Near) | all_turns(Turns) | wait

pub fn follow(edit game: Village, step: Step) {
  match step {
    :give(order, east, south) => {
      _ = game.order(Plot { column: 10 + east, row: 4 + south }, order) catch _ { return }
    }
    :all_turns(turns) => game.set_all_turns(turns)
    // This leaves standing orders undone, so that even a well that has one can fall far behind.
    :wait => village.pass_season_without_upkeep(edit game)
  }
}

// Spreads wells as evenly as can be. They take one plot in five, a knight's move apart, so each
// gets the four plots beside it. At six turns each, those ask for just the 24 that it can lift.
pub fn is_well_plot(plot: Plot) -> Bool { (plot.column + 2 * plot.row) % 5 == 0 }

// Covers these terrains with wells that reach the bedrock, and with palms that ask for six turns.
pub fn packed_oasis(terrains: [Terrain], years_old: Size = 0) -> Oasis {
  var place = Oasis.new()
  palms = Grove.new(years_old).with_turns(6)
  for plot in plots.filter(plot => terrains.has(plot.terrain())) {
    place.set_site(plot, if is_well_plot(plot) { :well(Well { bottom: 0 }) } else { :grove(palms) })
  }

  place
}

// Returns an oasis that was pumped until its pool dried up, and then cleared.
pub fn drained_oasis(terrains: [Terrain] = [:silt], weather: Weather = :usual) -> Oasis {
  var place = packed_oasis(terrains)
  pass_years_of(edit place, :summer, 5, weather)
  for plot in plots { place.set_site(plot, :bare) }
  place
}

// These stand round the first well, and are listed in the order in which they're to be deepened.
pub const neighbors: List<Plot> = [
  Plot { column: 11, row: 5 },
  Plot { column: 10, row: 6 },
  first_well,
  Plot { column: 10, row: 7 },
]

pub fn plant_round_first_well(edit game: Village) {
  for plot in plots.filter(each => each.squared_distance(first_well) <= 5) {
    _ = game.order(plot, :plant) catch _ { continue }
  }
}

// All four wells are low, and the store can pay to deepen three.
pub fn crowded_village() -> Village {
  var game = Village.new(1)
  for plot in neighbors.filter(each => each != first_well) { _ = game.order(plot, :dig) }
  for _ in 0..3 {
    plant_round_first_well(edit game)
    game.set_all_turns(4)
    pass_years(edit game, 1)
  }

  game
}

pub fn deepened(before: Village, after: Village) -> List<Plot> {
  changed = before.oasis.wells()
    .filter(((plot, was)) => after.oasis.site(plot) is :well(now) and now.bottom != was.bottom)
  changed.map(((plot, _)) => plot)
}

// This is what a player would do, and shares no code with the game's own deepening.
pub fn deepen_by_hand(edit game: Village, is_chosen: fn(Plot, Well) -> Bool) {
  for row in 0..land.rows {
    for column in 0..land.columns {
      plot = Plot { column, row }
      :well(shaft) = game.oasis.site(plot) else continue
      if not is_chosen(plot, shaft) { continue }
      if shaft.share > 0 and game.oasis.aquifer.level(plot) - shaft.bottom < 1000 {
        _ = game.order(plot, :dig) catch _ { continue }
      }
    }
  }
}

// A hard year in the record. A test changes the fields that it's about.
pub const hard_year = Entry {
  year: 7,
  weather: :dry,
  harvest: 96,
  pool_percent: 81,
  families: 12,
  arrivals: -2,
  groves_lost: 1,
  turns_pumped: 1500,
  salt_in_fields: 20_000,
}

// Returns the rows of a frame, with a run for each cell. Blanks at the end of a row are left out.
pub fn cells(frame: Frame) -> List<List<Run>> {
  frame.runs().map(row => row.flat_map(run => run.text.char_list()
    .map(char => Run { text: "{char}", style: run.style })))
}

// Returns a cell as a terminal without color shows it.
pub fn without_color(cell: Run) -> Run {
  Run { ..cell, style: Style { ..cell.style, color: :usual, background: :usual } }
}

// Returns the cells as a terminal with these colors shows them. Any that's all one color comes back
// as a blank, since its character can't be seen.
pub fn cells_seen(frame: Frame, palette: ColorSupport) -> List<List<Run>> {
  var display = tui.Display.new(tui.Modes { palette })
  var terminal = tui.Pane.new(frame.columns, frame.rows, 0)
  _ = terminal.push(display.draw(frame))
  cells(terminal.frame(0)).map(row => row.map(cell => {
    ink = cell.style.color
    is_solid = ink != :usual and (cell.text == "█" or ink == cell.style.background)
    if is_solid { Run { text: " ", style: Style { background: ink } } } else { cell }
  }))
}
