// Spends every basket on wells and groves around the spring until the pool has long been dry, and
// then clears the groves, so that the village has neither dates nor tolls.
fn ruined(years: Int = 22) -> Village {
  var game = Village.new(1)
  silt = land.plots.filter(plot => plot.terrain() == :silt)
  for _ in 0..years {
    for plot in silt.sorted_by(plot => plot.squared_distance(village.first_well)) {
      is_for_well = plot == village.first_well or (plot.column + 2 * plot.row) % 5 == 0
      is_deep_enough = game.oasis.site(plot) is :well(shaft)
        and shaft.bottom + 2000 < game.oasis.aquifer.level(plot)
      if is_deep_enough { continue }
      _ = game.order(plot, if is_for_well { :dig } else { :plant }) catch _ { 0 }
    }

    game.set_all_turns(6)
    for _ in 0..4 { game.pass_season() }
  }

  for (plot, _) in game.oasis.groves() { _ = game.order(plot, :clear) }
  game
}

test "when the last family leaves, the game stops at that harvest and opens the record" {
  var state = App { game: ruined() }
  expect state.is_midgame()
  for _ in 0..village.term_years { state.pass_to_harvest() }

  families = state.game.record.map(entry => entry.families)
  expect families.size < village.term_years and families.find(0) == families.size - 1
  expect state.page == :record and not state.is_midgame()
  expect state.notice == :news("Your time as keeper is over. Press n for a new village.")
}

test "an outlook ends when the last family leaves, and the choice stays within it" {
  var state = App { game: ruined(years: 16) }
  state.open_outlook()
  edit usual = state.preview else panic("it's open")
  usual.step(40)
  expect usual.chosen == 23 and usual.outlook.first_year(:small_pool) == 17

  // In a drought, the pool and its tolls come back too late.
  state.switch_drought()
  dry = state.preview else panic("it's open")
  expect dry.outlook.last_year().year == 25 and dry.outlook.last_year().families == 0
  expect dry.chosen == 8
}

test "a new village doesn't bring back the weather of the last few" {
  var state =
    App.new(each(54_052, 16_262, 20_007, seed_count - 1, Int.max_value(), Int.min_value()))
  var seeds = Set<Int>()
  for _ in 0..4 {
    seeds.add(state.game.seed)
    state.restart()
  }

  expect seeds.size == 4
}
