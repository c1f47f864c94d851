import ./helpers { neighbors, pass_years }

// Spends every basket on wells and groves around the spring until the pool has long been dry, and
// then clears the groves, so that the village has neither dates nor tolls.
fn ruined(years: Int = 22) -> Village {
  var game = Village.new(1)
  silt = land.plots.filter(plot => plot.terrain() == :silt)
  for _ in 0..years {
    for plot in silt.sorted_by(plot => plot.squared_distance(village.first_well)) {
      is_for_well = plot == village.first_well or helpers.is_well_plot(plot)
      is_deep_enough = game.oasis.site(plot) is :well(shaft)
        and shaft.bottom + 2000 < game.oasis.aquifer.level(plot)
      if is_deep_enough { continue }
      _ = game.order(plot, if is_for_well { :dig } else { :plant }) catch _ { 0 }
    }

    game.set_all_turns(6)
    pass_years(edit game, 1)
  }

  for (plot, _) in game.oasis.groves() { _ = game.order(plot, :clear) }
  game
}

test "when the last family leaves, the game stops at that harvest and opens the record" {
  var state = App { game: ruined() }
  expect state.is_midgame()
  for _ in 0..village.term_years { state.pass_to_harvest() }

  families = state.game.record.map(entry => entry.families)
  expect families.size < village.term_years and families.find(0) == families.size - 1
  expect state.page == :record and not state.is_midgame()
  expect state.notice == :news("Your time as keeper is over. Press n for a new village.")
}

test "an outlook ends when the last family leaves, and the choice stays within it" {
  var state = App { game: ruined(years: 16) }
  state.open_outlook()
  edit usual = state.preview else panic("it's open")
  usual.step(40)
  expect usual.chosen == 23 and usual.outlook.first_year(:small_pool) == 17

  // In a drought, the pool and its tolls come back too late.
  state.switch_drought()
  dry = state.preview else panic("it's open")
  expect dry.outlook.last_year().year == 25 and dry.outlook.last_year().families == 0
  expect dry.chosen == 8
}

test "a new village doesn't bring back the weather of the last few" {
  var state =
    App.new(each(54_052, 16_262, 20_007, seed_count - 1, Int.max_value(), Int.min_value()))
  var seeds = Set<Int>()
  for _ in 0..4 {
    seeds.add(state.game.seed)
    state.restart()
  }

  expect seeds.size == 4
}

test "the next seed comes from this one's last five digits" {
  (seed, next) = each((7, 8), (99_999, 0), (20_270_108, 70_109), (-2, 99_999))
  var state = App.new(seed)
  state.restart()
  expect state.game.seed == next
}

// Takes away every standing order, so that a village can be compared with one that never had any.
fn without_standing_orders(take game: Village) -> Village {
  for (plot, shaft) in game.oasis.wells() {
    if shaft.is_kept_deep { _ = game.order(plot, :keep_deep) }
  }

  game
}

// A village that's never given a standing order. Its keeper remembers the wells, and digs by hand.
type HandDigger { game: Village, remembered: Set<Plot> = Set() }

fn HandDigger.order(edit self, plot: Plot, order: Order) {
  if order != :keep_deep {
    _ = @game.order(plot, order) catch _ { return }
    if order == :clear { _ = @remembered.swap_remove(plot) }
  } else if @remembered.has(plot) {
    _ = @remembered.swap_remove(plot)
  } else if @game.oasis.site(plot) is :well(_) {
    @remembered.add(plot)
  }
}

// Returns how many wells the keeper dug, and how many more were due.
fn HandDigger.pass_season(edit self) -> (Int, Int) {
  village.pass_season_without_upkeep(edit @game)
  if @game.season() != :winter { return (0, 0) }

  before = @game
  due = before.oasis.low_or_dry_wells()
    .count(((plot, shaft)) => @remembered.has(plot) and shaft.share > 0)
  helpers.deepen_by_hand(edit @game, (plot, _) => @remembered.has(plot))
  dug = helpers.deepened(before, @game).size
  (dug, due - dug)
}

// Reads the number that comes before these words in the message, or 0 if they aren't in it.
fn App.told(self, fate: Str) -> Int {
  :news(text) = @notice else return 0
  (start, some(_)) = text.cut_text(fate) else return 0
  start.words().filter_map(word => word.to_int()).last() else panic("it has no count")
}

type Neighbor = Int where 0 <= it < 4

// Unlike a Step, a move goes through the App, and only to one of the crowded wells.
type Move = give(Order, Neighbor) | wait

test "standing orders do just what I'd do by hand, and without them nothing is dug" (
  kept: List<Neighbor>,
  moves: List<Move>,
) {
  var state = App { game: helpers.crowded_village() }
  var by_hand = HandDigger { game: state.game }
  first_orders = kept.map(at => Move.give(:keep_deep, at))
  for move in first_orders + moves.first_items(40) + List.filled(24, Move.wait) {
    match move {
      :give(order, at) => {
        state.cursor = neighbors[at]
        state.order(order)
        by_hand.order(neighbors[at], order)
      }
      :wait => {
        state.pass_season()
        counts = by_hand.pass_season()
        expect (state.told("deepened"), state.told("passed over")) == counts
      }
    }

    expect without_standing_orders(state.game) == by_hand.game
  }
}

test "s promises a deepening just where a well has a share, and room to go deeper" {
  (digs, cuts) = (each(0..=9), each(0..=12))
  var state = App.new(1)
  for _ in 0..digs { state.order(:dig) }
  for _ in 0..cuts { state.order(:less) }
  state.order(:keep_deep)
  :well(shaft) = state.game.oasis.site(state.cursor) else panic("it's on the first well")
  :news(told) = state.notice else panic("the order is given")

  _ = orders.plan(state.game.oasis, state.cursor, :dig) catch _ {
    expect told.ends_with("can go no deeper.") and shaft.is_kept_deep
    return
  }

  expect told.contains("is to be deepened") == (shaft.share > 0) and shaft.is_kept_deep
  expect told.ends_with("won't be deepened while its share is 0.") == (shaft.share == 0)
}

// Returns the first year in which one village harvests more than the other, if there is one.
fn first_larger_harvest(take one: Village, take other: Village) -> Size? {
  while not one.is_over() {
    _ = one.pass_season()
    _ = other.pass_season()
    if one.record.last() is some(entry) and other.record.last() is some(without) {
      if entry.harvest > without.harvest { return entry.year }
    }
  }

  none
}

test "whenever palms are planted, they first bear in the year that I'm told" {
  // The well is deep enough, and the groves have turns enough, that none goes short.
  var games = List.filled_by(4, seed => Village.new(seed + 1))
  for edit game in games {
    for _ in 0..2 { _ = game.order(village.first_well, :dig) }
    game.set_all_turns(4)
  }

  for _ in 0..4 * village.term_years {
    // Each seed has lean years, in which it can't afford a grove.
    game = games.first_where(each => each.store >= 8) else panic("one of them can pay")
    var state = App { game, cursor: Plot { column: 10, row: 6 } }
    state.order(:plant)
    :news(told) = copy state.notice else panic("they're planted")
    state.order(:more)
    expect told.ends_with(match first_larger_harvest(state.game, game) {
      some(year) => "They'll first bear in year {year}."
      none => "The game will end before they bear."
    })

    for edit each in games { _ = each.pass_season() }
  }
}
