import ./climate
import ./helpers { Step, follow, neighbors, pass_seasons, pass_years }
import ./land { Plot }
import ./orders { Order }
import ./village { first_well }

const plain = Assumptions {}
const deepening = Assumptions { deepens: true }

fn Village.give(edit self, plot: Plot, order: Order, times: Int = 1) {
  for _ in 0..times { _ = @order(plot, order) }
}

// Six turns a grove leave the first well low within a few years.
fn thirsty_village() -> Village {
  var game = Village.new(1)
  game.set_all_turns(6)
  game
}

test "it has each coming harvest, from any season" {
  var game = Village.new(1)
  pass_seasons(edit game, each(0, 3, 4, 6, 159))
  expect Outlook(game, plain).harvests.map(future => future.seasons_passed)
    == List.filled_by(41 - game.year(), at => Size(4 * (game.year() + at)))
}

test "a village that's left alone is warned of salt, and then of dying palms" {
  outlook = Outlook(Village.new(1), plain)
  expect Warning.all.map(warning => outlook.first_year(warning)) == [none, 5, 20, none]
}

test "warnings are about coming harvests, so palms that are dead already don't count" {
  var game = Village.new(1)
  game.give(first_well, :clear)
  pass_years(edit game, 1)
  expect Outlook(game, plain).first_year(:palms_die) == 2
  pass_years(edit game, 1)
  expect Outlook(game, plain).first_year(:palms_die) is none
}

test "a well that's low now is deepened only after the next harvest, and then just once" {
  var game = thirsty_village()
  pass_years(edit game, 6)
  expect game.oasis.low_or_dry_wells().size == 1

  outlook = Outlook(game, deepening)
  bottoms = outlook.harvests[..3].map(future => future.oasis.wells()[0].1.bottom)
  expect bottoms.map(bottom => first_well.ground() - bottom) == [4000, 6000, 6000]
  expect outlook.first_year(:low_well) == 7
}

test "a well that's kept deep is warned of if one deepening isn't enough, or it has no share" {
  // Its neighbors are kept deep for years, and draw the water far below its bottom.
  var game = helpers.crowded_village()
  helpers.plant_round_first_well(edit game)
  game.set_all_turns(6)
  for _ in 0..10 {
    pass_years(edit game, 1)
    helpers.deepen_by_hand(edit game, (plot, _) => plot != first_well)
  }

  (cuts, dug) = each((0, true), (12, false))
  game.give(first_well, :less, times: cuts)
  for plot in helpers.neighbors { game.give(plot, :keep_deep) }
  outlook = Outlook(game, plain)
  expect helpers.deepened(game, outlook.harvests[1]).has(first_well) == dug
  expect outlook.harvests[0].oasis.low_or_dry_wells().size == 1
  expect outlook.first_year(:low_well) == game.year()
}

test "the pool is warned of at 39%, and not at 40%" {
  var game = helpers.crowded_village()
  helpers.plant_round_first_well(edit game)
  game.set_all_turns(6)
  outlook = Outlook(game, deepening)
  expect outlook.ending().record[22..24].map(entry => entry.pool_percent) == [40, 39]
  expect outlook.first_year(:small_pool) == 24
}

// Compares all but where their weather comes from. This shares nothing with the claims' terms.
fn have_fared_alike(one: Village, other: Village) -> Bool {
  one.oasis == other.oasis
    and (one.store, one.families, one.seasons_passed)
      == (other.store, other.families, other.seasons_passed)
    and one.record == other.record
}

// Returns the first seed whose weather begins with these years.
fn seed_with(years: [climate.Weather]) -> Int {
  var seed = 0, matched = 0
  while matched < years.size {
    if climate.weather(seed, matched + 1) == years[matched] {
      matched += 1
    } else {
      (seed, matched) = (seed + 1, 0)
    }
  }

  seed
}

test "the outlook comes true in a real game, for as long as the weather is as it assumes" (
  this_year: climate.Weather,
  is_kept_deep: Bool,
  assumed: Assumptions,
  steps: List<Step>,
) {
  next: climate.Weather = if assumed.has_drought { :dry } else { :usual }
  weather = [:usual, this_year, next, next, next, next, next, :usual, :usual, :usual]
  var game = Village.new(seed_with(weather))
  game.set_all_turns(6)
  if is_kept_deep { game.give(first_well, :keep_deep) }
  pass_years(edit game, 1)
  for step in steps {
    if step != :wait or game.season() != :autumn { follow(edit game, step) }
  }

  outlook = Outlook(game, assumed)
  for foreseen in outlook.harvests[..9] {
    for _ in Int(game.season())..4 { village.pass_season_without_upkeep(edit game) }
    expect have_fared_alike(game, foreseen)
    helpers.deepen_by_hand(edit game, (_, shaft) => shaft.is_kept_deep)
    if assumed.deepens {
      helpers.deepen_by_hand(edit game, (_, shaft) => not shaft.is_kept_deep)
    }
  }
}

test "seeds that have had the same weather so far have the same outlook" (
  assumed: Assumptions,
  steps: List<Step>,
) {
  var one = Village.new(seed_with([:usual, :dry, :dry, :wet]))
  var other = Village.new(seed_with([:usual, :dry, :wet, :dry]))
  for step in steps {
    if step == :wait and one.seasons_passed == 7 { continue }
    follow(edit one, step)
    follow(edit other, step)
  }

  expect Outlook(one, assumed) == Outlook(other, assumed)
}

test "the well warning names the first harvest that leaves one low after I've dug the kept ones" (
  is_kept_deep: [Bool; 4],
  assumed: Assumptions,
  steps: List<Step>,
) {
  var game = helpers.crowded_village()
  for at, plot in helpers.neighbors {
    if is_kept_deep[at] { game.give(plot, :keep_deep) }
  }

  for step in steps.first_items(40) { follow(edit game, step) }
  outlook = Outlook(game, assumed)
  years = outlook.harvests.filter_map(future => {
    var dug = future
    if not dug.is_over() {
      helpers.deepen_by_hand(edit dug, (_, shaft) => shaft.is_kept_deep)
    }

    is_low =
      dug.oasis.wells().any(((plot, shaft)) => dug.oasis.aquifer.level(plot) - shaft.bottom < 1000)
    if is_low { dug.years_passed() } else { none }
  })

  expect outlook.first_year(:low_well) == years.first()
}
