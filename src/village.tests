import ./helpers { Step, follow, pass_seasons, pass_years }
import ./outlook { Assumptions, Outlook }

// A model that digs by hand passes time with this, so that the game's own deepening has no part in
// it.
pub fn pass_season_without_upkeep(edit game: Village) { game.farm_season() }

test "the first harvest comes after autumn, and goes into the record" {
  var village = Village.new(1)
  pass_seasons(edit village, 3)
  expect village.season() == :autumn and village.record.is_empty() and village.store == 80

  pass_seasons(edit village, 1)
  expect village.year() == 2 and village.season() == :winter
  expect village.record == [
    Entry {
      year: 1,
      weather: :usual,
      harvest: 48,
      pool_percent: 99,
      families: 11,
      arrivals: 1,
      groves_lost: 0,
      turns_pumped: 4 * 3 * 48,
      salt_in_fields: 4 * 3 * 48 * 2,
    },
  ]
  expect village.store == 80 - 8 + 48 + 19 - 60
}

test "the record gives each year its own pumping, and the groves that died in it" {
  var village = Village.new(1)
  pass_years(edit village, 1)
  for _ in 0..3 {
    for plot in first_groves[..3] { _ = village.order(plot, :less) }
  }

  pass_years(edit village, 4)
  expect village.record.map(entry => entry.turns_pumped) == [576, 144, 144, 144, 144]
  expect village.record.map(entry => entry.groves_lost) == [0, 0, 3, 0, 0]
  expect village.record.map(entry => entry.year) == [1, 2, 3, 4, 5]
  expect village.oasis.sites.count(site => site == :dead_palms) == 3
}

test "orders are paid for from the store, down to the last basket" {
  var village = Village.new(1)
  for column in 1..=10 { expect village.order(Plot { column, row: 2 }, :plant) == 8 }
  expect village.store == 0 and village.oasis.groves().size == 14
  expect village.order(Plot { column: 11, row: 2 }, :plant) fails Refusal.too_dear
  expect village.order(Plot { column: 1, row: 2 }, :more) == 0
}

test "every grove can be given the same turns" {
  var village = Village.new(1)
  village.set_all_turns(5)
  expect village.oasis.groves().map(((_, palms)) => palms.turns) == [5, 5, 5, 5]
}

test "a change of turns doesn't make palms forget their thirst" {
  var village = Village.new(1)
  village.set_all_turns(0)
  pass_seasons(edit village, 6)
  before = village

  village.set_all_turns(2)
  village.set_all_turns(0)
  _ = village.order(first_groves[0], :more)
  _ = village.order(first_groves[0], :less)
  expect village == before
}

test "time stops at the end of the term" {
  var village = Village.new(1)
  pass_years(edit village, 39)
  expect not village.is_over()
  pass_years(edit village, 5)
  expect village.is_over() and village.record.size == 40
}

test "the game ends when the last family leaves, and not before" {
  var village = Village { seed: 1, oasis: helpers.drained_oasis(), store: 0, families: 2 }
  pass_years(edit village, 1)
  expect village.families == 1 and not village.is_over()
  pass_years(edit village, 1)
  expect village.families == 0 and village.is_over()

  ended = village
  pass_years(edit village, 1)
  expect village == ended and village.record.map(entry => entry.arrivals) == [-1, -1]
}

test "more linked groves than a season has weeks still take turns at the saltier well" {
  (fresh, brackish) = (Plot { column: 6, row: 5 }, Plot { column: 7, row: 5 })
  var place = Oasis.new()
  place.set_site(fresh, :well(Well { bottom: well.brackish_level }))
  place.set_site(brackish, :well(Well { bottom: 0 }))
  fields = land.plots.filter(
    plot => place.site(plot) is :bare and well.reaches(fresh, plot) and well.reaches(brackish, plot)
  )
  for plot in fields.first_items(13) { place.set_site(plot, :grove(Grove.new(10))) }

  // The wells give 20 and 19 turns a week, and in 13 seasons each grove is first 12 times.
  var village = Village { seed: 1, oasis: place }
  pass_seasons(edit village, 13)
  expect village.oasis.groves().map(((plot, _)) => village.oasis.soil(plot).salt_received)
    == List.filled(13, Size(12 * (20 * 2 + 19 * 7)))
}

test "each year's weather reaches the hills and the fields" {
  var village = Village.new(1), inflows = List<Int>(), losses = List<Int>()
  village.set_all_turns(4)
  for _ in 0..7 {
    before = village.oasis
    pass_years(edit village, 1)
    inflows.push(village.oasis.aquifer.received - before.aquifer.received)
    losses.push(
      village.oasis.soil(first_groves[0]).water_evaporated
        - before.soil(first_groves[0]).water_evaporated
    )
  }

  expect village.record.map(entry => entry.weather)
    == [:usual, :dry, :dry, :dry, :usual, :usual, :wet]
  expect inflows[1] < inflows[0] * 3 / 4 and inflows[6] > inflows[0] * 5 / 4
  expect losses[0] == 12 * (48 + 96 + 144 + 96) and losses[1] == 12 * (55 + 110 + 165 + 110)
}

test "a forecast keeps this year's weather, and then has usual years or five dry ones" {
  (has_drought, next) = each((false, Weather.usual), (true, Weather.dry))
  var village = Village.new(1)
  pass_years(edit village, 6)
  pass_seasons(edit village, each(0, 3))

  var future = village.with_forecast(has_drought)
  pass_years(edit future, 8)
  expect future.record[6..].map(entry => entry.weather)
    == [:wet, next, next, next, next, next, :usual, :usual]
}

test "whatever is ordered, fields get whole turns, and only from wells in reach" (
  seed: Int,
  steps: List<Step>,
) {
  var village = Village.new(seed)
  for step in steps {
    before = village.oasis
    follow(edit village, step)
    if step != :wait { continue }
    for plot in land.plots {
      water = village.oasis.soil(plot).water_received - before.soil(plot).water_received
      allowed = if before.site(plot) is :grove(palms) { palms.turns } else { 0 }
      expect water % well.turn_water == 0 and water <= allowed * 12 * well.turn_water
      expect water == 0 or before.wells().any(((from, _)) => well.reaches(from, plot))
    }
  }
}

test "autumn alone ends a year, with the harvest and then the standing orders" {
  var village = helpers.crowded_village()
  for plot in helpers.neighbors { _ = village.order(plot, :keep_deep) }
  for _ in 0..3 { expect village.pass_season() is none }

  var by_hand = copy village
  ended = village.pass_season() else panic("it was autumn")
  pass_season_without_upkeep(edit by_hand)
  expect ended.harvested == by_hand and ended.entry == by_hand.record[3]

  helpers.deepen_by_hand(edit by_hand, (_, _) => true)
  expect village == by_hand and ended.tally == Tally { deepened: 4 }
}

// These tests of standing orders are here since only this module can make up a village.

fn kept_well(bottom: Int) -> Site { :well(Well { bottom, is_kept_deep: true }) }

test "a standing order at the bedrock, or too dear, is passed over for a later one" {
  // With the gravel farmed too, some of the water is pumped right down to the bedrock.
  var place = helpers.drained_oasis([:gravel, :silt], :dry)
  low = plots.filter(plot => plot.terrain().full_crop > 0 and place.aquifer.level(plot) < 1000)
  (spent, dear, cheap) = (low[0], low[1], low[2])
  place.set_site(spent, kept_well(0))
  place.set_site(dear, kept_well(5000))
  place.set_site(cheap, kept_well(500))
  var village = Village { seed: 1, oasis: place, store: each(4, 7) }
  expect upkeep.keep_wells_deep(edit village) == Tally { deepened: 1, passed_over: 2 }
  expect village.store < 4
  expect [spent, dear, cheap].map(plot => village.oasis.site(plot))
    == [kept_well(0), kept_well(5000), kept_well(0)]
}

test "a standing order digs only under a meter of water, with a share, and while there's a village" {
  (water, share, families, count) =
    each((999, 2, 1, 1), (-500, 2, 1, 1), (1000, 2, 1, 0), (999, 0, 1, 0), (999, 2, 0, 0))
  var place = Oasis.new()
  bottom = place.aquifer.level(first_well) - water
  place.set_site(first_well, :well(Well { bottom, share, is_kept_deep: true }))
  var village = Village { seed: 1, oasis: place, families }
  expect upkeep.keep_wells_deep(edit village) == Tally { deepened: count }
  expect village.store == 80 - 8 * count
}

test "the outlook deepens a well that stays dry once a year, with a standing order or its own" {
  (is_kept_deep, deepens) = each((true, false), (true, true), (false, true))
  var place = helpers.drained_oasis()
  place.set_site(first_well, :well(Well { bottom: 20_000, is_kept_deep }))
  harvests =
    Outlook(Village { seed: 1, oasis: place, store: 400 }, Assumptions { deepens }).harvests
  expect harvests[..3].map(future => future.oasis.wells()[0].1.bottom) == [20_000, 18_000, 16_000]
}

test "the outlook pays for standing orders before its own deepening" {
  var place = helpers.drained_oasis()
  place.set_site(Plot { column: 11, row: 5 }, :well(Well { bottom: 20_000 }))
  place.set_site(first_well, kept_well(20_000))
  village = Village { seed: 1, oasis: place, store: 15, families: 1 }
  harvests = Outlook(village, Assumptions { deepens: true }).harvests
  expect 8 <= harvests[0].store < 16
  expect helpers.deepened(harvests[0], harvests[1]) == [first_well]
}
