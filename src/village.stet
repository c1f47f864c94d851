// A whole game: the oasis, the people who live on it, the calendar and the record.
import ./climate { Forecast, Season, Weather, weeks_per_season }
import ./economy
import ./grove { Grove, Turns }
import ./land { Plot, plots }
import ./oasis { Oasis, Site, crop_at, dies_at_harvest, fields_keep_salt }
import ./orders { Order, Refusal }
import ./soil { Percent }
import ./upkeep { Tally }
import ./well { Well }

part proofs/village

// The player keeps the water for this many years.
pub const term_years = 40

pub const first_well = Plot { column: 11, row: 6 }

const first_groves = [
  Plot { column: 12, row: 5 },
  Plot { column: 12, row: 6 },
  Plot { column: 12, row: 7 },
  Plot { column: 13, row: 6 },
]

// One year in the village record, as it stood after the harvest.
pub data Entry {
  year: Size,
  weather: Weather,
  harvest: Size,
  pool_percent: Size,
  families: Size,
  // This is negative if families left.
  arrivals: Int,
  groves_lost: Size,
  turns_pumped: Size,
  salt_in_fields: Size,
}

// How a year ended.
pub data YearEnd {
  entry: Entry,
  // The village just after the harvest, before its standing orders were carried out.
  harvested: Village,
  // What came of those.
  tally: Tally,
}

pub type Village {
  pub readonly seed: Int,
  // A village in the outlook takes its weather from this, and not from a seed.
  pub readonly forecast: Forecast? = none,
  pub readonly oasis: Oasis,
  pub readonly store: Size = 80,
  pub readonly families: Size = 10,
  pub readonly seasons_passed: Size = 0,
  pub readonly record: List<Entry> = [],
}
  // Between harvests, nothing wins back a crop that's lost to thirst.
  claim every method {
    if @record.size == old @record.size {
      every plot in plots { keeps_loss(old self, self, plot) }
    }
  }

pub fn Village.new(seed: Int) -> Village {
  var place = Oasis.new()
  place.set_site(first_well, :well(Well { bottom: first_well.ground() - 4 * land.meter }))
  for plot in first_groves { place.set_site(plot, :grove(Grove.new(years_old: 12))) }
  Village { seed, oasis: place }
}

pub fn Village.years_passed(self) -> Size { @seasons_passed / 4 }
pub fn Village.year(self) -> Size { @years_passed() + 1 }

// The season that's about to pass. A year runs from winter to the harvest at the end of autumn.
pub fn Village.season(self) -> Season { Season.all[@seasons_passed % 4] }

// The year of the first harvest at which palms that are planted now will be old enough to bear.
pub fn Village.first_crop_year(self) -> Size {
  // Only palms that are planted in winter are a whole year old at this year's harvest.
  year_old_in = if @season() == :winter { @year() } else { @year() + 1 }
  year_old_in + grove.bearing_age - 1
}

pub fn Village.weather(self) -> Weather {
  match @forecast {
    some(assumed) => assumed.weather_in(@year())
    none => climate.weather(@seed, @year())
  }
}

// Returns the village as it stands, but with assumed weather after this year. Its seed is left
// behind, so that nothing that's worked out from it can give the real weather away.
pub fn Village.with_forecast(self, has_drought: Bool) -> Village {
  claim stand_alike(result, self) and result.weather() == @weather()

  // Later years are usual, but for the five after this one in a drought.
  claim result.forecast is some(assumed) and every year: Size {
    if year > @year() {
      assumed.weather_in(year) == if has_drought and year <= @year() + 5 { :dry } else { :usual }
    }
  }

  forecast = Forecast { year: @year(), weather: @weather(), has_drought }
  Village { ..self, seed: 0, forecast }
}

pub fn Village.is_over(self) -> Bool {
  // Play ends after forty years, or early if the last family leaves.
  claim result == (@seasons_passed >= 160 or @families == 0)

  @families == 0 or @year() > term_years
}

// Returns how much of a grove's coming harvest is lost for good, even if it lacks nothing from now.
pub fn Village.lost_to_thirst(self, palms: Grove) -> Percent {
  palms.thirst_damage(to_come: climate.thirst_until_harvest(@season(), @weather()))
}

// Carries out an order, and returns what it cost.
pub fn Village.order(edit self, plot: Plot, order: Order) -> Size {
  claim if fails { identical(self, old self) }
  claim if succeeds { result <= old @store and @store == old @store - result }

  // An order that has a plan is carried out whenever the store can pay for it.
  claim if orders.plan(old @oasis, plot, order) returns planned {
    succeeds == (planned.cost <= old @store)
      and if succeeds { result == planned.cost and @oasis.site(plot) == planned.site }
  } else {
    fails
  }

  claim every at, site in old @oasis.sites { at == plot.index() or @oasis.sites[at] == site }
  claim identical(self, Village { ..old self, oasis: @oasis, store: @store })

  // No order gets rid of salt, or finds new water.
  claim @oasis.soils == old @oasis.soils and identical(@oasis.aquifer, old @oasis.aquifer)

  plan = orders.plan(@oasis, plot, order)
  if plan.cost > @store { fail Refusal.too_dear }
  @store -= plan.cost
  @oasis.set_site(plot, plan.site)
  plan.cost
}

pub fn Village.set_all_turns(edit self, turns: Turns) {
  claim every at, site in old @oasis.sites { has_set_turns(site, @oasis.sites[at], turns) }
  claim @oasis.soils == old @oasis.soils and identical(@oasis.aquifer, old @oasis.aquifer)
  claim identical(self, Village { ..old self, oasis: @oasis })

  proof land.plots_are_in_order()
  for done, plot in plots {
    invariant every at, site in old @oasis.sites {
      if at < done {
        has_set_turns(site, @oasis.sites[at], turns)
      } else {
        @oasis.sites[at] == site
      }
    }

    if @oasis.site(plot) is :grove(palms) { @oasis.set_site(plot, :grove(palms.with_turns(turns))) }
  }
}

// This is the only way to pass time. Autumn ends with the harvest and then the standing orders, and
// any other season returns none. It does nothing once the game is over.
pub fn Village.pass_season(edit self) -> YearEnd? {
  // It passes one season, of which farm_season's claims say more, and no other weeks or harvest.
  claim Village.farm_season.calls.size == 1
  claim before Village.farm_season(start) { identical(start, old self) }
  claim Oasis.pass_week.calls.size == if (old self).is_over() { 0 } else { 12 }
  claim Oasis.harvest.calls.size == Int(result is not none)
  claim if result is none {
    (@store, @families, @record) == old (@store, @families, @record) and Oasis.set_site never called
  }

  claim fields_keep_salt(old @oasis.soils, @oasis.soils)
  claim if (old self).is_over() {
    identical(self, old self)
  } else {
    @seasons_passed == old @seasons_passed + 1 and @seed == old @seed and @forecast == old @forecast
  }

  // Standing orders are carried out once after each harvest, and at no other time.
  claim (result is not none) == (not (old self).is_over() and old @seasons_passed % 4 == 3)
  claim upkeep.keep_wells_deep.calls.size == Int(result is not none)
  claim before upkeep.keep_wells_deep(_) { Village.farm_season returned _ }
  claim if result is some(ended) {
    upkeep.has_kept_up(ended.harvested, self, kept_deep: true) and @record.last() == ended.entry
  }

  year = @year()
  @farm_season()
  if @year() == year { return none }

  entry = @record.last() else panic("every harvest is recorded")
  harvested = self
  tally = upkeep.keep_wells_deep(edit self)
  YearEnd { entry, harvested, tally }
}

// Passes a season's weeks, and closes the year after autumn's.
fn Village.farm_season(edit self) {
  claim fields_keep_salt(old @oasis.soils, @oasis.soils)

  claim if (old self).is_over() {
    identical(self, old self)
  } else {
    @seasons_passed == old @seasons_passed + 1
      and @seed == old @seed
      and @forecast == old @forecast
      and Oasis.pass_week.calls.size == 12
  }

  // Weeks are numbered from the start of the game, and have the season and weather of their date.
  claim before Oasis.pass_week(_, week, season, weather) {
    week == 12 * old @seasons_passed + Oasis.pass_week.calls.size
      and Int(season) == week / 12 % 4
      and weather == match old @forecast {
        some(assumed) => assumed.weather_in(week / 48 + 1)
        none => climate.weather(old @seed, week / 48 + 1)
      }
  }

  // The year is reckoned once, after the last week of autumn. Until then nobody eats or leaves.
  claim Village.close_year.calls.size
    == Int(not (old self).is_over() and old @seasons_passed % 4 == 3)
  claim before Village.close_year(_) { Oasis.pass_week.calls.size == 12 }
  claim if old @seasons_passed % 4 != 3 {
    @store == old @store and @families == old @families and @record == old @record
  }

  // Nothing but the weeks and that one harvest touches what stands on the plots.
  claim Oasis.harvest.calls.size == Village.close_year.calls.size
  claim Oasis.set_site never called

  // The harvest bears out what was shown as lost to thirst before autumn.
  claim before Village.close_year(ripe) {
    every plot in plots { pays_loss(old self, ripe.oasis, plot) }
  }

  if @is_over() { return }
  for week in 0..weeks_per_season {
    invariant have_thirsted(old self, @oasis, week)

    @oasis.pass_week(@seasons_passed * weeks_per_season + week, @season(), @weather())
  }

  if @season() == :autumn {
    proof autumn_pays_losses(old self, @oasis)
    @close_year()
  }

  @seasons_passed += 1
  proof season_keeps_losses(old self, self)
}

fn Village.close_year(edit self) {
  claim @oasis.soils == old @oasis.soils and identical(@oasis.aquifer, old @oasis.aquifer)
  claim every plot in plots { oasis.is_harvested(old @oasis, @oasis, plot) }

  // The record gains an entry, which is true of the year that has just ended.
  claim @record.size == old @record.size + 1 and (old @record).is_prefix_of(@record)
  claim @record.last() is some(entry)
    and is_true_entry(entry, old self, self)
    and entry.weather == (old self).weather()
    and entry.pool_percent == @oasis.aquifer.pool_percent()

  // Each entry has just its own year's pumping, so together they have all of it.
  claim @record.sum(entry => entry.turns_pumped) == @oasis.aquifer.pumped / well.turn_water

  // The year's income is its harvest and its tolls.
  claim @record.last() is some(entry)
    and economy.Reckoning { store: @store, families: @families } == economy.reckon(
      old @store,
      old @families,
      entry.harvest + economy.tolls(entry.pool_percent),
    )

  harvest = @oasis.harvest()
  pool_percent = @oasis.aquifer.pool_percent()
  after = economy.reckon(@store, @families, harvest.baskets + economy.tolls(pool_percent))
  pumped_before = @record.sum(entry => entry.turns_pumped)
  @record.push(Entry {
    year: @year(),
    weather: @weather(),
    harvest: harvest.baskets,
    pool_percent,
    families: after.families,
    arrivals: after.families - @families,
    groves_lost: harvest.groves_lost,
    turns_pumped: @oasis.aquifer.pumped / well.turn_water - pumped_before,
    salt_in_fields: @oasis.soils.sum(field => field.salt),
  })

  @store = after.store
  @families = after.families
}

// Says that two villages differ at most in where their weather comes from.
pub spec fn stand_alike(one: Village, other: Village) -> Bool {
  identical(one, Village { ..other, seed: one.seed, forecast: one.forecast })
}

// Says that two villages differ at most in their stores, and in what stands on their plots.
pub spec fn differs_only_in_works(one: Village, other: Village) -> Bool {
  identical(one, Village { ..other, oasis: one.oasis, store: one.store })
    and one.oasis.soils == other.oasis.soils
    and identical(one.oasis.aquifer, other.oasis.aquifer)
}

spec fn has_set_turns(before: Site, after: Site, turns: Turns) -> Bool {
  if before is :grove(palms) { after == :grove(palms.with_turns(turns)) } else { after == before }
}

// Says that each grove still stands, and has wanted this many weeks more of the season's water.
spec fn have_thirsted(before: Village, after: Oasis, weeks: Int) -> Bool {
  every at, site in before.oasis.sites {
    if site is :grove(was) {
      after.sites[at] is :grove(now)
        and grove.has_thirsted(was, now, weeks * climate.thirst(before.season(), before.weather()))
    }
  }
}

// Says that a grove that stood on a plot at both times has lost no less by the second.
spec fn keeps_loss(before: Village, after: Village, plot: Plot) -> Bool {
  :grove(was) = before.oasis.site(plot) else return true
  :grove(now) = after.oasis.site(plot) else return true
  grove.is_lost_for_good(was, before.lost_to_thirst(was), now, after.lost_to_thirst(now))
}

// Says the same of what thirst costs it when `ripe` is harvested.
spec fn pays_loss(before: Village, ripe: Oasis, plot: Plot) -> Bool {
  :grove(was) = before.oasis.site(plot) else return true
  ripe.site(plot) is :grove(now)
    and grove.is_lost_for_good(was, before.lost_to_thirst(was), now, now.thirst_damage())
}

spec fn is_true_entry(entry: Entry, before: Village, after: Village) -> Bool {
  entry.year == before.seasons_passed / 4 + 1
    and entry.harvest == plots.sum(plot => crop_at(before.oasis, plot))
    and entry.groves_lost == plots.count(plot => dies_at_harvest(before.oasis, plot))
    and entry.families == after.families
    and entry.arrivals == after.families - before.families
    and entry.salt_in_fields == after.oasis.soils.sum(field => field.salt)
}
