// The wells and the fields, and the water's way from the one to the other.
import ./aquifer { Aquifer }
import ./climate { Season, Weather }
import ./grove { Grove }
import ./land { Plot, plot_count, plots }
import ./rota { Request, Turn, place_in, turns_from, turns_to }
import ./soil { Soil, keeps_salt_unless_drained }
import ./well { Well, salt_in_turn, turn_water }

part proofs/oasis

// Salt is worth a warning once it costs a grove about a basket.
const noticeable_damage = 5

// What stands on a plot.
pub type Site = bare | well(Well) | grove(Grove) | dead_palms

pub type Oasis {
  pub readonly aquifer: Aquifer,
  // These have an item for each plot. The soil is apart from the site since it outlasts any grove.
  pub readonly soils: List<Soil>,
  pub readonly sites: List<Site>,
}
  claim @soils.size == plot_count and @sites.size == plot_count
  // All the water that's pumped reaches a field, and fields get no other.
  claim @soils.sum(soil => soil.water_received) == @aquifer.pumped

pub data Harvest { baskets: Size = 0, groves_lost: Size = 0 }

// Says that between two times, salt has left a field only if water has drained from that field.
pub spec fn fields_keep_salt(before: [Soil], after: [Soil]) -> Bool {
  before.size == after.size
    and every at in 0..before.size { keeps_salt_unless_drained(before[at], after[at]) }
}

pub fn Oasis.new() -> Oasis {
  Oasis {
    aquifer: aquifer.untouched,
    soils: List.filled(plot_count, Soil.new()),
    sites: List.filled(plot_count, Site.bare),
  }
}

pub fn Oasis.site(self, plot: Plot) -> Site { @sites[plot.index()] }
pub fn Oasis.soil(self, plot: Plot) -> Soil { @soils[plot.index()] }

pub fn Oasis.set_site(edit self, plot: Plot, site: Site) { @sites[plot.index()] = site }

pub fn Oasis.wells(self) -> List<(Plot, Well)> {
  claim lists_wells(result, @sites)

  proof keeps_plot_order(
    plot => if @site(plot) is :well(found) { (plot, found) } else { none },
    plot_count,
  )
  proof land.plots_are_in_order()
  plots.filter_map(plot => if @site(plot) is :well(found) { (plot, found) } else { none })
}

pub fn Oasis.groves(self) -> List<(Plot, Grove)> {
  claim lists_groves(result, @sites)

  proof keeps_plot_order(
    plot => if @site(plot) is :grove(found) { (plot, found) } else { none },
    plot_count,
  )
  proof land.plots_are_in_order()
  plots.filter_map(plot => if @site(plot) is :grove(found) { (plot, found) } else { none })
}

// These go from north to south, and then west to east.
pub fn Oasis.low_or_dry_wells(self) -> List<(Plot, Well)> {
  claim is_in_plot_order(result)
  claim every (plot, shaft) in result {
    @site(plot) == :well(shaft) and @aquifer.level(plot) - shaft.bottom < 1000
  }

  claim every plot in plots {
    if @site(plot) is :well(shaft) and @aquifer.level(plot) - shaft.bottom < 1000 {
      result.has((plot, shaft))
    }
  }

  @wells().filter(((plot, shaft)) => shaft.condition(@aquifer.level(plot)) != :sound)
}

pub fn Oasis.groves_hurt_by_salt(self) -> Size {
  @groves().count(((plot, _)) => @soil(plot).salt_damage() >= noticeable_damage)
}

pub fn Oasis.pass_week(edit self, week: Size, season: Season, weather: Weather) {
  claim fields_keep_salt(old @soils, @soils)

  // The wells are pumped, and then the groundwater moves, fed by the hills of this year's weather.
  claim any pumped: List<Int> {
    is_pumped_down(old @aquifer.levels, pumped, @sites)
      and aquifer.is_week_later(pumped, @aquifer.levels, weather.hill_level)
  }

  // A well gives whole turns, and no more than its share or than stands above its bottom.
  claim every at, site in old @sites {
    if site is :well(before) {
      @sites[at] is :well(after)
        and after.bottom == before.bottom
        and after.share == before.share
        and after.is_kept_deep == before.is_kept_deep
        and after.last_turns <= before.share
        and after.last_turns * turn_water <= max((old @aquifer.levels)[at] - before.bottom, 0)
    }
  }

  // Only groves get water or salt. Each gets the turns that it shows, and no more than it asks for.
  claim every at, site in old @sites {
    if site is :grove(before) {
      @sites[at] is :grove(after)
        and after.last_turns is some(got)
        and got <= before.turns
        and after.turns == before.turns
        and @soils[at].water_received == (old @soils)[at].water_received + got * turn_water
    } else {
      @soils[at].water_received == (old @soils)[at].water_received
        and @soils[at].salt_received == (old @soils)[at].salt_received
    }
  }

  // Bare ground and dead palms stay as they are.
  claim every at, site in old @sites {
    if site is :bare | :dead_palms { @sites[at] == site }
  }

  // A grove is marked as short just when it got fewer than it asked for.
  claim every site in @sites {
    if site is :grove(palms) { palms.is_short() == (palms.last_turns != Size(palms.turns)) }
  }

  // The season and the weather decide how much of its water a field loses.
  claim every at, field in old @soils {
    @soils[at].water_evaporated - field.water_evaporated == min(
      climate.thirst(season, weather),
      field.moisture + @soils[at].water_received - field.water_received,
    )
  }

  // A field drains only what it can't hold after that.
  claim every at, field in @soils {
    field.moisture <= soil.capacity
      and (field.water_drained == (old @soils)[at].water_drained or field.moisture == soil.capacity)
  }

  // Palms go short by just the part of that thirst that their field couldn't meet.
  claim every at, site in old @sites {
    if site is :grove(before) {
      @sites[at] is :grove(after)
        and grove.has_lived_week(
          before,
          after,
          climate.thirst(season, weather),
          @soils[at].water_evaporated - (old @soils)[at].water_evaporated,
        )
    }
  }

  // The rota is dealt for the real wells and groves, and the fields get just what it gives them.
  claim rota.deal.calls.size == 1
  claim every rota.deal(supplies, salinities, requests, _, rota_week) returned dealt {
    rota_week == week
      and describes_salt(salinities, requests, old self, (old self).wells(), (old self).groves())
      and has_followed(
        dealt,
        supplies,
        requests,
        old self,
        self,
        (old self).wells(),
        (old self).groves(),
      )
  }

  // Groves that draw on the same wells go short together.
  claim every one in plots {
    every other in plots { is_fair_week(old self, self, one, other) }
  }

  turns = @water_groves(week)
  spec watered = self
  thirst = climate.thirst(season, weather)
  for at in 0..plot_count {
    // Each plot dries by itself, and none of them touches the groundwater.
    invariant identical(@aquifer, watered.aquifer)

    // The plots that are still to come are as the watering left them.
    invariant every each in at..plot_count {
      @soils[each] == watered.soils[each] and @sites[each] == watered.sites[each]
    }

    invariant every each in 0..at {
      has_dried(watered.soils[each], @soils[each], thirst)
        and has_noted(
          watered.sites[each],
          @sites[each],
          turns[each],
          thirst,
          min(thirst, watered.soils[each].moisture),
        )
    }

    drunk = @soils[at].evaporate(thirst)
    @soils[at].drain()

    // Without this step, the proof of the invariant needs a long search.
    prove has_dried(watered.soils[at], @soils[at], thirst)
    if edit @sites[at] is :grove(palms) { palms.live_week(turns[at], thirst, drunk) }
    if edit @sites[at] is :well(source) { source.last_turns = turns[at] }
  }

  prove is_pumped_down(old @aquifer.levels, watered.aquifer.levels, @sites)
  @aquifer.pass_week(weather.hill_level)
}

// Carries out a week's rota. Returns how many turns each plot gave or received.
fn Oasis.water_groves(edit self, week: Size) -> List<Size> {
  claim fields_keep_salt(old @soils, @soils) and has_carried(old self, self, result)
  claim is_only_requeued(old @sites, @sites)
  claim every at, site in old @sites {
    match site {
      :well(source) => result[at] <= source.supply((old @aquifer.levels)[at])
      :grove(palms) => result[at] <= palms.turns
      :bare | :dead_palms => true
    }
  }

  claim rota.deal.calls.size == 1
  claim every rota.deal(supplies, salinities, requests, _, rota_week) returned dealt {
    rota_week == week
      and describes_salt(salinities, requests, old self, (old self).wells(), (old self).groves())
      and has_followed(
        dealt,
        supplies,
        requests,
        old self,
        self,
        (old self).wells(),
        (old self).groves(),
      )
  }

  claim every one in plots {
    every other in plots { is_fair_week(old self, self, one, other) }
  }

  wells = @wells()
  groves = @groves()
  supplies = wells.map(((plot, source)) => source.supply(@aquifer.level(plot)))
  salinities = wells.map(((_, source)) => source.salinity())
  requests = groves.map(((plot, palms)) => Request {
    turns: palms.turns,
    wells: wells_in_reach(wells, plot),
    salt: @soil(plot).salt,
  })

  var queue = queue_of(groves)
  spec first_queue = queue
  dealt = rota.deal(supplies, salinities, requests, edit queue, week)
  turns = @carry_turns(dealt, wells, groves)
  @keep_queue(queue, groves)
  proof week_is_fair(old self, self, dealt, supplies, requests, wells, groves, first_queue, queue)
  turns
}

fn queue_of(groves: [(Plot, Grove)]) -> List<Size> {
  claim rota.lists_each_once(result, groves.size)
  claim is_in_queue_order(result, groves)

  var queue = List.filled_by(groves.size, at => Size(at))
  queue.sort_by(at => groves[at].1.queue_place)
  proof rota.places_are_distinct(queue, groves.size)
  queue
}

fn Oasis.keep_queue(edit self, queue: [Size], groves: [(Plot, Grove)]) {
  proved require lists_groves(groves, @sites), rota.lists_each_once(queue, groves.size)
  claim is_only_requeued(old @sites, @sites)
  claim every at, (plot, _) in groves {
    @site(plot) is :grove(palms) and palms.queue_place == place_in(queue, at) + 1
  }

  claim @soils == old @soils and identical(@aquifer, old @aquifer)

  for place, at in queue {
    invariant is_only_requeued(old @sites, @sites)
    invariant every each, (plot, _) in groves {
      place_in(queue, each) >= place
        or (@site(plot) is :grove(palms) and palms.queue_place == place_in(queue, each) + 1)
    }

    (plot, _) = groves[at]
    if edit @sites[plot.index()] is :grove(palms) { palms.queue_place = place + 1 }
  }
}

fn wells_in_reach(wells: [(Plot, Well)], field: Plot) -> List<Size> {
  claim every at in result { at < wells.size }
  claim every at, (plot, _) in wells { result.has(at) == well.reaches(plot, field) }

  var found = List<Size>()
  for at, (plot, _) in wells {
    invariant every each in found { each < at }

    if well.reaches(plot, field) { found.push(at) }
  }

  found
}

// Returns how many turns each plot gave or received.
fn Oasis.carry_turns(
  edit self,
  dealt: [Turn],
  wells: [(Plot, Well)],
  groves: [(Plot, Grove)],
) -> List<Size> {
  proved require lists_wells(wells, @sites), lists_groves(groves, @sites)
  proved require every turn in dealt {
    turn.well < wells.size
      and turn.grove < groves.size
      and well.reaches(wells[turn.well].0, groves[turn.grove].0)
  }

  proved require every at, (plot, source) in wells {
    turns_from(dealt, at) <= source.supply(@aquifer.level(plot))
  }

  claim @sites == old @sites and fields_keep_salt(old @soils, @soils)
  claim has_carried(old self, self, result)
  claim every at, (plot, _) in wells { result[plot.index()] == turns_from(dealt, at) }
  claim every at, (plot, _) in groves { result[plot.index()] == turns_to(dealt, at) }
  claim every at, (plot, _) in groves {
    @soil(plot).salt_received
      == (old self).soil(plot).salt_received + salt_brought(dealt, wells, at)
  }

  var turns = List.filled(plot_count, Size(0))
  for done, turn in dealt {
    invariant @sites == old @sites and fields_keep_salt(old @soils, @soils)
    invariant has_carried(old self, self, turns)
    invariant every at, (plot, _) in wells { turns[plot.index()] == turns_from(dealt[..done], at) }
    invariant every at, (plot, _) in groves { turns[plot.index()] == turns_to(dealt[..done], at) }
    invariant every at, (plot, _) in groves {
      @soil(plot).salt_received
        == (old self).soil(plot).salt_received + salt_brought(dealt[..done], wells, at)
    }

    (from, source) = wells[turn.well]
    (to, _) = groves[turn.grove]
    prove turns_from(dealt[..done], turn.well) < turns_from(dealt, turn.well)
    prove every at, (plot, _) in wells {
      (plot.index() == from.index()) == (at == turn.well) and plot.index() != to.index()
    }

    prove every at, (plot, _) in groves {
      (plot.index() == to.index()) == (at == turn.grove) and plot.index() != from.index()
    }

    @carry_turn(from, source, to)
    turns[from.index()] += 1
    turns[to.index()] += 1
  }

  turns
}

// This is the only way that water or salt gets into a field.
fn Oasis.carry_turn(edit self, from: Plot, source: Well, to: Plot) {
  // A turn goes from the well that's really there to a grove in its reach.
  proved require @site(from) == :well(source), @site(to) is :grove(_), well.reaches(from, to)

  // A whole turn brings the salt of that well. No other field gets anything.
  claim if (old @aquifer).level(from) >= source.bottom + turn_water {
    @soil(to).salt == (old self).soil(to).salt + salt_in_turn(source.bottom)
      and @soil(to).water_received == (old self).soil(to).water_received + turn_water
  }

  claim every at in 0..plot_count { at == to.index() or @soils[at] == (old @soils)[at] }

  // A well whose bottom is above the water brings a field nothing.
  claim if (old @aquifer).level(from) <= source.bottom { @soils == old @soils }
  claim fields_keep_salt(old @soils, @soils)

  water = @aquifer.pump(from, source.bottom, turn_water)
  @soils[to.index()].irrigate(water, water * source.salinity() / turn_water)
}

pub fn Oasis.harvest(edit self) -> Harvest {
  claim @soils == old @soils and identical(@aquifer, old @aquifer)
  claim result.baskets == plots.sum(plot => crop_at(old self, plot))
  claim result.groves_lost == plots.count(plot => dies_at_harvest(old self, plot))

  // A grove that lives keeps its turns and its place in the queue, and nothing else is touched.
  claim every plot in plots { is_harvested(old self, self, plot) }

  proof land.plots_are_in_order()
  var harvest = Harvest {}
  for done, plot in plots {
    invariant harvest.baskets == plots[..done].sum(each => crop_at(old self, each))
    invariant harvest.groves_lost == plots[..done].count(each => dies_at_harvest(old self, each))

    // The plots so far are harvested, and the rest are untouched.
    invariant every at in 0..done { is_harvested(old self, self, plots[at]) }
    invariant every at in done..plot_count { @sites[at] == (old @sites)[at] }

    salt_damage = @soil(plot).salt_damage()
    edit site = @sites[plot.index()]
    if edit site is :grove(palms) {
      harvest.baskets += palms.harvest(plot.terrain().full_crop, salt_damage)
    }

    if site is :grove(palms) and palms.is_dead() {
      site = :dead_palms
      harvest.groves_lost += 1
    }
  }

  harvest
}

// The rest of this file defines the terms that the claims use.

// Says that these are all the wells that there are, each listed once and in the order of the plots.
spec fn lists_wells(wells: [(Plot, Well)], sites: [Site]) -> Bool {
  is_in_plot_order(wells)
    and (every (plot, shaft) in wells {
      sites.get(plot.index()) is some(:well(found)) and found == shaft
    })
    and every at, site in sites {
      site is not :well(_) or any (plot, _) in wells { plot.index() == at }
    }
}

spec fn lists_groves(groves: [(Plot, Grove)], sites: [Site]) -> Bool {
  is_in_plot_order(groves)
    and (every (plot, palms) in groves {
      sites.get(plot.index()) is some(:grove(found)) and found == palms
    })
    and every at, site in sites {
      site is not :grove(_) or any (plot, _) in groves { plot.index() == at }
    }
}

spec fn is_in_plot_order<T: Exact>(items: [(Plot, T)]) -> Bool {
  every later in 0..items.size {
    every at in 0..later { items[at].0.index() < items[later].0.index() }
  }
}

// The salt that a rota brings to a grove, by the depth of the well that gives each of its turns.
spec fn salt_brought(dealt: [Turn], wells: [(Plot, Well)], grove: Int) -> Int {
  dealt.sum(turn => if turn.grove == grove and wells.get(turn.well) is some((_, source)) {
    salt_in_turn(source.bottom)
  } else {
    0
  })
}

// Says that each well has lifted its `turns`, each grove has had its own, and no other water has
// moved.
spec fn has_carried(before: Oasis, after: Oasis, turns: [Size]) -> Bool {
  turns.size == plot_count and every at in 0..plot_count {
    lifted = if before.sites[at] is :well(_) { turns[at] * turn_water } else { 0 }
    given = if before.sites[at] is :grove(_) { turns[at] * turn_water } else { 0 }
    after.aquifer.levels[at] == before.aquifer.levels[at] - lifted
      and after.soils[at].water_received == before.soils[at].water_received + given
      and after.soils[at].moisture == before.soils[at].moisture + given
      and (given > 0 or after.soils[at] == before.soils[at])
  }
}

// Says that nothing has changed but the groves' places in the queue.
spec fn is_only_requeued(before: [Site], after: [Site]) -> Bool {
  before.size == after.size and every at, site in before {
    if site is :grove(was) {
      after[at] is :grove(now) and grove.differs_only_in_queue(was, now)
    } else {
      after[at] == site
    }
  }
}

// Says that the level under each well is down by the turns that it shows, and no other has changed.
spec fn is_pumped_down(before: [Int], after: [Int], sites: [Site]) -> Bool {
  before.size == sites.size and after.size == sites.size and every at, site in sites {
    after[at] == before[at] - if site is :well(source) { source.last_turns * turn_water } else { 0 }
  }
}

// Says that a field has lost up to `thirst` to the sun, and then drained.
spec fn has_dried(before: Soil, after: Soil, thirst: Int) -> Bool {
  keeps_salt_unless_drained(before, after)
    and after.water_received == before.water_received
    and after.salt_received == before.salt_received
    and after.water_evaporated == before.water_evaporated + min(thirst, before.moisture)
    and after.moisture == min(max(before.moisture - thirst, 0), soil.capacity)
}

// Says that a well or a grove shows these as its last week's turns, and keeps its settings.
spec fn has_noted(before: Site, after: Site, turns: Size, thirst: Int, drunk: Int) -> Bool {
  match before {
    :well(source) => after == :well(Well { ..source, last_turns: turns })
    :grove(was) => after is :grove(now)
      and grove.has_lived_week(was, now, thirst, drunk)
      and now.last_turns == turns
      and now.is_short() == (turns < was.turns)
      and now.turns == was.turns
      and now.queue_place == was.queue_place
    :bare | :dead_palms => after == before
  }
}

// Says that the rota was told what each well can give, what each grove wants, and which are in
// reach.
spec fn describes(
  supplies: [Size],
  requests: [Request],
  place: Oasis,
  wells: [(Plot, Well)],
  groves: [(Plot, Grove)],
) -> Bool {
  supplies.size == wells.size
    and requests.size == groves.size
    and (every at, (plot, source) in wells {
      supplies[at] == source.supply(place.aquifer.level(plot))
    })
    and every at, (field, palms) in groves {
      requests[at].turns == palms.turns and every each, (plot, _) in wells {
        requests[at].wells.has(each) == well.reaches(plot, field)
      }
    }
}

// Says also that each grove got the water and the salt of just the turns that it was dealt.
spec fn has_followed(
  dealt: [Turn],
  supplies: [Size],
  requests: [Request],
  before: Oasis,
  after: Oasis,
  wells: [(Plot, Well)],
  groves: [(Plot, Grove)],
) -> Bool {
  describes(supplies, requests, before, wells, groves) and every at, (plot, _) in groves {
    poured(before, after, plot) == turns_to(dealt, at) * turn_water
      and after.soil(plot).salt_received
        == before.soil(plot).salt_received + salt_brought(dealt, wells, at)
  }
}

// Says that the rota was told how salty each well and each field is.
spec fn describes_salt(
  salinities: [Size],
  requests: [Request],
  place: Oasis,
  wells: [(Plot, Well)],
  groves: [(Plot, Grove)],
) -> Bool {
  salinities.size == wells.size
    and requests.size == groves.size
    and (every at, (_, source) in wells { salinities[at] == salt_in_turn(source.bottom) })
    and every at, (field, _) in groves { requests[at].salt == place.soil(field).salt }
}

spec fn poured(before: Oasis, after: Oasis, plot: Plot) -> Int {
  after.soil(plot).water_received - before.soil(plot).water_received
}

// Says that the same wells reach two fields, apart from any that are dry or have no share.
spec fn have_same_wells(place: Oasis, one: Plot, other: Plot) -> Bool {
  every plot in plots {
    if place.site(plot) is :well(source) and source.supply(place.aquifer.level(plot)) > 0 {
      well.reaches(plot, one) == well.reaches(plot, other)
    }
  }
}

// Says that one grove is ahead of another in the queue for odd turns.
spec fn is_ahead(place: Oasis, one: Plot, other: Plot) -> Bool {
  place.site(one) is :grove(first)
    and place.site(other) is :grove(second)
    and (first.queue_place < second.queue_place
      or (first.queue_place == second.queue_place and one.index() < other.index()))
}

// A grove that's short is at most a turn behind another on the same wells. If they ask for the same
// turns, it gains one on the other only by falling behind it in the queue, and gets ahead again
// only by losing one. So over any run of such weeks, their totals differ by one turn at most.
spec fn is_fair_week(before: Oasis, after: Oasis, one: Plot, other: Plot) -> Bool {
  :grove(first) = before.site(one) else return true
  :grove(second) = before.site(other) else return true
  if not have_same_wells(before, one, other) { return true }

  lead = poured(before, after, one) - poured(before, after, other)
  places_lost = Int(is_ahead(before, one, other)) - Int(is_ahead(after, one, other))
  (poured(before, after, one) == first.turns * turn_water or lead >= -turn_water)
    and (first.turns != second.turns or lead == places_lost * turn_water)
}

// Groves that have the same place, as new ones do, queue in the order of their plots.
spec fn is_in_queue_order(queue: [Size], groves: [(Plot, Grove)]) -> Bool {
  every one, (_, first) in groves {
    every other, (_, second) in groves {
      (place_in(queue, one) < place_in(queue, other))
        == (first.queue_place < second.queue_place
          or (first.queue_place == second.queue_place and one < other))
    }
  }
}

// A full crop is 12 baskets on silt, and 10 on gravel.
pub spec fn crop_at(place: Oasis, plot: Plot) -> Int {
  :grove(palms) = place.site(plot) else return 0
  full_crop = match plot.terrain() {
    :silt => 12
    :gravel => 10
    :hills | :pool_bed => 0
  }

  grove.crop(palms, full_crop, place.soil(plot).salt_damage())
}

pub spec fn dies_at_harvest(place: Oasis, plot: Plot) -> Bool {
  place.site(plot) is :grove(palms)
    and palms.failed_years > 0
    and grove.vigor(palms, place.soil(plot).salt_damage()) == 0
}

// A grove that lives starts the year with no thirst, but remembers a harvest that failed.
pub spec fn is_harvested(before: Oasis, after: Oasis, plot: Plot) -> Bool {
  :grove(was) = before.site(plot) else return after.site(plot) == before.site(plot)
  if dies_at_harvest(before, plot) { return after.site(plot) == :dead_palms }
  after.site(plot) is :grove(now)
    and now.turns == was.turns
    and now.queue_place == was.queue_place
    and now.thirst_damage() == 0
    and (now.failed_years > 0) == (grove.vigor(was, before.soil(plot).salt_damage()) == 0)
}
