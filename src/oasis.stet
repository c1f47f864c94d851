// The wells and the fields, and the water's way from the one to the other.
import ./aquifer { Aquifer }
import ./climate { Season, Weather }
import ./grove { Grove }
import ./land { Plot, plot_count, plots }
import ./rota { Request, Turn, turns_from, turns_to }
import ./soil { Soil, keeps_salt_unless_drained }
import ./well { Well, salt_in_turn, turn_water }

part proofs/oasis

// What stands on a plot.
pub type Site = bare | well(Well) | grove(Grove) | dead_palms

pub type Oasis {
  pub readonly aquifer: Aquifer,
  // These have an item for each plot. The soil is apart from the site since it outlasts any grove.
  pub readonly soils: List<Soil>,
  pub readonly sites: List<Site>,
}
  claim @soils.size == plot_count and @sites.size == plot_count
  // All the water that's pumped reaches a field, and fields get no other.
  claim @soils.sum(soil => soil.water_received) == @aquifer.pumped

pub data Harvest { baskets: Size = 0, groves_lost: Size = 0 }

// Says that between two times, salt has left a field only if water has drained from that field.
pub spec fn fields_keep_salt(before: [Soil], after: [Soil]) -> Bool {
  before.size == after.size
    and every at in 0..before.size { keeps_salt_unless_drained(before[at], after[at]) }
}

pub fn Oasis.new() -> Oasis {
  Oasis {
    aquifer: aquifer.untouched,
    soils: List.filled(plot_count, Soil.new()),
    sites: List.filled(plot_count, Site.bare),
  }
}

pub fn Oasis.site(self, plot: Plot) -> Site { @sites[plot.index()] }
pub fn Oasis.soil(self, plot: Plot) -> Soil { @soils[plot.index()] }

pub fn Oasis.set_site(edit self, plot: Plot, site: Site) { @sites[plot.index()] = site }

pub fn Oasis.wells(self) -> List<(Plot, Well)> {
  claim lists_wells(result, @sites)

  proof keeps_plot_order(
    plot => if @site(plot) is :well(found) { (plot, found) } else { none },
    plot_count,
  )
  proof land.plots_are_in_order()
  plots.filter_map(plot => if @site(plot) is :well(found) { (plot, found) } else { none })
}

pub fn Oasis.groves(self) -> List<(Plot, Grove)> {
  claim lists_groves(result, @sites)

  proof keeps_plot_order(
    plot => if @site(plot) is :grove(found) { (plot, found) } else { none },
    plot_count,
  )
  proof land.plots_are_in_order()
  plots.filter_map(plot => if @site(plot) is :grove(found) { (plot, found) } else { none })
}

pub fn Oasis.pass_week(edit self, week: Size, season: Season, weather: Weather) {
  claim fields_keep_salt(old @soils, @soils)

  turns = @water_groves(week)
  thirst = climate.thirst(season, weather)
  for at in 0..plot_count {
    drunk = @soils[at].evaporate(thirst)
    @soils[at].drain()
    if edit @sites[at] is :grove(palms) { palms.live_week(turns[at], thirst, drunk) }
    if edit @sites[at] is :well(source) { source.last_turns = turns[at] }
  }

  @aquifer.pass_week(weather.hill_level)
}

// Carries out a week's rota. Returns how many turns each plot gave or received.
fn Oasis.water_groves(edit self, week: Size) -> List<Size> {
  claim fields_keep_salt(old @soils, @soils)

  wells = @wells()
  groves = @groves()
  supplies = wells.map(((plot, source)) => source.supply(@aquifer.level(plot)))
  requests = groves.map(((plot, palms)) => Request {
    turns: palms.turns,
    wells: wells_in_reach(wells, plot),
  })

  var queue = List.filled_by(groves.size, at => Size(at))
  queue.sort_by(at => groves[at].1.queue_place)
  dealt = rota.deal(supplies, requests, edit queue, week)
  turns = @carry_turns(dealt, wells, groves)
  for place, at in queue {
    (plot, _) = groves[at]
    if edit @sites[plot.index()] is :grove(palms) { palms.queue_place = place + 1 }
  }

  turns
}

fn wells_in_reach(wells: [(Plot, Well)], field: Plot) -> List<Size> {
  claim every at in result { at < wells.size }
  claim every at, (plot, _) in wells { result.has(at) == well.reaches(plot, field) }

  var found = List<Size>()
  for at, (plot, _) in wells {
    invariant every each in found { each < at }
    invariant every each in 0..at { found.has(each) == well.reaches(wells[each].0, field) }

    if well.reaches(plot, field) { found.push(at) }
  }

  found
}

// Returns how many turns each plot gave or received.
fn Oasis.carry_turns(
  edit self,
  dealt: [Turn],
  wells: [(Plot, Well)],
  groves: [(Plot, Grove)],
) -> List<Size> {
  proved require lists_wells(wells, @sites), lists_groves(groves, @sites)
  proved require every turn in dealt {
    turn.well < wells.size
      and turn.grove < groves.size
      and well.reaches(wells[turn.well].0, groves[turn.grove].0)
  }

  proved require every at, (plot, source) in wells {
    turns_from(dealt, at) <= source.supply(@aquifer.level(plot))
  }

  claim @sites == old @sites and fields_keep_salt(old @soils, @soils)
  claim has_carried(old self, self, result)
  claim every at, (plot, _) in wells { result[plot.index()] == turns_from(dealt, at) }
  claim every at, (plot, _) in groves { result[plot.index()] == turns_to(dealt, at) }
  claim every at, (plot, _) in groves {
    @soil(plot).salt_received
      == (old self).soil(plot).salt_received + salt_brought(dealt, wells, at)
  }

  var turns = List.filled(plot_count, Size(0))
  for done, turn in dealt {
    invariant @sites == old @sites and fields_keep_salt(old @soils, @soils)
    invariant has_carried(old self, self, turns)
    invariant every at, (plot, _) in wells { turns[plot.index()] == turns_from(dealt[..done], at) }
    invariant every at, (plot, _) in groves { turns[plot.index()] == turns_to(dealt[..done], at) }
    invariant every at, (plot, _) in groves {
      @soil(plot).salt_received
        == (old self).soil(plot).salt_received + salt_brought(dealt[..done], wells, at)
    }

    (from, source) = wells[turn.well]
    (to, _) = groves[turn.grove]
    prove turns_from(dealt[..done], turn.well) < turns_from(dealt, turn.well)
    prove every at, (plot, _) in wells {
      (plot.index() == from.index()) == (at == turn.well) and plot.index() != to.index()
    }

    prove every at, (plot, _) in groves {
      (plot.index() == to.index()) == (at == turn.grove) and plot.index() != from.index()
    }

    @carry_turn(from, source, to)
    turns[from.index()] += 1
    turns[to.index()] += 1
  }

  turns
}

// This is the only way that water or salt gets into a field.
fn Oasis.carry_turn(edit self, from: Plot, source: Well, to: Plot) {
  // A turn goes from the well that's really there to a grove in its reach.
  proved require @site(from) == :well(source), @site(to) is :grove(_), well.reaches(from, to)

  // A whole turn brings the salt of that well. No other field gets anything.
  claim if (old @aquifer).level(from) >= source.bottom + turn_water {
    @soil(to).salt == (old self).soil(to).salt + salt_in_turn(source.bottom)
      and @soil(to).water_received == (old self).soil(to).water_received + turn_water
  }

  claim every at in 0..plot_count { at == to.index() or @soils[at] == (old @soils)[at] }

  // A well whose bottom is above the water brings a field nothing.
  claim if (old @aquifer).level(from) <= source.bottom { @soils == old @soils }
  claim fields_keep_salt(old @soils, @soils)

  water = @aquifer.pump(from, source.bottom, turn_water)
  @soils[to.index()].irrigate(water, water * source.salinity() / turn_water)
}

pub fn Oasis.harvest(edit self) -> Harvest {
  claim @soils == old @soils

  var harvest = Harvest {}
  for plot in plots {
    salt_damage = @soil(plot).salt_damage()
    edit site = @sites[plot.index()]
    if edit site is :grove(palms) {
      harvest.baskets += palms.harvest(plot.terrain().full_crop, salt_damage)
    }

    if site is :grove(palms) and palms.is_dead() {
      site = :dead_palms
      harvest.groves_lost += 1
    }
  }

  harvest
}

// Says that these are all the wells that there are, each listed once and in the order of the plots.
spec fn lists_wells(wells: [(Plot, Well)], sites: [Site]) -> Bool {
  is_in_plot_order(wells)
    and (every (plot, shaft) in wells {
      sites.get(plot.index()) is some(:well(found)) and found == shaft
    })
    and every at, site in sites {
      site is not :well(_) or any (plot, _) in wells { plot.index() == at }
    }
}

spec fn lists_groves(groves: [(Plot, Grove)], sites: [Site]) -> Bool {
  is_in_plot_order(groves)
    and (every (plot, palms) in groves {
      sites.get(plot.index()) is some(:grove(found)) and found == palms
    })
    and every at, site in sites {
      site is not :grove(_) or any (plot, _) in groves { plot.index() == at }
    }
}

spec fn is_in_plot_order<T: Exact>(items: [(Plot, T)]) -> Bool {
  every later in 0..items.size {
    every at in 0..later { items[at].0.index() < items[later].0.index() }
  }
}

// The salt that a rota brings to a grove, by the depth of the well that gives each of its turns.
spec fn salt_brought(dealt: [Turn], wells: [(Plot, Well)], grove: Int) -> Int {
  dealt.sum(turn => if turn.grove == grove and wells.get(turn.well) is some((_, source)) {
    salt_in_turn(source.bottom)
  } else {
    0
  })
}

// Says that each well has lifted its `turns`, each grove has had its own, and no other water has
// moved.
spec fn has_carried(before: Oasis, after: Oasis, turns: [Size]) -> Bool {
  turns.size == plot_count and every at in 0..plot_count {
    lifted = if before.sites[at] is :well(_) { turns[at] * turn_water } else { 0 }
    poured = if before.sites[at] is :grove(_) { turns[at] * turn_water } else { 0 }
    after.aquifer.levels[at] == before.aquifer.levels[at] - lifted
      and after.soils[at].water_received == before.soils[at].water_received + poured
      and after.soils[at].moisture == before.soils[at].moisture + poured
      and (poured > 0 or after.soils[at] == before.soils[at])
  }
}
