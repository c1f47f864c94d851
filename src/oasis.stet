// The wells and the fields, and the water's way from the one to the other.
import ./aquifer { Aquifer }
import ./climate { Season, Weather }
import ./grove { Grove }
import ./land { Plot, plot_count, plots }
import ./rota { Request }
import ./soil { Soil, keeps_salt_unless_drained }
import ./well { Well, turn_water }

// What stands on a plot.
pub type Site = bare | well(Well) | grove(Grove) | dead_palms

pub type Oasis {
  pub readonly aquifer: Aquifer,
  // These have an item for each plot. The soil is apart from the site since it outlasts any grove.
  pub readonly soils: List<Soil>,
  pub readonly sites: List<Site>,
}
  claim @soils.size == plot_count and @sites.size == plot_count
  // All the water that's pumped reaches a field, and fields get no other.
  claim @soils.sum(soil => soil.water_received) == @aquifer.pumped

pub data Harvest { baskets: Size = 0, groves_lost: Size = 0 }

// Says that between two times, salt has left a field only if water has drained from that field.
pub spec fn fields_keep_salt(before: [Soil], after: [Soil]) -> Bool {
  before.size == after.size
    and every at in 0..before.size { keeps_salt_unless_drained(before[at], after[at]) }
}

pub fn Oasis.new() -> Oasis {
  Oasis {
    aquifer: aquifer.untouched,
    soils: List.filled(plot_count, Soil.new()),
    sites: List.filled(plot_count, Site.bare),
  }
}

pub fn Oasis.site(self, plot: Plot) -> Site { @sites[plot.index()] }
pub fn Oasis.soil(self, plot: Plot) -> Soil { @soils[plot.index()] }

pub fn Oasis.set_site(edit self, plot: Plot, site: Site) { @sites[plot.index()] = site }

pub fn Oasis.wells(self) -> List<(Plot, Well)> {
  plots.filter_map(plot => if @site(plot) is :well(found) { (plot, found) } else { none })
}

pub fn Oasis.groves(self) -> List<(Plot, Grove)> {
  plots.filter_map(plot => if @site(plot) is :grove(found) { (plot, found) } else { none })
}

pub fn Oasis.pass_week(edit self, week: Size, season: Season, weather: Weather) {
  claim fields_keep_salt(old @soils, @soils)

  turns = @water_groves(week)
  thirst = climate.thirst(season, weather)
  for at in 0..plot_count {
    drunk = @soils[at].evaporate(thirst)
    @soils[at].drain()
    if edit @sites[at] is :grove(palms) { palms.live_week(turns[at], thirst, drunk) }
    if edit @sites[at] is :well(source) { source.last_turns = turns[at] }
  }

  @aquifer.pass_week(weather.hill_level)
}

// Carries out a week's rota. Returns how many turns each plot gave or received.
fn Oasis.water_groves(edit self, week: Size) -> List<Size> {
  claim fields_keep_salt(old @soils, @soils)

  wells = @wells()
  groves = @groves()
  supplies = wells.map(((plot, source)) => source.supply(@aquifer.level(plot)))
  requests = groves.map(((plot, palms)) => Request {
    turns: palms.turns,
    wells: wells_in_reach(wells, plot),
  })

  var queue = List.filled_by(groves.size, at => Size(at))
  queue.sort_by(at => groves[at].1.queue_place)
  dealt = rota.deal(supplies, requests, edit queue, week)
  for place, at in queue {
    (plot, _) = groves[at]
    if edit @sites[plot.index()] is :grove(palms) { palms.queue_place = place + 1 }
  }

  var turns = List.filled(plot_count, Size(0))
  for turn in dealt {
    (from, source) = wells[turn.well]
    (to, _) = groves[turn.grove]
    @carry_turn(from, source, to)
    turns[from.index()] += 1
    turns[to.index()] += 1
  }

  turns
}

fn wells_in_reach(wells: [(Plot, Well)], field: Plot) -> List<Size> {
  var found = List<Size>()
  for at, (plot, _) in wells {
    if well.reaches(plot, field) { found.push(at) }
  }

  found
}

// This is the only way that water or salt gets into a field.
fn Oasis.carry_turn(edit self, from: Plot, source: Well, to: Plot) {
  // A well whose bottom is above the water brings a field nothing.
  claim if (old @aquifer).level(from) <= source.bottom { @soils == old @soils }
  claim fields_keep_salt(old @soils, @soils)

  water = @aquifer.pump(from, source.bottom, turn_water)
  @soils[to.index()].irrigate(water, water * source.salinity() / turn_water)
}

pub fn Oasis.harvest(edit self) -> Harvest {
  claim @soils == old @soils

  var harvest = Harvest {}
  for plot in plots {
    salt_damage = @soil(plot).salt_damage()
    edit site = @sites[plot.index()]
    if edit site is :grove(palms) {
      harvest.baskets += palms.harvest(plot.terrain().full_crop, salt_damage)
    }

    if site is :grove(palms) and palms.is_dead() {
      site = :dead_palms
      harvest.groves_lost += 1
    }
  }

  harvest
}
