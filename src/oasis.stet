// The wells and the fields, and their harvest. The water's way from the one to the other is in
// oasis/.
import ./aquifer { Aquifer }
import ./climate { Season, Weather }
import ./grove { Grove }
import ./land { Plot, PlotIndex, plot_count, plots }
import ./rota { Request, Turn, place_in, turns_from, turns_to }
import ./soil { Soil, keeps_salt_unless_drained }
import ./well { Well, salt_in_turn, turn_water }

part oasis/week, oasis/watering, proofs/fairness, proofs/oasis

// Salt is worth a warning once it costs a grove about a basket.
const noticeable_damage = 5

// What stands on a plot.
pub type Site = bare | well(Well) | grove(Grove) | dead_palms

pub type Oasis {
  pub readonly aquifer: Aquifer,
  // These have an item for each plot. The soil is apart from the site since it outlasts any grove.
  pub readonly soils: List<Soil>,
  pub readonly sites: List<Site>,
}
  claim @soils.size == plot_count and @sites.size == plot_count
  // All the water that's pumped reaches a field, and fields get no other.
  claim @soils.sum(soil => soil.water_received) == @aquifer.pumped

pub data Harvest { baskets: Size = 0, groves_lost: Size = 0 }

// Says that between two times, salt has left a field only if water has drained from that field.
pub spec fn fields_keep_salt(before: [Soil], after: [Soil]) -> Bool {
  before.size == after.size
    and every at in 0..before.size { keeps_salt_unless_drained(before[at], after[at]) }
}

pub fn Oasis.new() -> Oasis {
  Oasis {
    aquifer: aquifer.untouched,
    soils: List.filled(plot_count, Soil.new()),
    sites: List.filled(plot_count, Site.bare),
  }
}

pub fn Oasis.site(self, plot: Plot) -> Site { @sites[plot.index()] }
pub fn Oasis.soil(self, plot: Plot) -> Soil { @soils[plot.index()] }

pub fn Oasis.set_site(edit self, plot: Plot, site: Site) { @sites[plot.index()] = site }

pub fn Oasis.wells(self) -> List<(Plot, Well)> {
  claim lists_wells(result, @sites)

  proof keeps_plot_order(
    plot => if @site(plot) is :well(found) { (plot, found) } else { none },
    plot_count,
  )
  proof land.plots_are_in_order()
  plots.filter_map(plot => if @site(plot) is :well(found) { (plot, found) } else { none })
}

pub fn Oasis.groves(self) -> List<(Plot, Grove)> {
  claim lists_groves(result, @sites)

  proof keeps_plot_order(
    plot => if @site(plot) is :grove(found) { (plot, found) } else { none },
    plot_count,
  )
  proof land.plots_are_in_order()
  plots.filter_map(plot => if @site(plot) is :grove(found) { (plot, found) } else { none })
}

// These go from north to south, and then west to east.
pub fn Oasis.low_or_dry_wells(self) -> List<(Plot, Well)> {
  claim is_in_plot_order(result)
  claim every (plot, shaft) in result {
    @site(plot) == :well(shaft) and @aquifer.level(plot) - shaft.bottom < 1000
  }

  claim every plot in plots {
    if @site(plot) is :well(shaft) and @aquifer.level(plot) - shaft.bottom < 1000 {
      result.has((plot, shaft))
    }
  }

  @wells().filter(((plot, shaft)) => shaft.condition(@aquifer.level(plot)) != :sound)
}

pub fn Oasis.groves_hurt_by_salt(self) -> Size {
  @groves().count(((plot, _)) => @soil(plot).salt_damage() >= noticeable_damage)
}

pub fn Oasis.harvest(edit self) -> Harvest {
  claim @soils == old @soils and identical(@aquifer, old @aquifer)
  claim result.baskets == plots.sum(plot => crop_at(old self, plot))
  claim result.groves_lost == plots.count(plot => dies_at_harvest(old self, plot))

  // A grove that lives keeps its turns and its place in the queue, and nothing else is touched.
  claim every plot in plots { is_harvested(old self, self, plot) }

  proof land.plots_are_in_order()
  var harvest = Harvest {}
  for done, plot in plots {
    invariant harvest.baskets == plots[..done].sum(each => crop_at(old self, each))
    invariant harvest.groves_lost == plots[..done].count(each => dies_at_harvest(old self, each))

    // The plots so far are harvested, and the rest are untouched.
    invariant every at in 0..done { is_harvested(old self, self, plots[at]) }
    invariant every at in done..plot_count { @sites[at] == (old @sites)[at] }

    salt_damage = @soil(plot).salt_damage()
    edit site = @sites[plot.index()]
    if edit site is :grove(palms) {
      harvest.baskets += palms.harvest(plot.terrain().full_crop, salt_damage)
    }

    if site is :grove(palms) and palms.is_dead() {
      site = :dead_palms
      harvest.groves_lost += 1
    }
  }

  harvest
}

// The rest of this file defines the terms that the claims use.

// Says that these are all the wells that there are, each listed once and in the order of the plots.
spec fn lists_wells(wells: [(Plot, Well)], sites: [Site]) -> Bool {
  is_in_plot_order(wells)
    and (every (plot, shaft) in wells {
      sites.get(plot.index()) is some(:well(found)) and found == shaft
    })
    and every at, site in sites {
      site is not :well(_) or any (plot, _) in wells { plot.index() == at }
    }
}

spec fn lists_groves(groves: [(Plot, Grove)], sites: [Site]) -> Bool {
  is_in_plot_order(groves)
    and (every (plot, palms) in groves {
      sites.get(plot.index()) is some(:grove(found)) and found == palms
    })
    and every at, site in sites {
      site is not :grove(_) or any (plot, _) in groves { plot.index() == at }
    }
}

spec fn is_in_plot_order<T: Exact>(items: [(Plot, T)]) -> Bool {
  every later in 0..items.size {
    every at in 0..later { items[at].0.index() < items[later].0.index() }
  }
}

// A full crop is 12 baskets on silt, and 10 on gravel.
pub spec fn crop_at(place: Oasis, plot: Plot) -> Int {
  :grove(palms) = place.site(plot) else return 0
  full_crop = match plot.terrain() {
    :silt => 12
    :gravel => 10
    :hills | :pool_bed => 0
  }

  grove.crop(palms, full_crop, place.soil(plot).salt_damage())
}

pub spec fn dies_at_harvest(place: Oasis, plot: Plot) -> Bool {
  place.site(plot) is :grove(palms)
    and palms.failed_years > 0
    and grove.vigor(palms, place.soil(plot).salt_damage()) == 0
}

// A grove that lives starts the year with no thirst, but remembers a harvest that failed.
pub spec fn is_harvested(before: Oasis, after: Oasis, plot: Plot) -> Bool {
  :grove(was) = before.site(plot) else return after.site(plot) == before.site(plot)
  if dies_at_harvest(before, plot) { return after.site(plot) == :dead_palms }
  after.site(plot) is :grove(now)
    and now.turns == was.turns
    and now.queue_place == was.queue_place
    and now.thirst_damage() == 0
    and (now.failed_years > 0) == (grove.vigor(was, before.soil(plot).salt_damage()) == 0)
}
