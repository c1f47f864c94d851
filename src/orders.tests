const lowland = Plot { column: 13, row: 6 }
const upland = Plot { column: 2, row: 2 }

fn plan_on(site: Site, order: Order, plot: Plot = lowland) -> Plan {
  var place = Oasis.new()
  place.set_site(plot, site)
  plan(place, plot, order)
}

test "a new well reaches the water, wherever it's dug" {
  place = Oasis.new()
  for plot in land.plots.filter(plot => plot.terrain() is :silt | :gravel) {
    :well(shaft) = plan(place, plot, :dig).site else panic("digging makes a well")
    expect 2 * meter <= place.aquifer.level(plot) - shaft.bottom < 3 * meter
  }
}

test "a well costs more where the water lies deeper" {
  expect plan_on(:bare, :dig, lowland).cost == 16

  // The water is 6.8 m down, so the well is 9 m deep.
  expect plan_on(:bare, :dig, upland).cost == 36
}

test "digging in a well deepens it, as far as the bedrock" {
  expect plan_on(:well(Well { bottom: 9000, share: 4 }), :dig)
    == Plan { site: :well(Well { bottom: 7000, share: 4 }), cost: 8 }
  expect plan_on(:well(Well { bottom: 300 }), :dig)
    == Plan { site: :well(Well { bottom: 0 }), cost: 4 }
  expect plan_on(:well(Well { bottom: 0 }), :dig) fails Refusal.at_bedrock
  expect new_well(20 * meter, 500).site == :well(Well { bottom: 0 })
}

test "nothing can be done in the hills or the pool" {
  order = each(Order.all)
  expect plan_on(:bare, order, Plot { column: 0, row: 4 }) fails Refusal.in_hills
  expect plan_on(:bare, order, land.spring) fails Refusal.in_pool
}

test "living palms and wells have to be cleared first, but dead palms don't" {
  expect plan_on(:grove(Grove.new()), each(Order.dig, Order.plant)) fails Refusal.occupied
  expect plan_on(:well(Well { bottom: 0 }), :plant) fails Refusal.occupied
  expect plan_on(:dead_palms, :plant) == Plan { site: :grove(Grove.new()), cost: 8 }
  expect plan_on(:grove(Grove.new()), :clear) == Plan { site: :bare, cost: 0 }
  expect plan_on(:bare, :clear) fails Refusal.already_bare
}

test "turns and shares go up and down within their ranges" {
  palms = Grove.new(9)
  expect plan_on(:grove(palms), :more) == Plan { site: :grove(palms.with_turns(4)), cost: 0 }
  expect plan_on(:grove(palms.with_turns(6)), :more) fails Refusal.at_most
  expect plan_on(:grove(palms.with_turns(0)), :less) fails Refusal.at_least
  expect plan_on(:well(Well { bottom: 0 }), :less).site == :well(Well { bottom: 0, share: 22 })
  expect plan_on(:well(Well { bottom: 0 }), :more) fails Refusal.at_most
  expect plan_on(:bare, :more) fails Refusal.nothing_to_set
}

test "any well can be given a standing order for nothing, or have it taken away" {
  shaft = Well { bottom: each(0, 9000), share: each(0, 24), is_kept_deep: each(false, true) }
  expect plan_on(:well(shaft), :keep_deep)
    == Plan { site: :well(Well { ..shaft, is_kept_deep: not shaft.is_kept_deep }), cost: 0 }
}

test "nothing but a well can be kept deep" {
  site = each(Site.bare, Site.dead_palms, Site.grove(Grove.new()))
  expect plan_on(site, :keep_deep) fails Refusal.not_a_well
}
