import ./grove { Turns }
import ./land { meter }

const well_plot = Plot { column: 11, row: 5 }
const field = Plot { column: 12, row: 5 }

fn Oasis.add_grove(edit self, plot: Plot, turns: Turns) {
  @set_site(plot, :grove(Grove.new(10).with_turns(turns)))
}

fn one_grove(turns: Turns, source: Well = Well { bottom: 15 * meter }) -> Oasis {
  var oasis = Oasis.new()
  oasis.set_site(well_plot, :well(source))
  oasis.add_grove(field, turns)
  oasis
}

// Returns the last of the harvests.
fn Oasis.pass_years(edit self, years: Int) -> Harvest {
  var harvest = Harvest {}
  for _ in 0..years {
    for season in Season.all {
      for week in 0..12 { @pass_week(week, season, :usual) }
    }

    harvest = @harvest()
  }

  harvest
}

test "three turns give a full harvest at first, but all of their salt stays" {
  var oasis = one_grove(3)
  expect oasis.pass_years(3).baskets == 12
  expect oasis.pass_years(9).baskets == 5
  expect oasis.soil(field).salt == 12 * 48 * 3 * 2 and oasis.soil(field).water_drained == 0
}

test "four turns of fresh water keep a field sweet" {
  var oasis = one_grove(4)
  expect oasis.pass_years(40).baskets == 12 and oasis.soil(field).salt_damage() == 0
}

test "four turns of brackish water don't" {
  var oasis = one_grove(4, Well { bottom: 2 * meter })
  expect oasis.pass_years(20).baskets < 9
}

test "heavy watering wins a salty field back" {
  var oasis = one_grove(3)
  _ = oasis.pass_years(12)
  oasis.add_grove(field, 6)
  expect oasis.pass_years(2).baskets == 12
}

test "salt stays in a field after its palms are gone" {
  var oasis = one_grove(3)
  _ = oasis.pass_years(5)
  oasis.set_site(field, :bare)
  _ = oasis.pass_years(5)
  expect oasis.soil(field).salt == 5 * 48 * 3 * 2
}

test "a well whose bottom is above the water gives nothing, and its palms die" {
  var oasis = one_grove(4, Well { bottom: 23 * meter })
  expect oasis.pass_years(2) == Harvest { baskets: 0, groves_lost: 1 }
  expect oasis.aquifer.pumped == 0 and oasis.site(field) == :dead_palms
}

test "a well waters only what it reaches, and no more than its share" {
  (edge, beyond) = (Plot { column: 8, row: 4 }, Plot { column: 8, row: 3 })
  var oasis = one_grove(4, Well { bottom: 15 * meter, share: 6 })
  oasis.add_grove(edge, 4)
  oasis.add_grove(beyond, 4)
  oasis.pass_week(0, :winter, :usual)
  expect oasis.soil(each(field, edge)).water_received == 3 * turn_water
  expect oasis.soil(beyond).water_received == 0
  expect oasis.site(well_plot) is :well(Well { last_turns: 6, .. })
  expect oasis.groves().all(((_, palms)) => palms.is_short())
}

test "a deep well can dry up a shallow neighbor" {
  shallow = Well { bottom: aquifer.untouched.level(well_plot) - meter }
  var oasis = one_grove(4, shallow)
  expect oasis.pass_years(10).baskets == 12

  oasis.set_site(Plot { column: 8, row: 5 }, :well(Well { bottom: 15 * meter }))
  for row in 3..9 { oasis.add_grove(Plot { column: 7, row }, 4) }
  _ = oasis.pass_years(10)
  expect oasis.site(field) == :dead_palms and oasis.aquifer.level(well_plot) < shallow.bottom
}

test "a map that's full of wells and groves is pumped to the bedrock, and no further" {
  var oasis = Oasis.new()
  for plot in plots.filter(plot => plot.terrain() is :gravel | :silt) {
    if (plot.column + 2 * plot.row) % 5 == 0 {
      oasis.set_site(plot, :well(Well { bottom: 0 }))
    } else {
      oasis.add_grove(plot, 6)
    }
  }

  _ = oasis.pass_years(8)
  expect oasis.aquifer.pool_percent() == 0 and oasis.aquifer.level(land.spring) < meter
  expect oasis.wells().any(((plot, shaft)) => shaft.standing_turns(oasis.aquifer.level(plot)) == 0)
  expect oasis.sites.has(:dead_palms)
}
