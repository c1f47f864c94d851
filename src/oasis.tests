import ./grove { Turns }
import ./helpers
import ./land { meter }
import ./well { Share }

const well_plot = Plot { column: 11, row: 5 }
const field = Plot { column: 12, row: 5 }

fn Oasis.add_grove(edit self, plot: Plot, turns: Turns) {
  @set_site(plot, :grove(Grove.new(10).with_turns(turns)))
}

fn one_grove(turns: Turns, source: Well = Well { bottom: 15 * meter }) -> Oasis {
  var oasis = Oasis.new()
  oasis.set_site(well_plot, :well(source))
  oasis.add_grove(field, turns)
  oasis
}

// Returns the last of the harvests.
fn Oasis.pass_years(edit self, years: Int) -> Harvest {
  var harvest = Harvest {}
  for _ in 0..years {
    for season in Season.all {
      for week in 0..12 { @pass_week(week, season, :usual) }
    }

    harvest = @harvest()
  }

  harvest
}

test "three turns give a full harvest at first, but all of their salt stays" {
  var oasis = one_grove(3)
  expect oasis.pass_years(3).baskets == 12
  expect oasis.pass_years(9).baskets == 5
  expect oasis.soil(field).salt == 12 * 48 * 3 * 2 and oasis.soil(field).water_drained == 0
}

test "a healthy grove bears 12 baskets on silt, and 10 on gravel" {
  (column, baskets) = each((11, 12), (10, 10))
  var oasis = Oasis.new()
  oasis.set_site(well_plot, :well(Well { bottom: 15 * meter }))
  oasis.add_grove(Plot { column, row: 6 }, 4)
  expect oasis.pass_years(1) == Harvest { baskets, groves_lost: 0 }
}

test "four turns of fresh water keep a field sweet" {
  var oasis = one_grove(4)
  expect oasis.pass_years(40).baskets == 12 and oasis.soil(field).salt_damage() == 0
}

test "four turns of brackish water don't" {
  var oasis = one_grove(4, Well { bottom: 2 * meter })
  expect oasis.pass_years(20).baskets < 9
}

test "heavy watering wins a salty field back" {
  var oasis = one_grove(3)
  _ = oasis.pass_years(12)
  oasis.add_grove(field, 6)
  expect oasis.pass_years(2).baskets == 12
}

test "salt stays in a field after its palms are gone" {
  var oasis = one_grove(3)
  _ = oasis.pass_years(5)
  oasis.set_site(field, :bare)
  _ = oasis.pass_years(5)
  expect oasis.soil(field).salt == 5 * 48 * 3 * 2
}

test "a well whose bottom is above the water gives nothing, and its palms die" {
  var oasis = one_grove(4, Well { bottom: 23 * meter })
  expect oasis.pass_years(2) == Harvest { baskets: 0, groves_lost: 1 }
  expect oasis.aquifer.pumped == 0 and oasis.site(field) == :dead_palms
}

test "a well waters only what it reaches, and no more than its share" {
  (edge, beyond) = (Plot { column: 8, row: 4 }, Plot { column: 8, row: 3 })
  var oasis = one_grove(4, Well { bottom: 15 * meter, share: 6 })
  oasis.add_grove(edge, 4)
  oasis.add_grove(beyond, 4)
  oasis.pass_week(0, :winter, :usual)
  expect oasis.soil(each(field, edge)).water_received == 3 * turn_water
  expect oasis.soil(beyond).water_received == 0
  expect oasis.site(well_plot) is :well(Well { last_turns: 6, .. })
  expect oasis.groves().all(((_, palms)) => palms.is_short())
}

test "groves that share a fresh well and a brackish one get the same salt" {
  neighbor = Plot { column: 12, row: 6 }
  (share, turns) = each((24, 3), (2, 2))
  var oasis = one_grove(3, Well { bottom: 15 * meter, share })
  oasis.set_site(Plot { column: 11, row: 6 }, :well(Well { bottom: 0, share }))
  oasis.add_grove(neighbor, 3)
  _ = oasis.pass_years(1)
  expect oasis.soil(each(field, neighbor)).salt == 24 * turns * (2 + 7)
}

test "a turn has the salt of its own well, whatever other wells there are" {
  (bottom, salt) = each((15 * meter, 2), (9 * meter, 4), (0, 7))
  var oasis = one_grove(3, Well { bottom })
  elsewhere = each(Plot { column: 2, row: 1 }, Plot { column: 22, row: 9 })
  oasis.set_site(elsewhere, :well(Well { bottom: each(0, 14 * meter) }))
  oasis.pass_week(0, :winter, :usual)
  expect oasis.soil(field).salt == 3 * salt
}

test "a wet year lets more in from the hills, and a dry one less" {
  (weather, change): (Weather, Int) = each((:wet, 25), (:usual, 0), (:dry, -25))
  var usual = Oasis.new(), oasis = Oasis.new()
  usual.pass_week(0, :winter, :usual)
  oasis.pass_week(0, :winter, weather)

  // The hills' level is 6 m from its usual one, and a 240th of that reaches each of their plots.
  for plot in plots {
    expect oasis.aquifer.level(plot) - usual.aquifer.level(plot)
      == if plot.terrain() == :hills { change } else { 0 }
  }
}

test "a dry year makes a field thirstier at once, and a wet one less so" {
  (weather, lost): (Weather, Int) = each((:wet, 132), (:usual, 144), (:dry, 165))
  var oasis = one_grove(6)
  oasis.pass_week(0, :summer, weather)
  expect oasis.soil(field).water_evaporated == lost
}

test "a deep well can dry up a shallow neighbor" {
  shallow = Well { bottom: aquifer.untouched.level(well_plot) - meter }
  var oasis = one_grove(4, shallow)
  expect oasis.pass_years(10).baskets == 12

  oasis.set_site(Plot { column: 8, row: 5 }, :well(Well { bottom: 15 * meter }))
  for row in 3..9 { oasis.add_grove(Plot { column: 7, row }, 4) }
  _ = oasis.pass_years(10)
  expect oasis.site(field) == :dead_palms and oasis.aquifer.level(well_plot) < shallow.bottom
}

test "a map that's full of wells and groves is pumped to the bedrock, and no further" {
  var oasis = helpers.packed_oasis([:gravel, :silt], years_old: 10)
  _ = oasis.pass_years(8)
  expect oasis.aquifer.pool_percent() == 0 and oasis.aquifer.level(land.spring) < meter
  expect oasis.wells().any(((plot, shaft)) => shaft.standing_turns(oasis.aquifer.level(plot)) == 0)
  expect oasis.sites.has(:dead_palms)
}

// A well's depth below the water, in turns. These are so shallow that their supply soon changes.
type Sump = Int where 0 <= it <= 40

// Three wells in a row, and what each field asks for if it's planted. The fields come in threes
// that have the same wells in reach: the first, the first two, all, the last two, and the last.
data Farm { wells: [(Share, Sump); 3], groves: [Turns?; 15] }

const farm_wells: List<Plot> = [3, 5, 7].map(column => Plot { column, row: 5 })

const farm_fields: List<Plot> =
  [1, 2, 4, 8, 9].flat_map(column => [4, 5, 6].map(row => Plot { column, row }))

fn Farm.build(self, extra_depth: Size = 0) -> Oasis {
  var oasis = Oasis.new()
  for at, plot in farm_wells {
    (share, sump) = @wells[at]
    bottom = oasis.aquifer.level(plot) - sump * turn_water - extra_depth
    oasis.set_site(plot, :well(Well { bottom, share }))
  }

  for at, plot in farm_fields {
    if @groves[at] is some(turns) { oasis.add_grove(plot, turns) }
  }

  oasis
}

// One grove's week. `wells` are those in reach that had anything to give.
data Watering { wells: List<Plot>, asked: Size, got: Size }

// Returns the waterings of the living groves, for each week of three years.
fn Farm.waterings(self) -> List<Map<Plot, Watering>> {
  var oasis = @build(), weeks = List<Map<Plot, Watering>>()
  for week in 0..3 * 48 {
    giving = oasis.wells().filter(((plot, shaft)) => shaft.supply(oasis.aquifer.level(plot)) > 0)
    oasis.pass_week(week, Season.all[week / 12 % 4], :usual)
    var waterings = Map<Plot, Watering>()
    for (plot, palms) in oasis.groves() {
      waterings[plot] = Watering {
        wells: giving.map(((from, _)) => from).filter(from => well.reaches(from, plot)),
        asked: palms.turns,
        got: palms.last_turns else panic("it has lived a week"),
      }
    }

    weeks.push(waterings)
    if week % 48 == 47 { _ = oasis.harvest() }
  }

  weeks
}

test "over any run of weeks, groves with the same wells and wishes are within a turn" (farm: Farm) {
  weeks = farm.waterings()
  for at, one in farm_fields {
    for other in farm_fields[..at] {
      // The most that each has gained on the other, in any run that ends with this week.
      var lead = 0, lag = 0
      for week in weeks {
        if week.get(one) is some(a)
            and week.get(other) is some(b)
            and a.wells == b.wells
            and a.asked == b.asked {
          lead = max(lead + a.got - b.got, 0)
          lag = max(lag + b.got - a.got, 0)
          expect lead <= 1 and lag <= 1
        } else {
          lead = 0
          lag = 0
        }
      }
    }
  }
}

// The bottom of a well that's anything from fresh to as brackish as can be.
type Bottom = Int where 0 <= it <= 13

// The most by which two turns differ in salt.
const widest_gap = 7 - 2

test "on the same wells, a field that's saltier than another isn't given saltier water" (
  farm: Farm,
  bottoms: [Bottom; 3],
) {
  var oasis = farm.build()
  for at, plot in farm_wells {
    oasis.set_site(plot, :well(Well { bottom: bottoms[at] * meter, share: farm.wells[at].0 }))
  }

  giving = oasis.wells().filter(((_, shaft)) => shaft.share > 0)
  fields = oasis.groves().map(((plot, _)) => plot)
  alike = fields.group_by(plot => giving.map(((from, _)) => well.reaches(from, plot)))
  for week in 0..48 {
    before = oasis
    oasis.pass_week(week, Season.all[week / 12], :usual)
    for _, group in alike {
      doses = group.map(plot => dose(before.soil(plot), oasis.soil(plot)))
      for one in doses {
        for other in doses.filter(other => one.peak_salt > other.peak_salt + widest_gap) {
          expect one.salt * other.water <= other.salt * one.water
        }
      }
    }
  }
}

// What a week brought to a field, and the salt that it then held before it drained.
data Dose { water: Int, salt: Int, peak_salt: Int }

fn dose(before: Soil, after: Soil) -> Dose {
  salt = after.salt_received - before.salt_received
  Dose { water: after.water_received - before.water_received, salt, peak_salt: before.salt + salt }
}

type East = Int where 11 <= it <= 14

test "groves that share no well with a farm change nothing in its fields" (
  farm: Farm,
  strangers: List<(East, land.Row, Turns)>,
  share: Share,
) {
  // The first two wells reach the farm's fields too, but give nothing. The third pumps, so the
  // farm's wells have to be deep enough not to feel its hollow.
  (column, shaft, extra_depth) = each(
    (10, Well { bottom: 0, share: 0 }, 0),
    (10, Well { bottom: land.highest, share }, 0),
    (14, Well { bottom: 0, share }, 12 * meter),
  )
  var alone = farm.build(extra_depth), in_company = farm.build(extra_depth)
  for (east, row, turns) in strangers { in_company.add_grove(Plot { column: east, row }, turns) }
  in_company.set_site(Plot { column, row: 5 }, :well(shaft))

  for week in 0..48 {
    alone.pass_week(week, :spring, :usual)
    in_company.pass_week(week, :spring, :usual)
    for plot in farm_fields { expect in_company.soil(plot) == alone.soil(plot) }
  }
}
