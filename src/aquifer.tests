import ./land { meter }

const far_well = Plot { column: 4, row: 5 }
const near_well = Plot { column: 13, row: 6 }

fn Aquifer.pump_for(edit self, years: Int, plot: Plot, each_week: Size) {
  for _ in 0..years * 48 {
    _ = @pump(plot, 0, each_week)
    @pass_week(usual_hill_level)
  }
}

fn after_pumping(years: Int, plot: Plot) -> Aquifer {
  var aquifer = untouched
  aquifer.pump_for(years, plot, 800)
  aquifer
}

test "left alone, the oasis stays as it is" {
  var aquifer = untouched
  aquifer.pump_for(40, far_well, 0)
  expect aquifer.pool_percent() == 100
  expect plots.all(plot => aquifer.fall(plot).abs() < 50)
}

test "the water slopes from the hills down to the spring" {
  row = land.spring.row
  for column in 0..land.spring.column {
    expect untouched.level(Plot { column, row }) > untouched.level(Plot { column: column + 1, row })
  }
}

test "even after a run of wet years, water reaches the surface only at the pool" {
  var aquifer = untouched
  for _ in 0..4 * 48 { aquifer.pass_week(usual_hill_level + 6 * meter) }
  for plot in plots {
    expect (aquifer.level(plot) > plot.ground()) == (plot.terrain() == :pool_bed)
  }
}

test "a hollow spreads alike in all four directions" {
  var aquifer = Aquifer.flat(20 * meter)
  _ = aquifer.pump(Plot { column: 8, row: 4 }, 0, 10 * meter)
  levels = spread(spread(aquifer.levels))
  at = Plot { column: 8, row: 4 }.index()
  expect each(levels[at - 1], levels[at + 1], levels[at - columns], levels[at + columns]) == 19_200
  expect levels[at] == 18_000 and levels[at + 2] == 19_600 and levels[at + 3] == 20_000
}

test "water doesn't pass from the east edge of one row to the west edge of the next" {
  var aquifer = Aquifer.flat(20 * meter)
  _ = aquifer.pump(Plot { column: columns - 1, row: 4 }, 0, 10 * meter)
  expect spread(aquifer.levels)[Plot { column: 0, row: 5 }.index()] == 20 * meter
}

test "a well slowly lowers its neighbors, and the nearest most" {
  first = after_pumping(1, far_well)
  tenth = after_pumping(10, far_well)
  for column in far_well.column..land.spring.column {
    (nearer, farther) = (Plot { column, row: 5 }, Plot { column: column + 1, row: 5 })
    expect tenth.fall(nearer) > tenth.fall(farther) > first.fall(farther)
  }
}

test "the spring responds years later, and sooner to a near well" {
  expect after_pumping(2, far_well).pool_percent() == 100
  expect after_pumping(2, near_well).pool_percent() < 97
  expect after_pumping(20, far_well).pool_percent() < 90
}

test "the pool goes on shrinking for years after a far well stops" {
  var aquifer = after_pumping(5, far_well)
  at_stop = aquifer.pool
  aquifer.pump_for(3, far_well, 0)
  expect aquifer.pool < at_stop
  aquifer.pump_for(60, far_well, 0)
  expect aquifer.pool_percent() == 100
}

test "a well yields only what stands above its bottom" {
  var aquifer = Aquifer.flat(20 * meter)
  expect aquifer.pump(far_well, 21 * meter, 500) == 0
  expect aquifer.pump(far_well, 19_300, 500) == 500
  expect aquifer.pump(far_well, 19_300, 500) == 200
  expect aquifer.pump(far_well, 19_300, 500) == 0
}

test "the pool dries up once the water is below the spring's lip" {
  var aquifer = Aquifer {
    ..Aquifer.flat(13 * meter),
    pool: 9000,
    received: 13 * meter * 240 + 9000,
  }

  for _ in 0..480 { aquifer.pass_week(0) }
  expect aquifer.pool == 0 and aquifer.levels.all(level => level == 13 * meter)
}
