// Whole games, played by simple strategies. These hold the game's balance in place.
import ./grove { Turns }
import ./helpers { pass_years }
import ./land { Plot }
import ./well

// How large a village to grow, how to water it, and where its wells go.
type Strategy { groves: Size, turns: Turns, well_plots: List<Plot> }

const lowland: List<Plot> = [
  village.first_well,
  Plot { column: 20, row: 6 },
  Plot { column: 16, row: 3 },
  Plot { column: 13, row: 2 },
  Plot { column: 21, row: 3 },
  Plot { column: 9, row: 8 },
  Plot { column: 7, row: 3 },
  Plot { column: 4, row: 7 },
]

const upland: List<Plot> = [
  village.first_well,
  Plot { column: 7, row: 7 },
  Plot { column: 6, row: 2 },
  Plot { column: 2, row: 5 },
]

// Deepens wells that are running low, and then digs and plants six groves to a well.
fn Strategy.spend(self, edit game: Village) {
  for (plot, shaft) in game.oasis.wells() {
    if game.oasis.aquifer.level(plot) - shaft.bottom < 1500 { _ = game.order(plot, :dig) }
  }

  while game.oasis.groves().size < @groves {
    source = @well_plots[game.oasis.groves().size / 6]
    if game.oasis.site(source) is :bare { _ = game.order(source, :dig) }
    free = land.plots.filter(
      plot => game.oasis.site(plot) is :bare | :dead_palms
        and well.reaches(source, plot)
        and plot.terrain().full_crop > 0
        and not @well_plots.has(plot)
    )
    best = free.min_by(plot => (-plot.terrain().full_crop, plot.squared_distance(source)))
    _ = game.order(best else panic("a well reaches more than six plots"), :plant)
  }
}

fn Strategy.play(self, seed: Int) -> Village {
  var game = Village.new(seed)
  while not game.is_over() {
    @spend(edit game) catch _ {}  // What can't be paid for waits for another harvest.
    game.set_all_turns(@turns)
    pass_years(edit game, 1)
  }

  game
}

test "a modest village whose wells are far from the spring meets the goal" {
  game = Strategy { groves: 17, turns: 4, well_plots: upland }.play(each(1, 2, 3))
  expect of(game) == :living
}

test "the same village with its wells around the spring doesn't" {
  game = Strategy { groves: 17, turns: 4, well_plots: lowland }.play(each(1, 2))
  expect of(game) == :borrowed
}

test "a greedy village booms, dries the pool, and then declines" {
  game = Strategy { groves: 48, turns: 4, well_plots: lowland }.play(1)
  best = game.record.max_by(entry => entry.harvest) else panic("it has years")
  expect of(game) == :borrowed and game.oasis.aquifer.pool == 0
  expect best.harvest > 400 and game.record[39].harvest < best.harvest * 2 / 3
}

test "a village that waters sparingly is ruined by salt" {
  game = Strategy { groves: 18, turns: 3, well_plots: lowland }.play(1)
  expect game.record[9].families > 20 and game.record[39].families < 5
  expect of(game) == :abandoned
}

test "there's no verdict until the end, and the goal is met exactly at its numbers" {
  expect of(Village.new(1)) is none
  expect judge(28, 40) == :living and judge(28, 39) == :borrowed
  expect judge(27, 40) == :quiet and judge(27, 39) == :fading
  expect judge(5, 100) == :quiet and judge(4, 100) == :abandoned
}
