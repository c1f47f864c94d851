// What the sidebar gives as a grove's "Crop lost to thirst".
import ../climate { Season }
import ../grove { Turns }
import ../land { Plot }
import ./player { Player, cut_share_to_10 }

// Reads "Crop lost to thirst" off the screen, for the grove under the cursor.
fn Player.shown_loss(edit self) -> Int {
  (_, some(rest)) = @press("").cut_text("Crop lost to thirst") else panic("it isn't on a grove")
  rest.cut('%').0.trim().to_int() else panic("the loss isn't a number")
}

// Returns the loss that's shown after each run of keys.
fn Player.losses_after(edit self, runs: [Str]) -> List<Int> {
  runs.map(keys => {
    _ = @press(keys)
    @shown_loss()
  })
}

// The seasons that pass before a grove is followed. Seed 1 has every kind of weather by then.
type Wait = Int where 0 <= it < 28

test "a winter without water loses a fifth of the crop, and the rest can be saved" {
  var player = Player.new()
  expect player.losses_after(["l--- ", "++++++ ", " ", " "]) == [20, 20, 20, 0]
  expect player.press("").contains("Year 1 gave 46 baskets.")
}

test "a grove that's never watered loses its crop season by season" {
  var player = Player.new()
  expect player.losses_after(["l--- ", " ", " ", " "]) == [20, 62, 100, 0]
  expect player.press("").contains("Year 1 gave 36 baskets.")
}

test "a grove on a short well loses nothing until its field has dried out" {
  var player = Player.new()
  expect player.losses_after(["{cut_share_to_10}l ", " ", " ", " "]) == [0, 0, 20, 0]
  expect player.press("").contains("Year 1 gave 36 baskets.")
}

test "a new grove's loss counts against its thirst from planting to harvest" {
  var player = Player.new()
  expect player.losses_after(["  hp", " "]) == [0, 33]
}

test "a dry year's loss counts against a dry year's thirst" {
  var player = Player.new()
  expect player.press("ly").contains("year 2 of 40 (dry)")
  expect player.losses_after([" ", " ", " ", " "]) == [0, 0, 15, 0]
  expect player.press("").contains("Year 2 gave 36 baskets.")
}

test "a wet year's loss counts against a wet year's thirst" {
  var player = Player.new()
  expect player.press("dl+ah" + "y".repeat(6)).contains("year 7 of 40 (wet)")
  expect player.losses_after(["hp--- ", " ", " ", " "]) == [20, 62, 100, 0]
}

test "the loss that's shown is what a grove has missed, of all its thirst up to the harvest" (
  wait: Wait,
  turns: [Turns; 4],
) {
  field = Plot { column: 10, row: 6 }
  var player = Player.new()

  // The first farm is kept well, so that the store can always pay for the planting.
  _ = player.press("dl+ah" + " ".repeat(wait) + "hp")
  var wanted = 0, missed = 0
  for at, asked in turns {
    (season, weather) = ((wait + at) % 4, player.state.game.weather())
    thirsts = Season.all.map(each => 12 * climate.thirst(each, weather))
    if at == 0 or season == 0 { wanted = thirsts[season..].sum() }

    drunk_before = player.state.game.oasis.soil(field).water_evaporated
    _ = player.press("------" + "+".repeat(asked) + " ")
    drunk = player.state.game.oasis.soil(field).water_evaporated - drunk_before
    missed = if season == 3 { 0 } else { missed + thirsts[season] - drunk }

    // Missing 60% of its water costs it the whole crop.
    expect player.shown_loss() == min(1000 * missed / (6 * wanted), 100)
  }
}
