// The facts and the warnings beside the map.
import ../village
import ../words
import ./player { Player, cut_share_to_10, has_fact, screen_after }

test "the sidebar describes the plot under the cursor" {
  expect screen_after("").contains("Well, 4.0 m deep")
  expect has_fact(screen_after(" "), "Gave last week", "12 turns")
  expect has_fact(screen_after("ly"), "Salt", "288")
  expect has_fact(screen_after("hh"), "Dig a well", "16 baskets")
  expect has_fact(screen_after("hhhh"), "Wells in reach", "0")
  expect screen_after("lllll").contains("The spring feeds it")
}

test "the header and the sidebar give the game's own numbers" {
  // The well's share is cut to 10 turns, and it's deepened to 6 m.
  var player = Player.new()
  screen = player.press(cut_share_to_10 + "dyyy")
  game = player.state.game
  water = game.oasis.aquifer
  pool = water.pool_percent()
  expect pool == 96 and screen.contains("Winter, year 4 of 40 (dry)")
  expect screen.contains("{game.families} families   {game.store} baskets   pool {pool}%")

  depth = water.level(village.first_well) - (village.first_well.ground() - 6000)
  expect has_fact(screen, "Water in it", "{depth / 1000}.{depth / 100 % 10} m")
  expect has_fact(screen, "Water has fallen", words.meters(water.fall(village.first_well)))
  expect has_fact(screen, "Share", "10 turns") and has_fact(screen, "Deepen", "8 baskets")
  expect has_fact(screen, "Eats in a year", "{6 * game.families} baskets")
  expect has_fact(screen, "Harvest + tolls", "{game.record[2].harvest} + {pool / 5}")

  on_grove = player.press("l+")
  expect has_fact(on_grove, "Watering", "4 turns") and on_grove.contains("Grove, 15 years old")
  expect has_fact(screen_after("-".repeat(8) + " l"), "Got last week", "2 turns")
}

test "the sidebar warns of low wells, thirst and salt" {
  expect not screen_after("y").contains("! ")
  expect screen_after("x ").contains("! 4 groves short of water")
  expect has_fact(screen_after("lyyyy  "), "Crop lost to salt", "2%")
  expect not screen_after("lyyyy  ").contains("hurt by salt")
  expect screen_after("yyyyyyyy").contains("! 4 groves hurt by salt")
  expect screen_after("l+++ayyyyyy").contains("! 1 well low or dry")
}

test "a well that its neighbors have dried up says so, on the map and in the sidebar" {
  // Two deeper wells go in west of the first, with two more groves, and all six get six turns.
  var player = Player.new()
  _ = player.press("hdd" + "jp" + "kkp" + "jhdd" + "lll+++a" + "hh" + "y".repeat(15))
  screen = player.press("l")
  expect screen.count("><") == 1 and screen.count("(!") == 2 and screen.count("()") == 0
  expect screen.contains("3 wells low or dry")
  expect has_fact(screen, "Water in it", "dry") and has_fact(screen, "Gave last week", "0 turns")
  expect has_fact(screen_after("dddd"), "Salt in a turn", "3")
}

test "a well that has just gone low reads 0.9 m" {
  var player = Player.new()
  expect has_fact(player.press("l+++ah" + " ".repeat(14)), "Water in it", "1.0 m")
  expect player.mark(village.first_well) == "()"
  screen = player.press(" ")
  expect player.mark(village.first_well) == "(!" and has_fact(screen, "Water in it", "0.9 m")
}
