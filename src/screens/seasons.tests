// The passing of time, the harvests, the village record and the end of the game.
import ../village
import ./player { Player, message, screen_after }

test "Space passes a season, and y goes on to the harvest" {
  expect screen_after("  ").contains("Summer, year 1 ")
  screen = screen_after(" y")
  expect screen.contains("Winter, year 2 ")
  expect screen.contains("Year 1 gave 48 baskets. 1 family came.")
}

test "one basket is singular, in the store and in a harvest" {
  expect screen_after("y".repeat(7)).contains(" 1 basket ")
  expect screen_after("lxlxhkx" + "y".repeat(19)).contains("Year 19 gave 1 basket.")
}

test "groves that die are reported at the harvest, on the map and in the record" {
  var player = Player.new()
  screen = player.press("xyyl")
  expect screen.contains("4 groves died.") and screen.contains("Dead palms, bears 12 a year")
  expect screen.count("†") == 4 + 2
  expect player.press("r").words().list().join(" ").contains("3 families left. 4 groves died.")
}

test "r opens the record at its latest year, and goes back" {
  expect screen_after("r").contains("The record begins with the first harvest.")
  expect screen_after("ry")
    .contains("    1 usual      48  99%       11    576   1,152  1 family came.")
  late = screen_after("r" + "y".repeat(30))
  expect late.contains("\n   30 ") and not late.contains("\n    1 usual")
  expect screen_after("rr").contains("Cutaway")
}

test "both pages chart the pool of each year so far" {
  // The legend has one dot. A year is one column wide beside the map, and also in the record.
  expect screen_after(each("", "r")).count("●") == 1
  expect screen_after(each("yyy", "yyyr")).count("●") == 1 + 3
}

test "the record shows the goal, and n does nothing until the end" {
  screen = screen_after("yrn")
  expect screen.contains("✗ Families 11, goal 28") and screen.contains("✓ Pool 99%, goal 40%")
}

test "the game ends with a verdict, takes no more orders, and can be played again" {
  var player = Player.new()
  expect player.press("dl+a" + "y".repeat(40)).contains("A quiet pool")
  finished = player.state.game
  expect player.press("rx+jjp y").contains("Your time as keeper is over.")
  expect player.state.game == finished
  expect player.press("n").contains("Winter, year 1 ") and player.state.game.seed != finished.seed
}

test "a new village starts afresh, with the next seed" {
  var player = Player.new()
  screen = player.press("lv" + "y".repeat(40) + "n")
  expect screen == screen_after("") and screen.contains(" 80 baskets   pool")
  expect message(screen) == "" and player.state.cursor == village.first_well
  expect player.press("r").contains("Seed 2")
}
