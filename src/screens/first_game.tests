// The first game in README.md. If this has to change, change that too.
import ./player { Player, has_ending, message }

test "the first game runs as README.md shows" {
  var player = Player.new(seed: 1)
  player.state.dialog = :help
  expect player.press("\r").contains("10 families   80 baskets   pool 100%")
  expect player.press("o").contains("Sand and salt")
  expect message(player.press("ol+")) == "This grove is to have 4 turns a week."
  expect message(player.press("a")) == "Every grove is to have 4 turns a week."
  expect message(player.press("hs"))
    == "This well is to be deepened after any harvest that leaves it low or dry."
  expect message(player.press("hp"))
    == "Planted palms, for 8 baskets. They'll first bear in year 3."
  expect message(player.press("+y")) == "Year 1 gave 48 baskets. 1 family came."
  expect player.press("o").contains("A quiet pool")

  ending = player.press("o" + "y".repeat(39))
  expect ending.contains("A quiet pool") and has_ending(ending, 12, 81)
  expect player.press("n").contains("Winter, year 1 ")
}
