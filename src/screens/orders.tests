// Digging, planting, setting turns and clearing, and taking those back.
import ../village { Village }
import ./player { Player, has_fact, left, message, screen_after, up }

test "digging and planting show on the map, and are paid for" {
  screen = screen_after("{left}{left}d{up}p")
  expect screen.count("()") == 2 and screen.count("v3") == 1 and screen.contains("56 baskets")
  expect screen_after("d").contains("Dug down to 6.0 m, for 8 baskets.")
  expect screen_after("x").count("()") == 0
}

test "a refusal is explained" {
  expect screen_after("p").contains("That plot is in use.")
  expect screen_after("a").contains("Move to a grove")
}

test "turns are set for one grove, or for all" {
  expect screen_after("l++-").count("Ψ4") == 1
  expect screen_after("l+a").count("Ψ4") == 4
  expect screen_after("l==_").count("Ψ4") == 1
}

test "each order says what came of it" {
  var player = Player.new()
  expect message(player.press("-")) == "This well may give 22 turns a week."
  expect message(player.press("l+")) == "This grove is to have 4 turns a week."
  expect message(player.press("a")) == "Every grove is to have 4 turns a week."
  expect message(player.press("x")) == "Cleared the plot. Press u if that was a slip."
  expect message(player.press("u")) == "Took that order back."
}

test "an order that has nothing to change says so, and costs nothing" {
  (keys, why) = each(
    ("+", "That's as many turns as it can take."),
    ("l----", "It has no turns left to take away."),
    ("hx", "There's nothing here to clear."),
    ("h+", "Move to a grove or a well to change its turns."),
  )
  screen = screen_after(keys)
  expect message(screen) == why and screen.contains(" 80 baskets   pool")
}

test "digging stops at the bedrock, and when the store can't pay" {
  var player = Player.new()
  deepest = player.press("d".repeat(9))
  expect message(deepest) == "Dug down to 22.0 m, for 8 baskets."
  expect has_fact(deepest, "Salt in a turn", "7") and not deepest.contains("Deepen (d)")

  (deeper, another) = (player.press("d"), player.press("hd"))
  expect message(deeper) == "That well is down to the bedrock."
  expect message(another) == "There aren't enough dates in the store to pay for that."
  expect [deepest, deeper, another].all(screen => screen.contains(" 8 baskets   pool"))
}

test "planting names the year of the first crop, which is a year later after winter" {
  (wait, year, harvests) = each(("", 3, [48, 48, 52, 55]), (" ", 4, [48, 48, 48, 52]))
  var player = Player.new()
  told = message(player.press("l+ahh{wait}p"))
  _ = player.press("+yyyy")
  expect player.state.game.record.map(entry => Int(entry.harvest)) == harvests
  expect told == "Planted palms, for 8 baskets. They'll first bear in year {year}."
}

test "palms that are too late to bear are planted all the same" {
  var player = Player.new()
  expect message(player.press("l+ahh" + "y".repeat(37) + "p")).ends_with("first bear in year 40.")
  screen = player.press("u p")
  expect message(screen) == "Planted palms, for 8 baskets. The game will end before they bear."
  expect screen.contains("Grove, 0 years old")
}

test "u takes back this season's orders, one at a time" {
  var player = Player.new()
  _ = player.press("dl+axjjpp")
  expect player.press("u").contains("72 baskets")
  expect player.press("u").count("Ψ4") == 4 and player.state.cursor.row == 6
  _ = player.press("uuu")
  expect player.state.game == Village.new(1)
  expect screen_after("d u").contains("Only this season's orders")
}
