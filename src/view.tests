import ./screens/player { Player, down, left, message, right, screen_after, up }

test "digging and planting show on the map, and are paid for" {
  screen = screen_after("{left}{left}d{up}p")
  expect screen.count("()") == 2 and screen.count("v3") == 1 and screen.contains("56 baskets")
  expect screen_after("d").contains("Dug down to 6.0 m, for 8 baskets.")
  expect screen_after("x").count("()") == 0
}

test "a refusal is explained" {
  expect screen_after("p").contains("That plot is in use.")
  expect screen_after("a").contains("Move to a grove")
}

test "turns are set for one grove, or for all" {
  expect screen_after("l++-").count("Ψ4") == 1
  expect screen_after("l+a").count("Ψ4") == 4
  expect screen_after("l==_").count("Ψ4") == 1
}

test "the cursor stops at the edges" {
  var player = Player.new()
  _ = player.press("h".repeat(30) + "j".repeat(30))
  expect player.state.cursor == land.Plot { column: 0, row: 9 }
}

test "each key that moves the cursor goes its own way" {
  (keys, column, row) =
    each((["h", left], 10, 6), (["l", right], 12, 6), (["k", up], 11, 5), (["j", down], 11, 7))
  for key in keys {
    var player = Player.new()
    _ = player.press(key)
    expect player.state.cursor == land.Plot { column, row }
  }
}

test "a window that's too small says so, and takes no orders" {
  var player = Player.new(each((79, 24), (80, 23)))
  expect player.press("d").contains("needs a window of 80 by 24") and player.state.game.store == 80
}

test "u takes back this season's orders, one at a time" {
  var player = Player.new()
  _ = player.press("dl+axjjpp")
  expect player.press("u").contains("72 baskets")
  expect player.press("u").count("Ψ4") == 4 and player.state.cursor.row == 6
  _ = player.press("uuu")
  expect player.state.game == Village.new(1)
  expect screen_after("d u").contains("Only this season's orders")
}

test "the help fits the smallest window, and takes no orders while it's open" {
  var player = Player.new()
  screen = player.press("?d")
  expect screen.contains("You keep this village's water")
    and screen.contains("Press Enter to play.")
  expect screen.contains("(! is low, with less than a meter of water") and screen.contains("╰")
  expect player.press("\r").contains("80 baskets") and player.state.dialog is none
}

test "q asks first only if there's a game to lose" {
  (keys, has_quit) =
    each(("q", true), (" q", false), (" qq", true), (" qnq", false), (" ?q", false))
  var player = Player.new()
  _ = player.press(keys)
  expect player.session.has_quit() == has_quit
}

test "q asks before it throws away the first season's orders" {
  expect screen_after("hhdkpq").contains("Leave the village?")
}

test "whatever was pressed, q quits at once only if the game is untouched" (presses: [u8; 5]) {
  keys = "hldpx+-asu r".char_list()
  var player = Player.new()
  for choice in presses[..each(1..=5)] { _ = player.press("{keys[choice % keys.size]}") }
  _ = player.press("q")
  if player.session.has_quit() { expect player.state.game == Village.new(1) }
}

type Columns = Int where 0 <= it <= 200
type Rows = Int where 0 <= it <= 60
type KeyCount = Int where 1 <= it <= 12

test "any keys can be pressed in a window of any size" (
  size: (Columns, Rows),
  presses: List<(u8, KeyCount)>,
) {
  keys = ("hjkldpx+-asuv yrn?\r" + each("", "ow[]")).char_list()
  var player = Player.new(size)
  for (choice, count) in presses.first_items(20) {
    _ = player.press("{keys[choice % keys.size]}".repeat(count))
    expect player.state.game.record.size == player.state.game.seasons_passed / 4
  }
}

test "planting names the year of the first crop, which is a year later after winter" {
  (wait, year, harvests) = each(("", 3, [48, 48, 52, 55]), (" ", 4, [48, 48, 48, 52]))
  var player = Player.new()
  told = message(player.press("l+ahh{wait}p"))
  _ = player.press("+yyyy")
  expect player.state.game.record.map(entry => Int(entry.harvest)) == harvests
  expect told == "Planted palms, for 8 baskets. They'll first bear in year {year}."
}

test "palms that are too late to bear are planted all the same" {
  var player = Player.new()
  expect message(player.press("l+ahh" + "y".repeat(37) + "p")).ends_with("first bear in year 40.")
  screen = player.press("u p")
  expect message(screen) == "Planted palms, for 8 baskets. The game will end before they bear."
  expect screen.contains("Grove, 0 years old")
}

test "the help says how old palms are when they bear" {
  prose = screen_after("?").replace("│", " ").words().list().join(" ")
  expect prose.contains("palms v bear once they're three years old, and Ψ! is short of water.")
}
