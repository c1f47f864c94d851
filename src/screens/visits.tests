// Visits to a coming year, from the outlook.
import ../village
import ./player {
  Player, down, eastern_well, escape, first_four, has_ending, left, make_thirsty_farm, screen_after,
  to_eastern_well,
}

test "a visit shows which well fails, and which groves die" {
  var player = Player.new()
  first = player.press("{make_thirsty_farm}o\r")
  expect first.starts_with(" The outlook: end of year 1 ") and first.contains("Cutaway")
  expect player.mark(eastern_well) == "()" and player.mark(village.first_well) == "()"
  expect player.press("[") == first

  second = player.press("]")
  expect second.contains("end of year 2 ") and second.contains(" 19 baskets   pool")
  expect player.mark(eastern_well) == "(!" and second.contains("1 well low or dry")

  last = player.press("]".repeat(38))
  expect last.contains("end of year 40 ") and player.press("]") == last
  expect player.mark(eastern_well) == "()" and player.mark(village.first_well) == "(!"
  farm = player.state.game.oasis.groves().filter(((plot, _)) => not first_four.has(plot))
  expect farm.map(((plot, _)) => player.mark(plot)) == List.filled(6, Text("† "))
}

test "a visit shows a well before that year's deepening" {
  var player = Player.new()
  second = player.press("{make_thirsty_farm}od{down}\r{to_eastern_well}")
  expect second.contains("Well, 6.0 m deep") and second.contains("drought off and deepening on.")
  third = player.press("]")
  expect third.contains("Well, 8.0 m deep") and third.contains(" 44 baskets   pool")
  expect player.press("o{to_eastern_well}").contains("Well, 6.0 m deep")
}

test "a deepening that the store can't pay for waits a year" {
  var player = Player.new()
  expect has_ending(player.press("{make_thirsty_farm}ylxod"), 20, 57)
  expect player.press("\rh{to_eastern_well}").contains(" 7 baskets   pool")
  third = player.press("]")
  expect third.contains("end of year 3 ") and third.contains(" 29 baskets   pool")
  expect third.contains("Well, 6.0 m deep") and player.mark(eastern_well) == "(!"
  fourth = player.press("]")
  expect fourth.contains("Well, 8.0 m deep") and fourth.contains(" 58 baskets   pool")
}

test "Esc goes back to the list, at the year that was visited last" {
  var player = Player.new()
  expect player.press("yo{down}\r").contains("end of year 3 ")
  expect player.year_after("]".repeat(30) + "[{escape}") == 32
  expect player.year_after(down) == 33
}

test "a visit begins with my cursor and view, and leaves them as they were" {
  var player = Player.new()
  before = player.press(each("lv", "lvr"))
  visited = player.press("o\r")
  expect visited.contains("Grove, 13 years old") and visited.contains("meters that the water")

  moved = player.press("{left}v")
  expect moved.contains("Well, 4.0 m deep") and moved.contains("salt in hundreds")
  _ = player.press(escape)
  expect player.press("ww\r") == moved
  expect player.press("o") == before and player.press("o\r") == visited
}

test "no key gives an order, passes time or flips a switch during a visit" {
  var player = Player.new()
  screen = player.press("l+ao\r")
  game = player.state.game
  for key in " ydpxsu+-=_arnw\r".chars {
    expect player.press("{key}") == screen and player.state.game == game
  }

  expect player.press("?").contains("Press Enter to play.") and player.press(escape) == screen
  expect player.press("q").contains("Leave the village?") and player.press(escape) == screen
}

test "a visit's chart tells past from coming years too" {
  screen = screen_after("yyo\r]]")
  expect screen.count("●") == 1 + 2 and screen.count("○") == 1 + 3
}

test "in a visit too, a well reads a meter or more just when it's marked as sound" {
  var player = Player.new()
  _ = player.press("l+++aho\r")
  for _ in 0..village.term_years {
    expect player.press("").contains("Water in it            1.")
      == (player.mark(village.first_well) == "()")
    _ = player.press("]")
  }
}
