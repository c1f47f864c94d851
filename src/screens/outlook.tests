// The outlook's list of coming years, its switches and its warnings.
import ../climate
import ../outlook { Assumptions, Outlook }
import ../words
import ./player {
  Player, down, escape, has_ending, has_line, has_warnings, listed_years, make_thirsty_farm,
  screen_after, up,
}

test "the outlook of a new village ends in sand and salt" {
  screen = screen_after("o")
  expect screen.contains("The outlook") and screen.contains("Sand and salt")
  expect has_line(screen, "1 usual 48 99% 11 576 1,152 1 family came.")
  expect has_line(screen, "5 usual 44 95% 11 576 5,760")
  expect has_ending(screen, 3, 99) and has_warnings(screen, "never", "year 5", "year 20", "never")
}

test "seed 7 has the same outlook, and its five usual years bear it out" {
  var player = Player.new(seed: 7)
  foreseen = player.press("o")
  expect foreseen == screen_after("o")

  expect listed_years(player.press("oyyyyyr")) == listed_years(foreseen)[..5]
}

test "the outlook begins with this year's weather, and doesn't know the next" {
  screen = screen_after("      o")
  expect has_line(screen, "2 dry 36 97% 11 576 2,304") and not has_line(screen, "1 usual")
  expect has_line(screen, "3 usual 48") and climate.weather(1, 3) == :dry
}

test "the outlook charts past and coming years differently" {
  // The legend has one of each dot.
  screen = screen_after("yyy o")
  expect screen.count("●") == 1 + 3 and screen.count("○") == 1 + 37
}

test "o or Esc goes back to the page that the outlook was opened from" {
  var player = Player.new()
  before = player.press(each("lv+", "yyr"))
  expect player.press("o").contains("The outlook")
  expect player.press(each("o", escape)) == before
}

test "the record is still scrolled to the same year after a look, or still follows the latest" {
  var player = Player.new()
  _ = player.press("r" + "y".repeat(30))
  _ = player.press("oo")
  expect has_line(player.press("y"), "31")

  before = player.press(up.repeat(each(1, 12, 30)))
  _ = player.press("o")
  expect player.press(each("o", escape)) == before and not has_line(before, "31")
}

test "up and down choose a year, from the first each time" {
  var player = Player.new()
  expect player.year_after("yyo{up}k") == 3
  expect player.year_after("{down}{down}j") == 6 and player.year_after("{up}k") == 4
  expect player.year_after(each(down, "j").repeat(50)) == 40
  expect player.year_after("oo") == 3
}

test "the help and the key lines mention the outlook, and lose nothing for it" {
  expect screen_after("").ends_with(" y year v view r record o outlook ? help")
  expect screen_after("r").contains("o outlook  r map  q quit")
  expect screen_after("?").contains("o see the outlook")

  var wide = Player.new((86, 24))
  expect wide.press("").ends_with("o outlook  ? help")
}

test "? and q work in the outlook" {
  expect screen_after("o?").contains("Press Enter to play.")
  expect screen_after("o?" + each("\r", escape)) == screen_after("o")
  expect screen_after("doq").contains("Leave the village?")
  expect screen_after("doq{escape}") == screen_after("do")

  var player = Player.new()
  _ = player.press(each("oq", "doqq"))
  expect player.session.has_quit()
}

test "o does nothing once the game is over" {
  var player = Player.new()
  before = player.press("y".repeat(40) + each("", "r"))
  expect player.press("o") == before and not before.contains("outlook")
}

test "four turns a grove end in a quiet pool, which is set against giving no orders" {
  var player = Player.new()
  screen = player.press("l+ao")
  expect screen.contains("A quiet pool") and has_ending(screen, 10, 85)
  expect screen.contains("Without this season's orders")
    and screen.contains(" 3 families, pool 99%")
  expect has_warnings(screen, "never", "never", "never", "never")

  game = player.state.game
  for key in " ypxsu+-=_arnv[]".chars {
    expect player.press("{key}") == screen and player.state.game == game
  }

  expect player.press("ouuo") == screen_after("o") and not player.press("").contains("Without")
}

test "the comparison keeps earlier seasons' orders, and has the same assumptions" {
  expect not screen_after("l+a o").contains("Without")

  // Deepening ends this farm with 21 families, and it otherwise has 10.
  expect screen_after("{make_thirsty_farm}ylxod").contains(" 21 families, pool 51%")
  expect screen_after("{make_thirsty_farm}ylxodd").contains(" 10 families, pool 81%")

  var player = Player.new()
  _ = player.press("y".repeat(35))
  last = Outlook(player.state.game, Assumptions { has_drought: true }).last_year()
  comparison = "{words.families(last.families)}, pool {last.pool_percent}%"
  expect not player.press("xo").contains(comparison) and player.press("w").contains(comparison)
}

test "w makes the five years after this one dry, and is remembered" {
  var player = Player.new()
  screen = player.press("ow")
  for year in 2..=6 { expect has_line(screen, "{year} dry") }
  expect has_line(screen, "1 usual") and has_line(screen, "6 dry 32 88% 9 576 6,912")
  expect has_line(screen, "7 usual 40 86% 9 576 8,064")
  expect player.press("oo") == screen and player.press("w") == screen_after("o")

  later = screen_after("      ow")
  expect has_line(later, "7 dry 32 86%") and has_line(later, "8 usual")
}

test "the outlook says what it assumes" {
  (keys, weather, orders) = each(
    ("o", "off This year stays usual, and later years are usual.", "off You give no more orders."),
    ("ow", "on This year stays usual, the next five are dry, the rest usual.", "off"),
    (
      "yod",
      "off This year stays dry,",
      "on You only deepen low or dry wells, once after each harvest.",
    ),
  )
  screen = screen_after(keys)
  expect has_line(screen, "Drought {weather}") and has_line(screen, "Deepening {orders}")
}

test "a thirsty farm is warned of a low well, salt and dying palms" {
  screen = screen_after("{make_thirsty_farm}o")
  expect has_warnings(screen, "year 2", "year 6", "year 23", "never") and has_ending(screen, 10, 81)
}

test "d saves that farm by deepening, at the pool's expense, and digs nothing in the game" {
  var player = Player.new()
  before = player.press(make_thirsty_farm)
  screen = player.press("od")
  expect has_warnings(screen, "year 2", "never", "never", "never") and has_ending(screen, 21, 51)
  expect player.press("o") == before and player.press("o") == screen
}

test "a switch keeps the year that was chosen" {
  var player = Player.new()
  expect player.year_after("o" + "j".repeat(20) + each("w", "d")) == 21
}

test "the last year's outlook comes true, and a new village starts with the switches off" {
  var player = Player.new()
  screen = player.press("y".repeat(39) + "o")
  years = listed_years(screen)
  expect years.size == 1 and has_line(years[0], "40")
  expect listed_years(player.press(each("w", "wd"))) == years

  ended = player.press("oy")
  expect listed_years(ended).last() == years[0] and player.press("o") == ended
  expect has_line(player.press("no"), "Drought off") and has_line(player.press(""), "Deepening off")
}

test "whatever is pressed in the outlook, the game goes on as if I hadn't looked" (
  moves: [(u8, [u8; 6]); 4],
) {
  (keys, outlook_keys) = ("hldpx+-asuv yr".char_list(), "hjdpx+-asuv yrnw[]\r\r\r".char_list())
  var player = Player.new(), looker = Player.new()
  for (choice, looks) in moves {
    _ = looker.press("o" + looks.map(look => "{outlook_keys[look % outlook_keys.size]}").join(""))
    key = keys[choice % keys.size]
    expect looker.press("o{key}") == player.press("{key}")
    expect looker.state.game == player.state.game
  }

  expect looker.press("uuuu") == player.press("uuuu") and looker.state.game == player.state.game
}
