// The cursor, the help, quitting, and the size of the window.
import ../land { Plot }
import ../village { Village }
import ./player { Player, down, escape, left, right, screen_after, up }

type Columns = Int where 0 <= it <= 200
type Rows = Int where 0 <= it <= 60
type KeyCount = Int where 1 <= it <= 12

test "the cursor stops at the edges" {
  var player = Player.new()
  _ = player.press("h".repeat(30) + "j".repeat(30))
  expect player.state.cursor == Plot { column: 0, row: 9 }
}

test "each key that moves the cursor goes its own way" {
  (keys, column, row) =
    each((["h", left], 10, 6), (["l", right], 12, 6), (["k", up], 11, 5), (["j", down], 11, 7))
  for key in keys {
    var player = Player.new()
    _ = player.press(key)
    expect player.state.cursor == Plot { column, row }
  }
}

test "the help fits the smallest window, and takes no orders while it's open" {
  var player = Player.new()
  screen = player.press("?d")
  expect screen.contains("You keep this village's water")
    and screen.contains("Press Enter to play.")
  expect screen.contains("(! is low, with less than a meter of water") and screen.contains("╰")
  expect player.press("\r").contains("80 baskets") and player.state.dialog is none
}

test "the help says how old palms are when they bear" {
  prose = screen_after("?").replace("│", " ").words().list().join(" ")
  expect prose.contains("palms v bear once they're three years old, and Ψ! is short of water.")
}

test "closing the help or the record brings back the same screen, and passes no season" {
  var player = Player.new()
  before = player.press("l")
  (open, close) = each(("?", " "), ("?", "?"), ("r", escape))
  expect player.press(open) != before and player.press(close) == before
  expect player.state.game.seasons_passed == 0
}

test "q asks first only if there's a game to lose" {
  (keys, has_quit) =
    each(("q", true), (" q", false), (" qq", true), (" qnq", false), (" ?q", false))
  var player = Player.new()
  _ = player.press(keys)
  expect player.session.has_quit() == has_quit
}

test "q asks before it throws away the first season's orders" {
  expect screen_after("hhdkpq").contains("Leave the village?")
}

test "whatever was pressed, q quits at once only if the game is untouched" (presses: [u8; 5]) {
  keys = "hldpx+-asu r".char_list()
  var player = Player.new()
  for choice in presses[..each(1..=5)] { _ = player.press("{keys[choice % keys.size]}") }
  _ = player.press("q")
  if player.session.has_quit() { expect player.state.game == Village.new(1) }
}

test "a window that's too small says so, and takes no orders" {
  var player = Player.new(each((79, 24), (80, 23)))
  expect player.press("d").contains("needs a window of 80 by 24") and player.state.game.store == 80
}

test "any keys can be pressed in a window of any size" (
  size: (Columns, Rows),
  presses: List<(u8, KeyCount)>,
) {
  keys = ("hjkldpx+-asuv yrn?\r" + each("", "ow[]")).char_list()
  var player = Player.new(size)
  for (choice, count) in presses.first_items(20) {
    _ = player.press("{keys[choice % keys.size]}".repeat(count))
    expect player.state.game.record.size == player.state.game.seasons_passed / 4
  }
}
