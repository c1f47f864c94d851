import colors { ColorSupport }
import ./helpers
import ./screens/player {
  Player, cut_share_to_10, cutaway_bottom, cutaway_legend_row, down, eastern_well, first_well_row,
  has_fact, left, make_thirsty_farm, map_top, message, right, screen_after, up,
}

test "a game opens with one well, four groves and a full pool" {
  screen = screen_after("")
  expect screen.contains("Winter, year 1 of 40 (usual)")
  expect screen.contains("10 families   80 baskets   pool 100%")
  expect screen.count("()") == 1 and screen.count("Ψ3") == 4 and screen.count("≈") == 14
}

test "digging and planting show on the map, and are paid for" {
  screen = screen_after("{left}{left}d{up}p")
  expect screen.count("()") == 2 and screen.count("v3") == 1 and screen.contains("56 baskets")
  expect screen_after("d").contains("Dug down to 6.0 m, for 8 baskets.")
  expect screen_after("x").count("()") == 0
}

test "a refusal is explained" {
  expect screen_after("p").contains("That plot is in use.")
  expect screen_after("a").contains("Move to a grove")
}

test "turns are set for one grove, or for all" {
  expect screen_after("l++-").count("Ψ4") == 1
  expect screen_after("l+a").count("Ψ4") == 4
  expect screen_after("l==_").count("Ψ4") == 1
}

test "groves are marked when their well's share is too small" {
  expect screen_after("-------- ").count("Ψ!") == 4
}

test "groves that had all their turns aren't marked when they're given more" {
  screen = screen_after(" l+a")
  expect screen.count("Ψ4") == 4 and not screen.contains("short of water")
}

test "Space passes a season, and y goes on to the harvest" {
  expect screen_after("  ").contains("Summer, year 1 ")
  screen = screen_after(" y")
  expect screen.contains("Winter, year 2 ")
  expect screen.contains("Year 1 gave 48 baskets. 1 family came.")
}

test "one basket is singular, in the store and in a harvest" {
  expect screen_after("y".repeat(7)).contains(" 1 basket ")
  expect screen_after("lxlxhkx" + "y".repeat(19)).contains("Year 19 gave 1 basket.")
}

test "the pool shrinks on the map" {
  expect screen_after("l+++a" + "y".repeat(20)).count("≈") < 13
}

test "the cursor stops at the edges" {
  var player = Player.new()
  _ = player.press("h".repeat(30) + "j".repeat(30))
  expect player.state.cursor == land.Plot { column: 0, row: 9 }
}

test "each key that moves the cursor goes its own way" {
  (keys, column, row) =
    each((["h", left], 10, 6), (["l", right], 12, 6), (["k", up], 11, 5), (["j", down], 11, 7))
  for key in keys {
    var player = Player.new()
    _ = player.press(key)
    expect player.state.cursor == land.Plot { column, row }
  }
}

test "a larger window has larger plots, and the cutaway stays lined up with the map" {
  (size, width, height) = each(((80, 24), 2, 1), ((104, 37), 3, 1), ((130, 40), 4, 2))
  var player = Player.new(size)
  lines = player.press("").lines().map(line => line.char_list())
  column = map.gutter + 11 * width + (width - 2) / 2
  expect lines[map_top + 6 * height + height / 2][column..column + 2] == ['(', ')']
  expect lines.count(line => line.get(column) == '╥') == 1
}

test "a window that's too small says so, and takes no orders" {
  var player = Player.new(each((79, 24), (80, 23)))
  expect player.press("d").contains("needs a window of 80 by 24") and player.state.game.store == 80
}

test "v shows the fall of the water and then the salt, in numbers" {
  var player = Player.new()
  _ = player.press("yyyy")
  expect player.press("v").contains("meters that the water has fallen")
  expect player.press("").lines()[first_well_row].contains(" 1() 1 1")
  salt = player.state.game.oasis.soil(land.Plot { column: 12, row: 6 }).salt
  expect salt / 100 == 11 and player.press("v").lines()[first_well_row].contains("()1111")
  expect player.press("v").count("Ψ3") == 4
}

test "two fields of 29 don't read as 2929, even without color" {
  var player = Player.new()
  _ = player.press("y".repeat(12) + "vv" + each("", "l", "ll"))
  cells = helpers.cells(player.frame())[first_well_row][map.gutter + 2 * 12..][..4]
    .map(helpers.without_color)
  expect cells.map(cell => cell.text) == ["2", "9", "2", "9"]
  expect cells[0].style == cells[1].style and cells[2].style == cells[3].style
  expect cells[1].style != cells[2].style
}

test "the map is underlined only where numbers have no gap between them" {
  (columns, keys) = (each(80, 103, 104), each("", "v", "vv"))
  var player = Player.new((columns, 24))
  _ = player.press("yyyy{keys}")
  row = helpers.cells(player.frame())[first_well_row][..map.gutter + 2 * land.columns]
  expect row.any(cell => cell.style.underline) == (columns < 104 and keys != "")
}

test "the sidebar describes the plot under the cursor" {
  expect screen_after("").contains("Well, 4.0 m deep")
  expect has_fact(screen_after(" "), "Gave last week", "12 turns")
  expect has_fact(screen_after("ly"), "Salt", "288")
  expect has_fact(screen_after("hh"), "Dig a well", "16 baskets")
  expect has_fact(screen_after("hhhh"), "Wells in reach", "0")
  expect screen_after("lllll").contains("The spring feeds it")
}

test "the header and the sidebar give the game's own numbers" {
  // The well's share is cut to 10 turns, and it's deepened to 6 m.
  var player = Player.new()
  screen = player.press(cut_share_to_10 + "dyyy")
  game = player.state.game
  water = game.oasis.aquifer
  pool = water.pool_percent()
  expect pool == 96 and screen.contains("Winter, year 4 of 40 (dry)")
  expect screen.contains("{game.families} families   {game.store} baskets   pool {pool}%")

  depth = water.level(village.first_well) - (village.first_well.ground() - 6000)
  expect has_fact(screen, "Water in it", "{depth / 1000}.{depth / 100 % 10} m")
  expect has_fact(screen, "Water has fallen", words.meters(water.fall(village.first_well)))
  expect has_fact(screen, "Share", "10 turns") and has_fact(screen, "Deepen", "8 baskets")
  expect has_fact(screen, "Eats in a year", "{6 * game.families} baskets")
  expect has_fact(screen, "Harvest + tolls", "{game.record[2].harvest} + {pool / 5}")

  on_grove = player.press("l+")
  expect has_fact(on_grove, "Watering", "4 turns") and on_grove.contains("Grove, 15 years old")
  expect has_fact(screen_after("-".repeat(8) + " l"), "Got last week", "2 turns")
}

test "the sidebar warns of low wells, thirst and salt" {
  expect not screen_after("y").contains("! ")
  expect screen_after("x ").contains("! 4 groves short of water")
  expect has_fact(screen_after("lyyyy  "), "Crop lost to salt", "2%")
  expect not screen_after("lyyyy  ").contains("hurt by salt")
  expect screen_after("yyyyyyyy").contains("! 4 groves hurt by salt")
  expect screen_after("l+++ayyyyyy").contains("! 1 well low or dry")
}

test "a well that its neighbors have dried up says so, on the map and in the sidebar" {
  // Two deeper wells go in west of the first, with two more groves, and all six get six turns.
  var player = Player.new()
  _ = player.press("hdd" + "jp" + "kkp" + "jhdd" + "lll+++a" + "hh" + "y".repeat(15))
  screen = player.press("l")
  expect screen.count("><") == 1 and screen.count("(!") == 2 and screen.count("()") == 0
  expect screen.contains("3 wells low or dry")
  expect has_fact(screen, "Water in it", "dry") and has_fact(screen, "Gave last week", "0 turns")
  expect has_fact(screen_after("dddd"), "Salt in a turn", "3")
}

test "a low well is marked in every view, until it's deepened" {
  first = village.first_well
  var player = Player.new()
  _ = player.press(each("", "v", "vv") + make_thirsty_farm)
  expect player.press("yy").contains("1 well low or dry")
  expect player.mark(eastern_well) == "(!" and player.mark(first) == "()"
  expect player.press("yy").contains("2 wells low or dry")
  expect player.mark(eastern_well) == "(!" and player.mark(first) == "(!"
  expect player.press("d").contains("1 well low or dry") and player.mark(first) == "()"
  expect player.press("u").contains("2 wells low or dry") and player.mark(first) == "(!"
}

test "groves that die are reported at the harvest, on the map and in the record" {
  var player = Player.new()
  screen = player.press("xyyl")
  expect screen.contains("4 groves died.") and screen.contains("Dead palms, bears 12 a year")
  expect screen.count("†") == 4 + 2
  expect player.press("r").words().list().join(" ").contains("3 families left. 4 groves died.")
}

test "the cutaway follows the cursor's row" {
  expect screen_after("").count("╥") == 1 and screen_after(each("j", "k")).count("╥") == 0
}

test "r opens the record at its latest year, and goes back" {
  expect screen_after("r").contains("The record begins with the first harvest.")
  expect screen_after("ry")
    .contains("    1 usual      48  99%       11    576   1,152  1 family came.")
  late = screen_after("r" + "y".repeat(30))
  expect late.contains("\n   30 ") and not late.contains("\n    1 usual")
  expect screen_after("rr").contains("Cutaway")
}

test "both pages chart the pool of each year so far" {
  // The legend has one dot. A year is one column wide beside the map, and also in the record.
  expect screen_after(each("", "r")).count("●") == 1
  expect screen_after(each("yyy", "yyyr")).count("●") == 1 + 3
}

test "the record shows the goal, and n does nothing until the end" {
  screen = screen_after("yrn")
  expect screen.contains("✗ Families 11, goal 28") and screen.contains("✓ Pool 99%, goal 40%")
}

test "the game ends with a verdict, takes no more orders, and can be played again" {
  var player = Player.new()
  expect player.press("dl+a" + "y".repeat(40)).contains("A quiet pool")
  finished = player.state.game
  expect player.press("rx+jjp y").contains("Your time as keeper is over.")
  expect player.state.game == finished
  expect player.press("n").contains("Winter, year 1 ") and player.state.game.seed != finished.seed
}

test "u takes back this season's orders, one at a time" {
  var player = Player.new()
  _ = player.press("dl+axjjpp")
  expect player.press("u").contains("72 baskets")
  expect player.press("u").count("Ψ4") == 4 and player.state.cursor.row == 6
  _ = player.press("uuu")
  expect player.state.game == Village.new(1)
  expect screen_after("d u").contains("Only this season's orders")
}

test "the help fits the smallest window, and takes no orders while it's open" {
  var player = Player.new()
  screen = player.press("?d")
  expect screen.contains("You keep this village's water")
    and screen.contains("Press Enter to play.")
  expect screen.contains("(! is low, with less than a meter of water") and screen.contains("╰")
  expect player.press("\r").contains("80 baskets") and player.state.dialog is none
}

test "q asks first only if there's a game to lose" {
  (keys, has_quit) =
    each(("q", true), (" q", false), (" qq", true), (" qnq", false), (" ?q", false))
  var player = Player.new()
  _ = player.press(keys)
  expect player.session.has_quit() == has_quit
}

test "q asks before it throws away the first season's orders" {
  expect screen_after("hhdkpq").contains("Leave the village?")
}

test "whatever was pressed, q quits at once only if the game is untouched" (presses: [u8; 5]) {
  keys = "hldpx+-asu r".char_list()
  var player = Player.new()
  for choice in presses[..each(1..=5)] { _ = player.press("{keys[choice % keys.size]}") }
  _ = player.press("q")
  if player.session.has_quit() { expect player.state.game == Village.new(1) }
}

type Columns = Int where 0 <= it <= 200
type Rows = Int where 0 <= it <= 60
type KeyCount = Int where 1 <= it <= 12

test "any keys can be pressed in a window of any size" (
  size: (Columns, Rows),
  presses: List<(u8, KeyCount)>,
) {
  keys = ("hjkldpx+-asuv yrn?\r" + each("", "ow[]")).char_list()
  var player = Player.new(size)
  for (choice, count) in presses.first_items(20) {
    _ = player.press("{keys[choice % keys.size]}".repeat(count))
    expect player.state.game.record.size == player.state.game.seasons_passed / 4
  }
}

test "planting names the year of the first crop, which is a year later after winter" {
  (wait, year, harvests) = each(("", 3, [48, 48, 52, 55]), (" ", 4, [48, 48, 48, 52]))
  var player = Player.new()
  told = message(player.press("l+ahh{wait}p"))
  _ = player.press("+yyyy")
  expect player.state.game.record.map(entry => Int(entry.harvest)) == harvests
  expect told == "Planted palms, for 8 baskets. They'll first bear in year {year}."
}

test "palms that are too late to bear are planted all the same" {
  var player = Player.new()
  expect message(player.press("l+ahh" + "y".repeat(37) + "p")).ends_with("first bear in year 40.")
  screen = player.press("u p")
  expect message(screen) == "Planted palms, for 8 baskets. The game will end before they bear."
  expect screen.contains("Grove, 0 years old")
}

test "the help says how old palms are when they bear" {
  prose = screen_after("?").replace("│", " ").words().list().join(" ")
  expect prose.contains("palms v bear once they're three years old, and Ψ! is short of water.")
}

test "a well that has just gone low reads 0.9 m" {
  var player = Player.new()
  expect has_fact(player.press("l+++ah" + " ".repeat(14)), "Water in it", "1.0 m")
  expect player.mark(village.first_well) == "()"
  screen = player.press(" ")
  expect player.mark(village.first_well) == "(!" and has_fact(screen, "Water in it", "0.9 m")
}

test "fresh and brackish water look different with 16 colors or none, as the legend shows" {
  var player = Player.new()
  legend = player.press("ddddd").lines()[cutaway_legend_row]
  seen = helpers.cells_seen(player.frame(), each(ColorSupport.no_color, :ansi16))

  // At the cutaway's west edge, the two lowest rows are brackish, and the fourth is fresh.
  (fresh, brackish) = (seen[cutaway_bottom - 3][map.gutter], seen[cutaway_bottom - 1][map.gutter])
  expect fresh != brackish and seen[cutaway_bottom][map.gutter] == brackish

  for (name, water) in [(" fresh", fresh), (" brackish", brackish)] {
    expect seen[cutaway_legend_row][legend.cut_text(name).0.char_count() - 1] == water
  }
}
