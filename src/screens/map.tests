// The map, its three views, and the cutaway under it.
import colors { ColorSupport }
import ../helpers
import ../land { Plot }
import ../map
import ../village
import ./player {
  Player, cutaway_bottom, cutaway_legend_row, eastern_well, first_well_row, make_thirsty_farm,
  map_top, screen_after,
}

test "a game opens with one well, four groves and a full pool" {
  screen = screen_after("")
  expect screen.contains("Winter, year 1 of 40 (usual)")
  expect screen.contains("10 families   80 baskets   pool 100%")
  expect screen.count("()") == 1 and screen.count("Ψ3") == 4 and screen.count("≈") == 14
}

test "groves are marked when their well's share is too small" {
  expect screen_after("-------- ").count("Ψ!") == 4
}

test "groves that had all their turns aren't marked when they're given more" {
  screen = screen_after(" l+a")
  expect screen.count("Ψ4") == 4 and not screen.contains("short of water")
}

test "the pool shrinks on the map" {
  expect screen_after("l+++a" + "y".repeat(20)).count("≈") < 13
}

test "a larger window has larger plots, and the cutaway stays lined up with the map" {
  (size, width, height) = each(((80, 24), 2, 1), ((104, 37), 3, 1), ((130, 40), 4, 2))
  var player = Player.new(size)
  lines = player.press("").lines().map(line => line.char_list())
  column = map.gutter + 11 * width + (width - 2) / 2
  expect lines[map_top + 6 * height + height / 2][column..column + 2] == ['(', ')']
  expect lines.count(line => line.get(column) == '╥') == 1
}

test "v shows the fall of the water and then the salt, in numbers" {
  var player = Player.new()
  _ = player.press("yyyy")
  expect player.press("v").contains("meters that the water has fallen")
  expect player.press("").lines()[first_well_row].contains(" 1() 1 1")
  salt = player.state.game.oasis.soil(Plot { column: 12, row: 6 }).salt
  expect salt / 100 == 11 and player.press("v").lines()[first_well_row].contains("()1111")
  expect player.press("v").count("Ψ3") == 4
}

test "two fields of 29 don't read as 2929, even without color" {
  var player = Player.new()
  _ = player.press("y".repeat(12) + "vv" + each("", "l", "ll"))
  cells = helpers.cells(player.frame())[first_well_row][map.gutter + 2 * 12..][..4]
    .map(helpers.without_color)
  expect cells.map(cell => cell.text) == ["2", "9", "2", "9"]
  expect cells[0].style == cells[1].style and cells[2].style == cells[3].style
  expect cells[1].style != cells[2].style
}

test "the map is underlined only where numbers have no gap between them" {
  (columns, keys) = (each(80, 103, 104), each("", "v", "vv"))
  var player = Player.new((columns, 24))
  _ = player.press("yyyy{keys}")
  row = helpers.cells(player.frame())[first_well_row][..map.gutter + 2 * land.columns]
  expect row.any(cell => cell.style.underline) == (columns < 104 and keys != "")
}

test "a low well is marked in every view, until it's deepened" {
  first = village.first_well
  var player = Player.new()
  _ = player.press(each("", "v", "vv") + make_thirsty_farm)
  expect player.press("yy").contains("1 well low or dry")
  expect player.mark(eastern_well) == "(!" and player.mark(first) == "()"
  expect player.press("yy").contains("2 wells low or dry")
  expect player.mark(eastern_well) == "(!" and player.mark(first) == "(!"
  expect player.press("d").contains("1 well low or dry") and player.mark(first) == "()"
  expect player.press("u").contains("2 wells low or dry") and player.mark(first) == "(!"
}

test "the cutaway follows the cursor's row" {
  expect screen_after("").count("╥") == 1 and screen_after(each("j", "k")).count("╥") == 0
}

test "fresh and brackish water look different with 16 colors or none, as the legend shows" {
  var player = Player.new()
  legend = player.press("ddddd").lines()[cutaway_legend_row]
  seen = helpers.cells_seen(player.frame(), each(ColorSupport.no_color, :ansi16))

  // At the cutaway's west edge, the two lowest rows are brackish, and the fourth is fresh.
  (fresh, brackish) = (seen[cutaway_bottom - 3][map.gutter], seen[cutaway_bottom - 1][map.gutter])
  expect fresh != brackish and seen[cutaway_bottom][map.gutter] == brackish

  for (name, water) in [(" fresh", fresh), (" brackish", brackish)] {
    expect seen[cutaway_legend_row][legend.cut_text(name).0.char_count() - 1] == water
  }
}
