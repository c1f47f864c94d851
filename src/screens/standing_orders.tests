// Wells that are kept deep, in the game and in the outlook.
import ../helpers
import ../land { Plot }
import ../village { Village }
import ./player {
  Player, down, eastern_well, has_ending, has_fact, has_line, has_warnings, listed_years,
  make_thirsty_farm, message, screen_after, to_eastern_well, to_western_well,
}

fn is_kept_deep(screen: Str, answer: Str) -> Bool { has_fact(screen, "Kept deep (s)", answer) }

// These start with the cursor on the western well. The second ends there too.
const keep_eastern_well = to_eastern_well + "s"
const keep_both_wells = keep_eastern_well + to_western_well + "s"

fn has_well(screen: Str, meters: Int, store: Int) -> Bool {
  screen.contains("Well, {meters}.0 m deep") and screen.contains(" {store} baskets   pool")
}

test "s gives a well a standing order, which is free, digs nothing and can be undone" {
  var player = Player.new()
  expect is_kept_deep(player.press(""), "no")

  screen = player.press("s")
  expect is_kept_deep(screen, "yes") and screen.contains("is to be deepened after any harvest")
  expect screen.contains("Well, 4.0 m deep") and screen.contains(" 80 baskets   pool")
  expect is_kept_deep(player.press("u"), "no") and player.state.game == Village.new(1)
}

test "s says when no deepening can come, and still gives the order" {
  (keys, why) = each(
    ("d".repeat(9), "can go no deeper."),
    ("-".repeat(12), "won't be deepened while its share is 0."),
  )
  screen = screen_after("{keys}s")
  expect message(screen).ends_with(why) and is_kept_deep(screen, "yes")
}

test "a second s takes the standing order away" {
  screen = screen_after("ss")
  expect is_kept_deep(screen, "no") and screen.contains("no longer kept deep")
  expect is_kept_deep(screen_after("ssu"), "yes")
}

test "a standing order outlasts digging, a change of share and time, but not its well" {
  var player = Player.new()
  for keys in ["sd-", "+", "y"] { expect is_kept_deep(player.press(keys), "yes") }
  expect is_kept_deep(player.press("xd"), "no") and is_kept_deep(screen_after("sd-xd"), "no")
}

test "s is refused anywhere but on a well, and leaves nothing to undo" {
  (moves, why) = each(
    ("l", "Only a well can be kept deep."),
    ("h", "Only a well can be kept deep."),
    ("kkkkkk", "The hills are solid rock."),
    ("lllll", "The bed of the pool belongs to everyone."),
  )
  var player = Player.new()
  expect player.press("{moves}s").contains(why) and player.state.game == Village.new(1)
  expect player.press("u").contains("Only this season's orders")
}

test "the help explains s, and a well's sidebar loses no line for it" {
  expect screen_after("?").contains("s keep a well deep, or stop")
  expect has_fact(screen_after("s"), "Water has fallen", "0.0 m")
}

test "a well that's kept deep is deepened after the harvest that finds it low, for good" {
  var player = Player.new()
  first = player.press("{make_thirsty_farm}{keep_eastern_well}y")
  expect has_well(first, 6, store: 15) and player.mark(eastern_well) == "()"
  expect has_well(player.press("  "), 6, store: 15) and player.mark(eastern_well) == "(!"

  second = player.press(each("y", "  ", "ryr"))
  expect has_well(second, 8, store: 11) and player.mark(eastern_well) == "()"
  expect second.contains(" baskets. 1 well deepened.") and is_kept_deep(second, "yes")

  undone = player.press("u")
  expect undone.contains("Only this season's orders") and has_well(undone, 8, store: 11)
}

test "a standing order that was taken away digs nothing" {
  var player = Player.new()
  screen = player.press("{make_thirsty_farm}{to_eastern_well}sysy")
  expect has_well(screen, 6, store: 19) and player.mark(eastern_well) == "(!"
  expect not screen.contains("deepened")
}

test "a standing order on a well that's low already waits for the harvest" {
  var player = Player.new()
  _ = player.press("{make_thirsty_farm}yy{keep_eastern_well}")
  expect player.mark(eastern_well) == "(!"
  for _ in 0..3 { expect player.press(" ").contains("Well, 6.0 m deep") }
  screen = player.press(" ")
  expect has_well(screen, 8, store: 44) and screen.contains(" 12 families ")
}

test "a standing order that the store can't pay for is kept for the next year" {
  var player = Player.new()
  screen = player.press("{make_thirsty_farm}ylxh{keep_eastern_well}y")
  expect has_well(screen, 6, store: 7) and is_kept_deep(screen, "yes")
  expect not screen.contains("deepened") and has_well(player.press("y"), 8, store: 21)
}

test "when the store can pay for one standing order of two, the western well has it" {
  var player = Player.new()
  screen = player.press(make_thirsty_farm + "y".repeat(16) + keep_both_wells + "y")
  expect has_well(screen, 6, store: 2) and screen.contains("1 well deepened.")
  expect has_well(player.press(to_eastern_well), 6, store: 2) and player.mark(eastern_well) == "(!"
}

test "the message counts the wells that were deepened, and the record leaves them out" {
  var player = Player.new()
  expect player.press("{make_thirsty_farm}yyy{keep_both_wells}y").contains(" 2 wells deepened.")
  expect not player.press("r").contains("deepened")
}

test "the message ends with how many wells were passed over" {
  var player = Player.new()
  expect message(player.press("{make_thirsty_farm}ylxh{keep_eastern_well}y"))
    == "Year 2 gave 36 baskets. 1 well passed over."
  expect message(player.press("y")) == "Year 3 gave 66 baskets. 1 well deepened."
  expect message(screen_after(make_thirsty_farm + "y".repeat(16) + keep_both_wells + "y"))
    == "Year 17 gave 54 baskets. 1 well deepened. 1 well passed over."
}

test "Space tells of a well that's passed over, just as y does" {
  screen = screen_after("{make_thirsty_farm}ylxh{keep_eastern_well}" + each("    ", "y"))
  expect message(screen) == "Year 2 gave 36 baskets. 1 well passed over."
}

test "a message that's too long for 80 columns is shortened, in a window of any size" {
  (years, news) = each(
    (14, "Year 18: 58 baskets. 2 families left. 2 wells deepened. 2 wells passed over."),
    (19, "Year 23: 48 baskets, -2 families, -2 groves, 2 deepened, 2 passed over."),
  )
  var player = Player.new(each((80, 24), (120, 30)))

  // This digs a well beside the first, and one in the east with five groves. The fourth comes
  // later.
  _ = player.press("hd" + "l".repeat(10) + "dkplpjpjphp+++a" + "h".repeat(9) + "kyyykdj")
  _ = player.press("y".repeat(years))
  expect player.state.game.oasis.wells().size == 4
  expect message(player.press("sksjhs" + "l".repeat(10) + "sy")) == news
}

test "standing orders save the thirsty farm, with one deepening each" {
  var player = Player.new(), deepenings = List<(Int, Plot)>()
  _ = player.press(make_thirsty_farm + keep_both_wells)
  for year in 1..=40 {
    before = player.state.game
    _ = player.press("y")
    for plot in helpers.deepened(before, player.state.game) { deepenings.push((year, plot)) }
  }

  expect deepenings == [(2, eastern_well), (4, village.first_well)]
  expect player.press("").contains("21 families   58 baskets   pool 51%")
}

test "nothing is dug after the harvest that ends the game" {
  var player = Player.new()
  screen = player.press("l+++ah" + "y".repeat(39) + "syr")
  expect player.state.game.is_over() and player.mark(village.first_well) == "(!"
  expect has_well(screen, 4, store: 40) and is_kept_deep(screen, "yes")
  expect player.press("s") == screen and not screen.contains("passed over")
}

test "the outlook carries out standing orders, and compares them with giving none" {
  screen = screen_after("{make_thirsty_farm}y{keep_both_wells}o")
  expect has_line(screen, "Deepening off") and screen.contains(" 10 families, pool 81%")
  expect has_ending(screen, 21, 51) and has_warnings(screen, "never", "never", "never", "never")
}

test "the outlook warns only of a well that standing orders leave low" {
  (keys, year) = each(
    ("", "year 2"),
    ("s", "year 2"),
    (keep_eastern_well, "year 5"),
    (keep_both_wells, "never"),
    // The store won't be able to pay.
    ("ylxh{keep_eastern_well}", "year 2"),
  )
  expect has_fact(
    screen_after("{make_thirsty_farm}{keys}o" + each("", "d")),
    "Well low or dry",
    year,
  )
}

test "a drought's outlook has standing orders too, with deepening off or on" {
  (switch, families, pool) = each(("", 20, 58), ("d", 21, 51))
  screen = screen_after("{make_thirsty_farm}{keep_eastern_well}ow{switch}")
  expect has_ending(screen, families, pool)
  expect has_warnings(screen, "year 4", "never", "never", "never")
  expect screen.contains(" 3 families, pool 99%")
}

test "a well that's kept deep is warned of if the last harvest leaves it low, as nothing is dug" {
  expect has_fact(screen_after("l+++ah" + "y".repeat(38) + "so"), "Well low or dry", "never")
  expect has_fact(screen_after("l+++ah" + "y".repeat(39) + "so"), "Well low or dry", "year 40")
}

test "seed 7's five usual years bear out an outlook with standing orders" {
  var player = Player.new(seed: 7)
  foreseen = listed_years(player.press("{make_thirsty_farm}{keep_both_wells}o"))
  expect listed_years(player.press("oyyyyyr")) == foreseen[..5]
  expect foreseen[..5] != listed_years(screen_after("{make_thirsty_farm}o"))[..5]
}

test "a visit shows a well before that year's standing order" {
  var player = Player.new()
  second = player.press("{make_thirsty_farm}{keep_eastern_well}o" + each("", "d") + "{down}\r")
  expect has_well(second, 6, store: 19) and is_kept_deep(second, "yes")
  expect player.mark(eastern_well) == "(!"
  expect has_well(player.press("]"), 8, store: 44)
}
