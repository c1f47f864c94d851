// How groves share a well that can't give them all of their turns.
import ../climate { Season }
import ../oasis { Oasis }
import ../village
import ../well { turn_water }
import ./player { Player, cut_share_to_10, first_four, has_fact, make_eastern_farm }

fn Player.salt_of_first_four(self) -> List<Size> {
  first_four.map(plot => @state.game.oasis.soil(plot).salt)
}

fn Player.salt_of_other_groves(self) -> List<Size> {
  place = @state.game.oasis
  others = place.groves().filter(((plot, _)) => not first_four.has(plot))
  others.map(((plot, _)) => place.soil(plot).salt)
}

fn turns_of_first_four(place: Oasis) -> List<Int> {
  first_four.map(plot => place.soil(plot).water_received / turn_water)
}

test "groves on a short well lose alike, despite a farm across the pool" {
  var player = Player.new()
  _ = player.press(cut_share_to_10 + make_eastern_farm + "   ")
  for keys in ["lk", "j", "l", "hj"] {
    expect has_fact(player.press(keys), "Crop lost to thirst", "20%")
  }

  expect player.press(" ").contains("Year 1 gave 36 baskets.")
  expect turns_of_first_four(player.state.game.oasis) == [120, 120, 120, 120]
  expect player.salt_of_first_four() == [240, 240, 240, 240]
  expect player.salt_of_other_groves() == List.filled(6, Size(288))
}

test "groves that no well reaches have no bearing on the odd turns" {
  var player = Player.new()
  _ = player.press(cut_share_to_10 + "kkkkk" + "hp".repeat(10) + "y")
  expect player.salt_of_first_four() == [240, 240, 240, 240]
  expect player.salt_of_other_groves() == List.filled(10, Size(0))
}

test "a well with no share has no bearing on the odd turns" {
  var player = Player.new()
  expect player.press(cut_share_to_10 + "lkkkd" + "-".repeat(12)).contains("may give 0 turns")
  _ = player.press("kkhhhh" + "hp".repeat(6) + "y")
  expect player.salt_of_first_four() == [240, 240, 240, 240]
  expect player.salt_of_other_groves() == List.filled(6, Size(0))
}

test "asking for more wins a grove no more of the odd turns" {
  var player = Player.new()
  expect player.press(cut_share_to_10 + make_eastern_farm + "l+l+").count("Ψ4") == 2
  _ = player.press("y")
  expect player.salt_of_first_four() == [240, 240, 240, 240]
}

test "a new grove goes first in the queue, which outlasts a season and any change of turns" {
  // The fifth grove comes in spring. From then on a season has 24 odd turns, so they only come out
  // even after five seasons.
  var player = Player.new()
  _ = player.press("------ jjp ")
  expect player.salt_of_other_groves() + player.salt_of_first_four()
    == [58, 72 + 58, 72 + 58, 72 + 58, 72 + 56]
  _ = player.press(each("", "kl+", "kl+a", "klxu") + "    ")
  expect player.salt_of_other_groves() + player.salt_of_first_four() == [288, 360, 360, 360, 360]
}

test "groves stay within a turn of each other, every week, as their well runs low" {
  var player = Player.new()
  _ = player.press(make_eastern_farm + "l+++a")

  // No key passes a single week, so this follows a copy, and then checks it against the game.
  var place = copy player.state.game.oasis
  for year in 0..15 {
    for week in 0..48 {
      place.pass_week(48 * year + week, Season.all[week / 12], climate.weather(1, year + 1))
      totals = turns_of_first_four(place).sorted()
      expect totals[3] - totals[0] <= 1
    }

    _ = place.harvest()
  }

  _ = player.press("y".repeat(15))
  expect player.state.game.oasis == place
  expect place.site(village.first_well) is :well(shaft) and shaft.last_turns < 24
}

test "groves between a fresh well and a brackish one fare alike, whoever else draws on those" {
  // A well 16 m deep reaches the first four too. Then each well gets one grove of its own.
  var player = Player.new()
  _ = player.press("lllddddddd" + "kkkp" + "jjjhhhhp" + "+a" + "y".repeat(10))
  losses = first_four.map(plot => player.state.game.oasis.soil(plot).salt_damage()).sorted()
  expect losses[3] > 0 and losses[3] - losses[0] <= 1
}

test "two farms that aren't short get all of their turns" {
  var player = Player.new()
  expect player.press(make_eastern_farm + "y").contains("Year 1 gave 48 baskets.")
  expect player.salt_of_first_four() + player.salt_of_other_groves() == List.filled(10, Size(288))
  expect player.state.game.record[0].turns_pumped == 1440
}
