// Facts about the plot under the cursor and about the village.
import extra/term_ui as ui
import extra/tui { Style }
import ./economy
import ./grove { Grove }
import ./land { Plot }
import ./oasis { Oasis }
import ./orders { Order }
import ./village { Village }
import ./well { Well }
import ./widgets { fact, heading }
import ./words

pub const width = 28

pub fn show(game: Village, cursor: Plot) {
  // A fixed height keeps the rest from jumping as the cursor moves.
  ui.column(height: :fixed(8), () => plot_facts(game, cursor))
  village_facts(game)
}

fn plot_facts(game: Village, plot: Plot) {
  place = game.oasis
  terrain = plot.terrain()
  match place.site(plot) {
    :well(shaft) => well_facts(place, plot, shaft)
    :grove(palms) => grove_facts(game, plot, palms)
    :dead_palms => open_facts(place, plot, "Dead palms")
    :bare => match terrain {
      :hills => described(
        terrain.title,
        "Rain that falls far away seeps in here, and creeps toward the spring.",
      )
      :pool_bed => described(terrain.title, "The spring feeds it, and caravans pay to water here.")
      :gravel | :silt => open_facts(place, plot, terrain.title)
    }
  }

  fact("Water has fallen", words.meters(max(place.aquifer.fall(plot), 0)))
}

fn described(title: Str, description: Str) {
  heading(title)
  ui.text(description)
}

fn well_facts(place: Oasis, plot: Plot, shaft: Well) {
  level = place.aquifer.level(plot)
  condition = shaft.condition(level)
  heading("Well, {words.meters(plot.ground() - shaft.bottom)} deep")
  fact(
    "Water in it",
    if condition == :dry { "dry" } else { words.meters_rounded_down(level - shaft.bottom) },
    is_bad: condition != :sound,
  )
  fact("Share (+/-)", words.turns(shaft.share))
  fact("Gave last week", words.turns(shaft.last_turns))
  fact("Salt in a turn", "{shaft.salinity()}", is_bad: shaft.bottom < well.brackish_level)
  price(place, plot, :dig, "Deepen (d)")
  fact("Kept deep (s)", if shaft.is_kept_deep { "yes" } else { "no" })
}

fn grove_facts(game: Village, plot: Plot, palms: Grove) {
  lost = game.lost_to_thirst(palms)
  heading("Grove, {palms.years_old().with_noun("year", "years")} old")
  fact("Watering (+/-)", words.turns(palms.turns))
  fact(
    "Got last week",
    if palms.last_turns is some(got) { words.turns(got) } else { "-" },
    is_bad: palms.is_short(),
  )
  fact("Crop lost to thirst", "{lost}%", is_bad: lost > 0)
  salt_facts(game.oasis, plot)
}

fn salt_facts(place: Oasis, plot: Plot) {
  damage = place.soil(plot).salt_damage()
  fact("Crop lost to salt", "{damage}%", is_bad: damage > 0)
  fact("Salt", place.soil(plot).salt.with_commas(), is_bad: damage > 0)
}

fn open_facts(place: Oasis, plot: Plot, title: Str) {
  heading("{title}, bears {plot.terrain().full_crop} a year")
  wells = place.wells().count(((source, _)) => well.reaches(source, plot))
  fact("Wells in reach", "{wells}", is_bad: wells == 0)
  price(place, plot, :dig, "Dig a well (d)")
  price(place, plot, :plant, "Plant palms (p)")
  salt_facts(place, plot)
}

// An order that can't be given here has no price to show.
fn price(place: Oasis, plot: Plot, order: Order, name: Str) {
  plan = orders.plan(place, plot, order) catch _ { return }
  fact(name, "{plan.cost} baskets")
}

fn village_facts(game: Village) {
  heading("Village")
  fact("Eats in a year", "{game.families * economy.ration} baskets")
  if game.record.last() is some(entry) {
    tolls = economy.tolls(entry.pool_percent)
    fact(
      "Harvest + tolls",
      "{entry.harvest} + {tolls}",
      is_bad: entry.harvest + tolls < game.families * economy.ration,
    )
  }

  for warning in warnings(game.oasis) { ui.label(warning, style: Style { color: :red }) }
}

fn warnings(place: Oasis) -> List<Text> {
  low = place.low_or_dry_wells().size
  short = place.groves().count(((_, palms)) => palms.is_short())
  salty = place.groves_hurt_by_salt()

  var lines = List<Text>()
  if low > 0 { lines.push("! {words.wells(low)} low or dry") }
  if short > 0 { lines.push("! {words.groves(short)} short of water") }
  if salty > 0 { lines.push("! {words.groves(salty)} hurt by salt") }
  lines
}
