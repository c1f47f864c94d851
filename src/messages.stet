// All that the message line says, about an order or a harvest.
import ./grove { Turns }
import ./land { Plot }
import ./layout { message_width }
import ./orders { Order, Refusal }
import ./upkeep { Tally }
import ./village { Entry, Village }
import ./well { Well }
import ./words

pub const undone = "Took that order back."
pub const nothing_to_undo = "Only this season's orders can be taken back."
pub const no_turns_to_copy = "Move to a grove, to give its turns to all the others."
pub const game_over = "Your time as keeper is over. Press n for a new village."

pub table refusal(reason: Refusal) -> Str {
  :in_hills       => "The hills are solid rock."
  :in_pool        => "The bed of the pool belongs to everyone."
  :occupied       => "That plot is in use. Clear it first."
  :at_bedrock     => "That well is down to the bedrock."
  :already_bare   => "There's nothing here to clear."
  :nothing_to_set => "Move to a grove or a well to change its turns."
  :at_most        => "That's as many turns as it can take."
  :at_least       => "It has no turns left to take away."
  :not_a_well     => "Only a well can be kept deep. Move to one first."
  :too_dear       => "There aren't enough dates in the store to pay for that."
}

// Says what came of an order. `game` is as the order left it.
pub fn order_news(order: Order, plot: Plot, game: Village, cost: Size) -> Text {
  match game.oasis.site(plot) {
    :well(shaft) if order == :dig =>
      "Dug down to {words.meters(plot.ground() - shaft.bottom)}, for {cost} baskets."
    :well(shaft) if order == :keep_deep => standing_order_news(shaft)
    :well(shaft) => "This well may give {words.turns(shaft.share)} a week."
    :grove(_) if order == :plant =>
      "Planted palms, for {cost} baskets. {first_crop_news(game.first_crop_year())}"
    :grove(palms) => "This grove is to have {words.turns(palms.turns)} a week."
    :bare | :dead_palms => "Cleared the plot. Press u if that was a slip."
  }
}

fn standing_order_news(shaft: Well) -> Text {
  if not shaft.is_kept_deep { return "This well is no longer kept deep." }
  if shaft.bottom == 0 { return "The order is given, but this well can go no deeper." }
  if shaft.share == 0 {
    return "The order is given, but this well won't be deepened while its share is 0."
  }

  "This well is to be deepened after any harvest that leaves it low or dry."
}

fn first_crop_news(year: Size) -> Text {
  if year > village.term_years { return "The game will end before they bear." }
  "They'll first bear in year {year}."
}

pub fn all_turns_news(turns: Turns) -> Text {
  "Every grove is to have {words.turns(turns)} a week."
}

// Uses the fullest wording that fits. Each has all of the counts.
pub fn harvest_news(entry: Entry, tally: Tally) -> Text {
  happenings = [words.events(entry), wells_that(tally.deepened, "deepened")]
  passed_over = wells_that(tally.passed_over, "passed over")
  full =
    joined(["Year {entry.year} gave {words.baskets(entry.harvest)}."] + happenings + [passed_over])
  if full.size <= message_width { return full }

  shorter =
    joined(["Year {entry.year}: {words.baskets(entry.harvest)}."] + happenings + [passed_over])
  if shorter.size <= message_width { shorter } else { terse_news(entry, tally) }
}

fn wells_that(count: Size, fate: Str) -> Text {
  if count == 0 { "" } else { "{words.wells(count)} {fate}." }
}

fn joined(sentences: [Text]) -> Text { sentences.filter(each => not each.is_empty()).join(" ") }

fn terse_news(entry: Entry, tally: Tally) -> Text {
  var counts: List<Text> = [words.baskets(entry.harvest)]
  if entry.arrivals > 0 { counts.push("+{words.families(entry.arrivals)}") }
  if entry.arrivals < 0 { counts.push("-{words.families(-entry.arrivals)}") }
  if entry.groves_lost > 0 { counts.push("-{words.groves(entry.groves_lost)}") }
  if tally.deepened > 0 { counts.push("{tally.deepened} deepened") }
  if tally.passed_over > 0 { counts.push("{tally.passed_over} passed over") }
  "Year {entry.year}: {counts.join(", ")}."
}
