// Wording that several parts of the screen share.
import ./upkeep { Tally }
import ./village { Entry }

// What the smallest window has room for in a message, after its margin.
const message_width = 79

pub fn meters(millimeters: Int) -> Text { "{(F64(millimeters) / 1000.0).to_fixed(1)} m" }

pub fn meters_rounded_down(millimeters: Int) -> Text { meters(millimeters.floor_div(100) * 100) }

pub fn turns(count: Int) -> Text { count.with_noun("turn", "turns") }
pub fn baskets(count: Int) -> Text { count.with_noun("basket", "baskets") }
pub fn wells(count: Int) -> Text { count.with_noun("well", "wells") }
pub fn groves(count: Int) -> Text { count.with_noun("grove", "groves") }
pub fn families(count: Int) -> Text { count.with_noun("family", "families") }

// Says what happened in a year, apart from its harvest.
pub fn events(entry: Entry) -> Text {
  var sentences = List<Text>()
  if entry.arrivals > 0 { sentences.push("{families(entry.arrivals)} came.") }
  if entry.arrivals < 0 { sentences.push("{families(-entry.arrivals)} left.") }
  if entry.groves_lost > 0 { sentences.push("{groves(entry.groves_lost)} died.") }
  sentences.join(" ")
}

// Uses the fullest wording that fits. Each has all of the counts.
pub fn harvest_news(entry: Entry, tally: Tally) -> Text {
  happenings = [events(entry), wells_that(tally.deepened, "deepened")]
  passed_over = wells_that(tally.passed_over, "passed over")
  full = joined(["Year {entry.year} gave {baskets(entry.harvest)}."] + happenings + [passed_over])
  if full.size <= message_width { return full }

  shorter = joined(["Year {entry.year}: {baskets(entry.harvest)}."] + happenings + [passed_over])
  if shorter.size <= message_width { shorter } else { terse_news(entry, tally) }
}

fn wells_that(count: Size, fate: Str) -> Text {
  if count == 0 { "" } else { "{wells(count)} {fate}." }
}

fn joined(sentences: [Text]) -> Text { sentences.filter(each => not each.is_empty()).join(" ") }

fn terse_news(entry: Entry, tally: Tally) -> Text {
  var counts: List<Text> = [baskets(entry.harvest)]
  if entry.arrivals > 0 { counts.push("+{families(entry.arrivals)}") }
  if entry.arrivals < 0 { counts.push("-{families(-entry.arrivals)}") }
  if entry.groves_lost > 0 { counts.push("-{groves(entry.groves_lost)}") }
  if tally.deepened > 0 { counts.push("{tally.deepened} deepened") }
  if tally.passed_over > 0 { counts.push("{tally.passed_over} passed over") }
  "Year {entry.year}: {counts.join(", ")}."
}

expect meters(4260) == "4.3 m" and families(1) == "1 family" and turns(0) == "0 turns"
