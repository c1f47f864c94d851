// Amounts and events in words, as the pages and the messages all give them.
import ./village { Entry }

pub fn meters(millimeters: Int) -> Text { "{(F64(millimeters) / 1000.0).to_fixed(1)} m" }

pub fn meters_rounded_down(millimeters: Int) -> Text { meters(millimeters.floor_div(100) * 100) }

pub fn turns(count: Int) -> Text { count.with_noun("turn", "turns") }
pub fn baskets(count: Int) -> Text { count.with_noun("basket", "baskets") }
pub fn wells(count: Int) -> Text { count.with_noun("well", "wells") }
pub fn groves(count: Int) -> Text { count.with_noun("grove", "groves") }
pub fn families(count: Int) -> Text { count.with_noun("family", "families") }

// Says what happened in a year, apart from its harvest.
pub fn events(entry: Entry) -> Text {
  var sentences = List<Text>()
  if entry.arrivals > 0 { sentences.push("{families(entry.arrivals)} came.") }
  if entry.arrivals < 0 { sentences.push("{families(-entry.arrivals)} left.") }
  if entry.groves_lost > 0 { sentences.push("{groves(entry.groves_lost)} died.") }
  sentences.join(" ")
}

expect meters(4260) == "4.3 m" and families(1) == "1 family" and turns(0) == "0 turns"
