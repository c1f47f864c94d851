// Wording that several parts of the screen share.
import ./village { Entry }

pub fn meters(millimeters: Int) -> Text { "{(F64(millimeters) / 1000.0).to_fixed(1)} m" }

pub fn turns(count: Int) -> Text { count.with_noun("turn", "turns") }
pub fn baskets(count: Int) -> Text { count.with_noun("basket", "baskets") }
pub fn wells(count: Int) -> Text { count.with_noun("well", "wells") }
pub fn groves(count: Int) -> Text { count.with_noun("grove", "groves") }
pub fn families(count: Int) -> Text { count.with_noun("family", "families") }

// Says what happened in a year, apart from its harvest.
pub fn events(entry: Entry) -> Text {
  var sentences = List<Text>()
  if entry.arrivals > 0 { sentences.push("{families(entry.arrivals)} came.") }
  if entry.arrivals < 0 { sentences.push("{families(-entry.arrivals)} left.") }
  if entry.groves_lost > 0 { sentences.push("{groves(entry.groves_lost)} died.") }
  sentences.join(" ")
}

pub fn harvest_news(entry: Entry, wells_deepened: Size) -> Text {
  news = "Year {entry.year} gave {baskets(entry.harvest)}. {events(entry)}"
  if wells_deepened == 0 { news } else { "{news.trim_end()} {wells(wells_deepened)} deepened." }
}

expect meters(4260) == "4.3 m" and families(1) == "1 family" and turns(0) == "0 turns"

test "a harvest's news has all that happened, and fits a line of 80 with its margin" {
  // No family leaves after a harvest of 1,000, so this is about as long as it gets.
  entry = Entry {
    year: 39,
    weather: :usual,
    harvest: 100,
    pool_percent: 0,
    families: 45,
    arrivals: -45,
    groves_lost: 100,
    turns_pumped: 0,
    salt_in_fields: 0,
  }

  news = harvest_news(entry, 10)
  expect news == "Year 39 gave 100 baskets. 45 families left. 100 groves died. 10 wells deepened."
  expect news.size < 80
}
