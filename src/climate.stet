// Seasons and weather.
import random
import ./aquifer { usual_hill_level }
import ./land { Height, meter }

pub const weeks_per_season = 12

// `thirst` is what a field loses in a week of a usual year.
pub table Season | title: Str | thirst: Size {
  winter         | "Winter"   | 48
  spring         | "Spring"   | 96
  summer         | "Summer"   | 144
  autumn         | "Autumn"   | 96
}

// A year's heat is felt in the fields at once, but its rain falls only on the distant hills.
pub table Weather | title: Str | thirst_percent: Size | hill_level: Height {
  wet             | "wet"      | 92                   | usual_hill_level + 6 * meter
  usual           | "usual"    | 100                  | usual_hill_level
  dry             | "dry"      | 115                  | usual_hill_level - 6 * meter
}

pub fn thirst(season: Season, weather: Weather) -> Size {
  season.thirst * weather.thirst_percent / 100
}

// Returns what a field loses from the start of a season to the end of that year.
pub fn thirst_until_harvest(season: Season, weather: Weather) -> Size {
  weeks_per_season * Season.all[Int(season)..].sum(later => thirst(later, weather))
}

// Returns the weather of a year, counted from 1. A game always opens with a usual one.
pub fn weather(seed: Int, year: Int) -> Weather {
  if year == 1 { return :usual }
  var rng = random.stream(seed, year)
  match rng.below(4) {
    0 => :wet
    1 => :dry
    else => :usual
  }
}

const drought_years = 5

// Weather that's assumed from some year on, in place of a seed's. `weather` is that year's own.
pub data Forecast { year: Size, weather: Weather, has_drought: Bool }

pub fn Forecast.weather_in(self, year: Size) -> Weather {
  if year <= @year { return @weather }
  if @has_drought and year - @year <= drought_years { :dry } else { :usual }
}

test "a seed decides the weather, and has years of every kind" {
  years = List.filled_by(40, at => weather(7, at + 1))
  expect years[0] == :usual and years.has(each(Weather.all))
  expect years != List.filled_by(40, at => weather(8, at + 1))
}

test "summer is thirstiest, and more so in a dry year" {
  expect thirst(:winter, :usual) < thirst(:summer, :usual) < thirst(:summer, :dry)
}
