// A well, and what it can give.
import ./land { Height, Plot, meter }

// The water in one watering turn. Three turns a week match a field's thirst over a usual year.
pub const turn_water = 32

// The most turns that one well can lift in a week.
pub const max_share = 24

// A well waters fields that are up to this many plots away.
pub const reach = 3

// Water is fresh down to this height, and saltier from there to the bedrock.
pub const brackish_level = 13 * meter

// A well with less water than this in it will soon be unable to give its share.
const low_water = meter

pub type Condition = sound | low | dry

pub type Share = Int where 0 <= it <= max_share

pub data Well {
  bottom: Height,
  // The most turns that it's allowed to give in a week.
  share: Share = max_share,
  // The turns that it gave last week.
  last_turns: Size = 0,
  // Whether it has a standing order, to be deepened after any harvest that leaves it low or dry.
  is_kept_deep: Bool = false,
}

pub fn reaches(well: Plot, field: Plot) -> Bool {
  // The 1 rounds the circle out, so that it has no single plots at its tips.
  well.squared_distance(field) <= reach * reach + 1
}

// Returns how many whole turns stand in the well when the water is at this level.
pub fn Well.standing_turns(self, level: Height) -> Size { max(level - @bottom, 0) / turn_water }

pub fn Well.condition(self, level: Height) -> Condition {
  if @standing_turns(level) == 0 { return :dry }
  if level - @bottom < low_water { :low } else { :sound }
}

// Returns how many turns it can give in a week that begins with the water at this level.
pub fn Well.supply(self, level: Height) -> Size {
  // It holds nothing back: one more turn would go over its share, or below its bottom.
  claim result == @share or level - (result + 1) * turn_water < @bottom

  min(@share, @standing_turns(level))
}

// Returns the units of salt in one turn of its water.
pub fn Well.salinity(self) -> Size {
  claim result == salt_in_turn(@bottom)

  2 + max(brackish_level - @bottom, 0).ceil_div(3 * meter)
}

// A turn brings 2 units, and 1 more for each 3 m, or part of that, of the well that's below 13 m.
pub spec fn salt_in_turn(bottom: Height) -> Int {
  match bottom {
    0..=999 => 7
    1000..=3999 => 6
    4000..=6999 => 5
    7000..=9999 => 4
    10_000..=12_999 => 3
    else => 2
  }
}

test "a well reaches a rounded square, seven plots across" {
  center = Plot { column: 8, row: 5 }
  reached = land.plots.filter(plot => reaches(center, plot))
  for row, half_width in [-1, -1, 1, 2, 3, 3, 3, 2, 1, -1] {
    expect reached.filter(plot => plot.row == row)
      == land.plots.filter(plot => plot.row == row and (plot.column - 8).abs() <= half_width)
  }
}

test "a well gives its share, or as much as stands in it" {
  (level, turns) = each((9000, 0), (10_000, 0), (10_031, 0), (10_100, 3), (15_000, 8))
  expect Well { bottom: 10_000, share: 8 }.supply(level) == turns
}

test "deeper water is saltier" {
  (bottom, salt) = each((25_000, 2), (13_000, 2), (12_999, 3), (7000, 4), (0, 7))
  expect Well { bottom }.salinity() == salt
}
