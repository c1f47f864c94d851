// The date palms in one field.
import ./climate { weeks_per_season }
import ./soil { Percent }

part proofs/grove

pub const max_turns = 6

// Enough for a usual year, but with nothing over to rinse the soil.
pub const customary_turns = 3

// Palms bear nothing until they're this many years old. The help gives it in words.
pub const bearing_age = 3

const weeks_per_year = 4 * weeks_per_season

// Palms that get no more than this percentage of their water bear nothing.
const wilting_percent = 40

// Palms die after this many harvests in a row at which they had no strength.
const fatal_years = 2

pub type Turns = Int where 0 <= it <= max_turns

pub type Grove {
  // How many times a week the grove is to be watered.
  pub readonly turns: Turns = customary_turns,
  // How many times it was watered last week, if it had been planted by then.
  pub readonly last_turns: Size? = none,
  // How many it asked for then.
  last_asked: Turns = 0,
  // Its place in the queue for odd turns, counted from 1. A new grove has had none, so it goes
  // first.
  pub queue_place: Size = 0,
  pub readonly weeks_old: Size = 0,
  pub readonly failed_years: Size = 0,
  // The water that it has wanted and missed since the last harvest.
  wanted: Size = 0,
  missed: Size = 0,
} where missed <= wanted

pub fn Grove.new(years_old: Size = 0) -> Grove { Grove { weeks_old: years_old * weeks_per_year } }

pub fn Grove.with_turns(self, turns: Turns) -> Grove {
  claim result.turns == turns and Grove { ..result, turns: @turns } == self

  // Only a week's watering makes a grove short, or ends that.
  claim result.is_short() == @is_short()

  Grove { ..self, turns }
}

pub fn Grove.years_old(self) -> Size { @weeks_old / weeks_per_year }

pub fn Grove.is_dead(self) -> Bool { @failed_years >= fatal_years }

// Whether the wells gave it fewer turns last week than it asked for.
pub fn Grove.is_short(self) -> Bool { @last_turns is some(given) and given < @last_asked }

// Returns how much of a full crop palms of this age can bear.
pub fn Grove.maturity(self) -> Percent {
  if @years_old() < bearing_age { return 0 }
  match @years_old() - bearing_age {
    0 => 40
    1 => 70
    else => 100
  }
}

// Returns how much thirst costs it at a harvest, if it wants and gets `to_come` more before then.
pub fn Grove.thirst_damage(self, to_come: Size = 0) -> Percent {
  if @missed == 0 { return 0 }
  min(@missed * 100 * 100 / ((@wanted + to_come) * (100 - wilting_percent)), 100)
}

pub fn Grove.live_week(edit self, turns_given: Size, thirst: Size, drunk: Size) {
  require drunk <= thirst

  @last_turns = turns_given
  @last_asked = @turns
  @weeks_old += 1
  @wanted += thirst
  @missed += thirst - drunk
}

// Returns the baskets picked, of the `full_crop` that grown and healthy palms would bear here.
pub fn Grove.harvest(edit self, full_crop: Size, salt_damage: Percent) -> Size {
  claim result <= full_crop
  claim result == crop(old self, full_crop, salt_damage)

  // Grown palms that lack nothing bear it all.
  claim if old @weeks_old >= 5 * 48 and old @missed == 0 and salt_damage == 0 {
    result == full_crop
  }

  // Palms only die at a second harvest in a row that thirst and salt have left nothing of.
  claim @is_dead() == (old @failed_years > 0 and vigor(old self, salt_damage) == 0)
  claim (@failed_years > 0) == (vigor(old self, salt_damage) == 0)
  claim @thirst_damage() == 0 and @turns == old @turns and @queue_place == old @queue_place

  strength = (100 - @thirst_damage()) * (100 - salt_damage) / 100
  @failed_years = if strength == 0 { @failed_years + 1 } else { 0 }
  @missed = 0
  @wanted = 0
  (full_crop * @maturity() * strength + 5000) / 10_000
}

// Says that a grove is a week older, and has counted what it wanted and didn't get.
pub spec fn has_lived_week(before: Grove, after: Grove, thirst: Int, drunk: Int) -> Bool {
  after.weeks_old == before.weeks_old + 1
    and after.wanted == before.wanted + thirst
    and after.missed == before.missed + thirst - drunk
    and after.failed_years == before.failed_years
}

// Says that a grove has wanted this much more water, and hasn't forgotten any that it missed.
pub spec fn has_thirsted(before: Grove, after: Grove, thirst: Int) -> Bool {
  after.wanted == before.wanted + thirst and after.missed >= before.missed
}

// Says that a grove's loss hasn't fallen, and is just the same if it has missed no more water.
pub spec fn is_lost_for_good(before: Grove, loss: Int, after: Grove, later_loss: Int) -> Bool {
  later_loss >= loss and (after.missed > before.missed or later_loss == loss)
}

pub spec fn differs_only_in_queue(before: Grove, after: Grove) -> Bool {
  after == Grove { ..before, queue_place: after.queue_place }
}

// The percentage of a crop that thirst and salt leave.
pub spec fn vigor(palms: Grove, salt_damage: Percent) -> Int {
  (100 - palms.thirst_damage()) * (100 - salt_damage) / 100
}

// To the nearest basket.
pub spec fn crop(palms: Grove, full_crop: Int, salt_damage: Percent) -> Int {
  (full_crop * palms.maturity() * vigor(palms, salt_damage) + 5000) / 10_000
}
