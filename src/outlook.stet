// Where a village is heading. A copy of it is played to the end, by the game's own rules.
import ./upkeep
import ./verdict { goal_pool_percent }
import ./village { Entry, Village }

// The two switches. With both off, later years are usual and no more orders are given. Standing
// orders are carried out either way.
pub data Assumptions { has_drought: Bool = false, deepens: Bool = false }

pub type Outlook {
  // The village just after each coming harvest, before any deepening, even by a standing order.
  pub readonly harvests: List<Village>,
  // The first of those years in which each warning is true, for the warnings that ever are.
  first_years: Map<Warning, Size>,
} where harvests.size > 0

pub table Warning | title: Str {
  low_well        | "Well low or dry"
  salt            | "Salt hurts"
  palms_die       | "Palms die"
  small_pool      | "Pool under 40%"
}

// This is asked as each year ends, after the standing orders. So a well that they've mended isn't
// warned of, but one that's left to the deepening switch is.
fn Warning.is_true_of(self, future: Village) -> Bool {
  match self {
    :low_well => not future.oasis.low_or_dry_wells().is_empty()
    :salt => future.oasis.groves_hurt_by_salt() > 0
    :palms_die => future.record.last() is some(entry) and entry.groves_lost > 0
    :small_pool => future.oasis.aquifer.pool_percent() < goal_pool_percent
  }
}

pub fn Outlook.new(game: Village, assumed: Assumptions) -> Outlook {
  require not game.is_over()
  claim runs_to_the_end(game, result.harvests)

  play_out(game.with_forecast(assumed.has_drought), assumed.deepens)
}

pub proof fn gives_away_no_weather(one: Village, other: Village, assumed: Assumptions) {
  require not one.is_over(), village.stand_alike(one, other), one.weather() == other.weather()
  claim if Outlook(one, assumed) returns first {
    if Outlook(other, assumed) returns second { identical(first, second) }
  }
}

fn play_out(start: Village, deepens: Bool) -> Outlook {
  proved require not start.is_over()
  claim runs_to_the_end(start, result.harvests)

  var future = start, harvests = List<Village>(), first_years = Map<Warning, Size>()
  while not future.is_over() {
    // Each harvest so far is listed, and the copy is in the year after the last of them.
    invariant has_each_harvest(start, harvests)
    invariant future.seasons_passed / 4 == start.seasons_passed / 4 + harvests.size

    ended = future.pass_season() else continue
    harvests.push(ended.harvested)
    for warning in Warning.all {
      if not first_years.has(warning) and warning.is_true_of(future) {
        first_years[warning] = ended.entry.year
      }
    }

    if deepens { upkeep.deepen_other_wells(edit future) }
  }

  Outlook { harvests, first_years }
}

// The village as it would be when the game ends.
pub fn Outlook.ending(self) -> read Village { @harvests[@harvests.size - 1] }

pub fn Outlook.last_year(self) -> Entry {
  @ending().record.last() else panic("every harvest is recorded")
}

// Returns the year of the first coming harvest at which a warning is true, if there is one.
pub fn Outlook.first_year(self, warning: Warning) -> Size? { @first_years.get(warning) }

// Says that these are the harvests of this year and the ones after it, with none left out.
spec fn has_each_harvest(start: Village, harvests: [Village]) -> Bool {
  every at, future in harvests {
    future.seasons_passed == 4 * (start.seasons_passed / 4 + at + 1)
  }
}

spec fn runs_to_the_end(start: Village, harvests: [Village]) -> Bool {
  has_each_harvest(start, harvests) and harvests.last() is some(last) and last.is_over()
}
