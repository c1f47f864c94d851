// The outlook while it's open, and where the player is in it.
import ./app { Lens }
import ./land { Plot }
import ./outlook { Assumptions, Outlook }
import ./village { Entry, Village }

pub type Preview {
  // The whole App is copied for every key, and freezing this lets the copies share it.
  pub readonly outlook: Frozen<Outlook>,
  // The game's last year as it would be without this season's orders, if there are any to undo.
  pub readonly without_orders: Entry?,
  // This counts from the first coming harvest.
  pub readonly chosen: Size = 0,
  // Whether the chosen year's map is shown, in place of the list of years.
  pub is_visiting: Bool = false,
  // Visits have their own cursor and lens, so that the player's stay as they were left.
  pub cursor: Plot,
  pub lens: Lens,
} where chosen < outlook.harvests.size

// `undone` is the game as it was before this season's first order.
pub fn Preview.new(
  game: Village,
  undone: Frozen<Village>?,
  assumed: Assumptions,
  cursor: Plot,
  lens: Lens,
) -> Preview {
  Preview {
    outlook: Frozen.of(Outlook(game, assumed)),
    without_orders: undone.map(earlier => Outlook(earlier.value, assumed).last_year()),
    cursor,
    lens,
  }
}

// The village just after the chosen year's harvest.
pub fn Preview.future(self) -> read Village { @outlook.harvests[@chosen] }

// The choice stops at the first and last coming harvests.
pub fn Preview.choose(edit self, at: Int) { @chosen = at.clamp(0, @outlook.harvests.size - 1) }

pub fn Preview.step(edit self, years: Int) { @choose(@chosen + years) }
