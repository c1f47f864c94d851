// The outlook while it's open, and where the player is in it.
import ./outlook { Assumptions, Outlook }
import ./village { Entry, Village }

pub type Preview {
  // The whole App is copied for every key, and freezing this lets the copies share it.
  pub readonly outlook: Frozen<Outlook>,
  // The game's last year as it would be without this season's orders, if there are any to undo.
  pub readonly without_orders: Entry?,
  // This counts from the first coming harvest.
  pub readonly chosen: Size = 0,
} where chosen < outlook.harvests.size

// `undone` is the game as it was before this season's first order.
pub fn Preview.new(game: Village, undone: Frozen<Village>?, assumed: Assumptions) -> Preview {
  Preview {
    outlook: Frozen.of(Outlook(game, assumed)),
    without_orders: undone.map(earlier => Outlook(earlier.value, assumed).last_year()),
  }
}

// The choice stops at the first and last coming harvests.
pub fn Preview.choose(edit self, at: Int) { @chosen = at.clamp(0, @outlook.harvests.size - 1) }

pub fn Preview.step(edit self, years: Int) { @choose(@chosen + years) }
