// How the village remembers the keeper of its water.
import ./village { Village }

// What the player aims to leave behind at the end of the term.
pub const goal_families = 28
pub const goal_pool_percent = 40

const smallest_village = 5

pub table Verdict | title: Str          | story: Str {
  living          | "A living oasis"    | "The village has grown, and its children still swim at the spring."
  borrowed        | "A borrowed plenty" | "The village is large, but it has drunk its grandchildren's water."
  quiet           | "A quiet pool"      | "The pool is still wide, but the young went elsewhere to find bread."
  fading          | "A fading village"  | "The pool has shrunk, and there's little to show for it."
  abandoned       | "Sand and salt"     | "Hardly anyone is left among the dead palms."
}

// Returns none while the game goes on.
pub fn of(game: Village) -> Verdict? {
  if not game.is_over() { return none }
  judge(game.families, game.oasis.aquifer.pool_percent())
}

fn judge(families: Size, pool_percent: Int) -> Verdict {
  if families < smallest_village { return :abandoned }
  match (families >= goal_families, pool_percent >= goal_pool_percent) {
    (true, true) => :living
    (true, false) => :borrowed
    (false, true) => :quiet
    (false, false) => :fading
  }
}
