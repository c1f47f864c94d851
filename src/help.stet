// The page that opens a game, and says how to play it.
import extra/term_ui as ui
import extra/tui { Run, Style }
import ./verdict { goal_families, goal_pool_percent }
import ./village { term_years }
import ./well

const keys: List<(Text, Text)> = [
  ("arrows", "move (or h j k l)"),
  ("space", "let a season pass"),
  ("d", "dig a well, or deepen one"),
  ("y", "go on to the harvest"),
  ("p", "plant palms"),
  ("v", "view the fall, or the salt"),
  ("+ -", "grove's turns, well's share"),
  ("r", "read the village record"),
  ("a", "give all groves these turns"),
  ("o", "see the outlook"),
  ("x", "clear a plot"),
  ("? q", "this page, and quit"),
  ("s", "keep a well deep, or stop"),
  ("u", "undo an order"),
]

pub fn show() {
  ui.text(
    "You keep this village's water for {term_years} years. Leave it with {goal_families} families, and "
      + "with {goal_pool_percent}% of the pool. Families come when there are dates to spare.",
    style: Style { bold: true },
  )
  ui.text(
    "A well () waters groves Ψ up to {well.reach} plots away, and lifts {well.max_share} turns a week at most. "
      + "Its hollow spreads, dries up shallow wells ><, and reaches the spring years later. "
      + "Wells near the hills cost more, but take less from the pool. "
      + "A well marked (! is low, with less than a meter of water in it."
  )
  ui.text(
    "Three turns a week slake a grove, but all their salt stays behind. A fourth drains through, and "
      + "rinses the soil. Young palms v bear once they're three years old, and Ψ! is short of water."
  )
  ui.column(
    () => for pair in keys.chunks(2) {
      var runs = List<Run>()
      for (key, action) in pair {
        runs.push(Run { text: key.pad_start(6), style: Style { color: :cyan, bold: true } })
        runs.push(Run { text: " {action.pad_end(28)}" })
      }

      ui.styled_text(runs, wraps: false)
    }
  )
  ui.label("Press Enter to play.", style: Style { dim: true }, align: :right)
}
