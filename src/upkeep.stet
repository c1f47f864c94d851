// The deepening of low wells after a harvest. It changes a village only by giving it orders.
import ./village { Village }

// Carries out the standing orders, and returns how many wells it deepened.
pub fn keep_wells_deep(edit game: Village) -> Size { deepen_low_wells(edit game, kept_deep: true) }

// Does the same for the wells that have no standing order, as the outlook may assume that I do.
pub fn deepen_other_wells(edit game: Village) { _ = deepen_low_wells(edit game, kept_deep: false) }

fn deepen_low_wells(edit game: Village, kept_deep: Bool) -> Size {
  // It only orders what the player could, at wells that the harvest left with under a meter.
  claim before Village.order(_, plot, order) {
    order == :dig
      and (old game).oasis.site(plot) is :well(shaft)
      and shaft.is_kept_deep == kept_deep
      and shaft.share > 0
      and (old game).oasis.aquifer.level(plot) - shaft.bottom < 1000
  }

  if game.is_over() { return 0 }
  var deepened: Size = 0
  for (plot, shaft) in game.oasis.low_or_dry_wells() {
    if shaft.is_kept_deep != kept_deep or shaft.share == 0 { continue }

    // A well that's at the bedrock, or that the store can't pay for, is passed over.
    _ = game.order(plot, :dig) catch _ { continue }
    deepened += 1
  }

  deepened
}
