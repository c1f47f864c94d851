// The deepening of low wells after a harvest. It changes a village only by giving it orders.
import ./village { Village }

pub fn deepen_low_wells(edit game: Village) {
  // It only orders what the player could, at wells that the harvest left with under a meter.
  claim before Village.order(_, plot, order) {
    order == :dig
      and (old game).oasis.site(plot) is :well(shaft)
      and shaft.share > 0
      and (old game).oasis.aquifer.level(plot) - shaft.bottom < 1000
  }

  for (plot, shaft) in game.oasis.low_or_dry_wells() {
    if shaft.share == 0 { continue }

    // A well that's at the bedrock, or that the store can't pay for, is passed over.
    _ = game.order(plot, :dig) catch _ { continue }
  }
}
