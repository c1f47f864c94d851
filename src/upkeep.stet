// The deepening of low wells after a harvest. It changes a village only by giving it orders.
import ./land { Plot, plots }
import ./oasis { Site }
import ./village { Village }
import ./well { Well }

// What came of the wells that were due to be deepened.
pub data Tally { deepened: Size = 0, passed_over: Size = 0 }

// Carries out the standing orders. Village.pass_season calls this after each harvest.
pub fn keep_wells_deep(edit game: Village) -> Tally {
  // A village that has given no standing order, or whose game is over, loses nothing by them.
  claim if (old game).is_over() or every site in (old game).oasis.sites {
    site is not :well(Well { is_kept_deep: true, .. })
  } {
    result == Tally {} and identical(game, old game)
  }

  claim has_kept_up(old game, game, kept_deep: true)

  // No standing order fails without a word, and none is said to have failed unless it did.
  claim (result.passed_over > 0)
    == any plot in plots { is_passed_over(old game, game, plot, kept_deep: true) }

  deepen_low_wells(edit game, kept_deep: true)
}

// Does the same for the wells that have no standing order, as the outlook may assume that I do.
pub fn deepen_other_wells(edit game: Village) {
  claim has_kept_up(old game, game, kept_deep: false)

  _ = deepen_low_wells(edit game, kept_deep: false)
}

fn deepen_low_wells(edit game: Village, kept_deep: Bool) -> Tally {
  // It only orders what the player could, at wells that the harvest left with under a meter.
  claim before Village.order(_, plot, order) {
    order == :dig
      and (old game).oasis.site(plot) is :well(shaft)
      and shaft.is_kept_deep == kept_deep
      and shaft.share > 0
      and (old game).oasis.aquifer.level(plot) - shaft.bottom < 1000
  }

  claim has_kept_up(old game, game, kept_deep)
  claim if every plot in plots { not is_due(old game, plot, kept_deep) } {
    result == Tally {} and identical(game, old game)
  }

  claim (result.passed_over > 0)
    == any plot in plots { is_passed_over(old game, game, plot, kept_deep) }

  if game.is_over() { return Tally {} }
  var tally = Tally {}
  wells = game.oasis.low_or_dry_wells()
  proof land.plots_are_in_order()
  for done, (plot, shaft) in wells {
    invariant village.differs_only_in_works(old game, game) and game.store <= (old game).store
    invariant tally.deepened > 0 or identical(game, old game)
    invariant tally == Tally {} or any each in plots { is_due(old game, each, kept_deep) }

    // The plots from this well on are untouched, and those before it are done.
    invariant every each in plots {
      if done < wells.size and each.index() >= wells[done].0.index() {
        game.oasis.site(each) == (old game).oasis.site(each)
      } else {
        is_seen_to(old game, game, each, kept_deep)
      }
    }

    invariant (tally.passed_over > 0)
      == any at in 0..done { is_passed_over(old game, game, wells[at].0, kept_deep) }

    if shaft.is_kept_deep != kept_deep or shaft.share == 0 { continue }

    // A well that's at the bedrock, or that the store can't pay for, is passed over.
    _ = game.order(plot, :dig) catch _ {
      tally.passed_over += 1
      continue
    }

    tally.deepened += 1
  }

  tally
}

// The rest of this file defines the terms that the claims use.

pub spec fn has_kept_up(before: Village, after: Village, kept_deep: Bool) -> Bool {
  village.differs_only_in_works(before, after)
    and after.store <= before.store
    and every plot in plots { is_seen_to(before, after, plot, kept_deep) }
}

spec fn is_due(game: Village, plot: Plot, kept_deep: Bool) -> Bool {
  not game.is_over()
    and game.oasis.site(plot) is :well(shaft)
    and shaft.is_kept_deep == kept_deep
    and shaft.share > 0
    and game.oasis.aquifer.level(plot) - shaft.bottom < 1000
}

spec fn is_passed_over(before: Village, after: Village, plot: Plot, kept_deep: Bool) -> Bool {
  is_due(before, plot, kept_deep) and after.oasis.site(plot) == before.oasis.site(plot)
}

// Says that a well that was due is deepened once, unless it's at the bedrock or what's left in the
// store can't pay for it, and that any other plot is as it was.
spec fn is_seen_to(before: Village, after: Village, plot: Plot, kept_deep: Bool) -> Bool {
  (site, now) = (before.oasis.site(plot), after.oasis.site(plot))

  // No order puts a well in the hills or the pool, but an Oasis could hold one there, and the
  // claims cover every Oasis. Digging there is refused, so such a well would stay as it is.
  can_be_dug = plot.terrain() is :gravel | :silt
  if site is :well(was) and is_due(before, plot, kept_deep) and can_be_dug {
    depth = min(was.bottom, 2000)
    now == :well(Well { ..was, bottom: was.bottom - depth })
      or (now == site and after.store < 4 * depth.ceil_div(1000))
  } else {
    now == site
  }
}
