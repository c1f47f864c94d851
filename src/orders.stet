// What the player can order on a plot, and what it costs in baskets of dates.
import ./grove { Grove, Turns }
import ./land { Height, Plot, meter }
import ./oasis { Oasis, Site }
import ./well { Share, Well }

pub const planting_cost = 8
pub const cost_per_meter = 4

// A new well goes at least this far below the water, and each deepening adds this much.
const first_sump = 2 * meter
const deepening = 2 * meter

const share_step = 2

// `more` and `less` change a grove's turns or a well's share. `keep_deep` gives a well a standing
// order, or takes that away.
pub type Order = dig | plant | clear | more | less | keep_deep

pub type Refusal =
  | in_hills
  | in_pool
  | occupied
  | at_bedrock
  | already_bare
  | nothing_to_set
  | at_most
  | at_least
  | not_a_well
  | too_dear

// What an order would leave on its plot.
pub data Plan { site: Site, cost: Size = 0 }

pub fn plan(place: Oasis, plot: Plot, order: Order) -> Plan {
  claim if plot.terrain() is :hills | :pool_bed { fails }

  // Open ground can always be dug or planted.
  claim if plot.terrain() is :gravel | :silt
      and place.site(plot) is :bare | :dead_palms
      and order is :dig | :plant {
    succeeds
  }

  // A meter costs 4 baskets and a grove costs 8. Everything else is free.
  claim if succeeds {
    match order {
      :dig =>
        result.site is :well(dug) and result.cost == 4 * meters_dug(place.site(plot), plot, dug)
      :plant => result.site is :grove(_) and result.cost == 8
      :clear | :more | :less | :keep_deep => result.cost == 0
    }
  }

  claim if succeeds { is_outcome(order, place.site(plot), result.site) }

  if plot.terrain() == :hills { fail Refusal.in_hills }
  if plot.terrain() == :pool_bed { fail Refusal.in_pool }

  site = place.site(plot)
  match order {
    :dig => match site {
      :bare | :dead_palms => new_well(plot.ground(), place.aquifer.level(plot))
      :well(shaft) => deeper_well(shaft)
      :grove(_) => fail Refusal.occupied
    }
    :plant => match site {
      :bare | :dead_palms => Plan { site: :grove(Grove.new()), cost: planting_cost }
      :well(_) | :grove(_) => fail Refusal.occupied
    }
    :clear => if site is :bare { fail Refusal.already_bare } else { Plan { site: :bare } }
    :more => Plan { site: adjusted(site, 1) else fail Refusal.at_most }
    :less => Plan { site: adjusted(site, -1) else fail Refusal.at_least }
    :keep_deep => {
      :well(shaft) = site else fail Refusal.not_a_well
      Plan { site: :well(Well { ..shaft, is_kept_deep: not shaft.is_kept_deep }) }
    }
  }
}

// Says that an order did what it's for, and no more. Only clearing removes a well or living palms.
spec fn is_outcome(order: Order, before: Site, after: Site) -> Bool {
  step = if order == :more { 1 } else { -1 }
  match (order, before, after) {
    (:clear, _, :bare) => true
    (:plant, :bare | :dead_palms, :grove(now)) => now.weeks_old == 0 and now.turns == 3
    (:dig, :bare | :dead_palms, :well(now)) => now.share == 24 and not now.is_kept_deep
    (:dig, :well(was), :well(now)) => now.bottom == max(was.bottom - 2000, 0)
      and now.share == was.share
      and now.is_kept_deep == was.is_kept_deep
    (:more | :less, :well(was), :well(now)) => now.share == was.share + 2 * step
      and now.bottom == was.bottom
      and now.is_kept_deep == was.is_kept_deep
    (:more | :less, :grove(was), :grove(now)) =>
      now.turns == was.turns + step and now == was.with_turns(now.turns)
    (:keep_deep, :well(was), :well(now)) => now.is_kept_deep != was.is_kept_deep
      and now == Well { ..was, is_kept_deep: now.is_kept_deep }
    else => false
  }
}

// Part of a meter counts as a whole one.
spec fn meters_dug(before: Site, plot: Plot, dug: Well) -> Int {
  top = if before is :well(shaft) { shaft.bottom } else { plot.ground() }
  (top - dug.bottom).ceil_div(1000)
}

fn new_well(ground: Height, level: Height) -> Plan {
  // It goes two to three meters below the water, unless the bedrock stops it.
  claim result.site is :well(dug)
    and min(level, ground) - dug.bottom < 3000
    and (dug.bottom == 0 or min(level, ground) - dug.bottom >= 2000)

  depth = (ground - min(level, ground) + first_sump).round_up(meter)
  bottom = max(ground - depth, 0)
  Plan { site: :well(Well { bottom }), cost: digging_cost(ground - bottom) }
}

fn deeper_well(shaft: Well) -> Plan {
  if shaft.bottom == 0 { fail Refusal.at_bedrock }
  bottom = max(shaft.bottom - deepening, 0)
  Plan { site: :well(Well { ..shaft, bottom }), cost: digging_cost(shaft.bottom - bottom) }
}

fn digging_cost(depth: Size) -> Size { depth.ceil_div(meter) * cost_per_meter }

// Returns none if the setting is already at that end of its range.
fn adjusted(site: Site, steps: Int) -> Site? {
  match site {
    :grove(palms) => Site.grove(palms.with_turns(try Turns.of(palms.turns + steps)))
    :well(shaft) =>
      Site.well(Well { ..shaft, share: try Share.of(shaft.share + steps * share_step) })
    :bare | :dead_palms => fail Refusal.nothing_to_set
  }
}
