// Why groves that draw on the same wells go short together. The rota proves that of positions in
// its lists, and these lemmas carry it over to the plots.
part of oasis

proof fn same_wells_draw_alike(
  supplies: [Size],
  salinities: [Size],
  requests: [Request],
  place: Oasis,
  wells: [(Plot, Well)],
  groves: [(Plot, Grove)],
  one: Size,
  other: Size,
) {
  require describes(supplies, salinities, requests, place, wells, groves)
  require lists_wells(wells, place.sites)
  require one < groves.size, other < groves.size
  claim if have_same_wells(place, groves[one].0, groves[other].0) {
    rota.draw_alike(supplies, requests, one, other)
  }

  land.plots_are_in_order()
  prove every (plot, _) in wells { plots[plot.index()] == plot }
}

// What the rota says of groves by their positions in a list holds of them by their plots.
proof fn week_is_fair(
  before: Oasis,
  after: Oasis,
  dealt: [Turn],
  supplies: [Size],
  salinities: [Size],
  requests: [Request],
  wells: [(Plot, Well)],
  groves: [(Plot, Grove)],
  first_queue: [Size],
  queue: [Size],
) {
  require lists_wells(wells, before.sites), lists_groves(groves, before.sites)
  require describes(supplies, salinities, requests, before, wells, groves)
  require has_delivered(dealt, before, after, wells, groves)
  require rota.is_possible(dealt, supplies, requests),
    rota.shares_shortages(dealt, supplies, requests)
  require rota.rotates_odd_turns(dealt, supplies, requests, first_queue, queue)
  require is_in_queue_order(first_queue, groves), rota.lists_each_once(queue, groves.size)
  require every at, (plot, _) in groves {
    after.site(plot) is :grove(palms) and palms.queue_place == place_in(queue, at) + 1
  }

  claim every one in plots {
    every other in plots { is_fair_week(before, after, one, other) }
  }

  prove every one, (first, _) in groves {
    every other, (second, _) in groves { is_fair_week(before, after, first, second) }
  } by {
    same_wells_draw_alike(supplies, salinities, requests, before, wells, groves, one, other)
  }
}
