// Lemmas about the lists of wells and groves.
part of oasis

proof fn keeps_plot_order<T: Exact>(pick: fn(Plot) -> (Plot, T)?, count: Size) {
  require count <= plot_count
  require every plot in plots {
    if pick(plot) is some((picked, _)) { picked == plot }
  }

  claim is_in_plot_order(plots[..count].filter_map(pick))
  claim every (plot, _) in plots[..count].filter_map(pick) { plot.index() < count }

  land.plots_are_in_order()
  if count > 0 { keeps_plot_order(pick, count - 1) }
}

proof fn same_wells_draw_alike(
  supplies: [Size],
  requests: [Request],
  place: Oasis,
  wells: [(Plot, Well)],
  groves: [(Plot, Grove)],
  one: Size,
  other: Size,
) {
  require describes(supplies, requests, place, wells, groves), lists_wells(wells, place.sites)
  require one < groves.size, other < groves.size
  claim if have_same_wells(place, groves[one].0, groves[other].0) {
    rota.draw_alike(supplies, requests, one, other)
  }

  land.plots_are_in_order()
  prove every (plot, _) in wells { plots[plot.index()] == plot }
}

// What the rota says of groves by their positions in a list holds of them by their plots.
proof fn week_is_fair(
  before: Oasis,
  after: Oasis,
  dealt: [Turn],
  supplies: [Size],
  requests: [Request],
  wells: [(Plot, Well)],
  groves: [(Plot, Grove)],
  first_queue: [Size],
  queue: [Size],
) {
  require lists_wells(wells, before.sites), lists_groves(groves, before.sites)
  require has_followed(dealt, supplies, requests, before, after, wells, groves)
  require rota.is_possible(dealt, supplies, requests),
    rota.shares_shortages(dealt, supplies, requests)
  require rota.rotates_odd_turns(dealt, supplies, requests, first_queue, queue)
  require is_in_queue_order(first_queue, groves), rota.lists_each_once(queue, groves.size)
  require every at, (plot, _) in groves {
    after.site(plot) is :grove(palms) and palms.queue_place == place_in(queue, at) + 1
  }

  claim every one in plots {
    every other in plots { is_fair_week(before, after, one, other) }
  }

  prove every one, (first, _) in groves {
    every other, (second, _) in groves { is_fair_week(before, after, first, second) }
  } by {
    same_wells_draw_alike(supplies, requests, before, wells, groves, one, other)
  }
}
