// A lemma about the lists of wells and groves.
part of oasis

proof fn keeps_plot_order<T: Exact>(pick: fn(Plot) -> (Plot, T)?, count: Size) {
  require count <= plot_count
  require every plot in plots {
    if pick(plot) is some((picked, _)) { picked == plot }
  }

  claim is_in_plot_order(plots[..count].filter_map(pick))
  claim every (plot, _) in plots[..count].filter_map(pick) { plot.index() < count }

  land.plots_are_in_order()
  if count > 0 { keeps_plot_order(pick, count - 1) }
}
