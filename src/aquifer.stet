// The water under the oasis, and the pool that it feeds. A unit of water raises the level under one
// plot by a millimeter, so levels and volumes are counted alike.
import ./land { Height, Plot, PlotIndex, columns, highest, plot_count, plots, spring_lip }

// The level of the water in the distant hills, in an ordinary year.
pub const usual_hill_level = 43 * land.meter

// Each week, water closes one part in this many of a difference in level.
const neighbor_resistance = 5
const hill_resistance = 240
const spring_resistance = 9

// The pool loses one part in this many each week.
const pool_evaporation = 40

pub type Aquifer {
  pub readonly levels: List<Int>,
  pub readonly pool: Int = 0,
  // All the water that there has been, and the two ways by which it has left.
  pub readonly received: Int,
  pub readonly pumped: Int = 0,
  pub readonly evaporated: Int = 0,
}
  claim @levels.size == plot_count
  claim every level in @levels { 0 <= level <= highest }
  claim @pool >= 0
  // No water appears or vanishes.
  claim @levels.sum() + @pool + @pumped + @evaporated == @received

// The oasis before anyone dug a well: the spring gives out what the hills let in.
pub const untouched: Aquifer = settled()

fn settled() -> Aquifer {
  var aquifer = Aquifer.flat(22 * land.meter)
  for _ in 0..5000 { aquifer.pass_week(usual_hill_level) }
  aquifer
}

fn Aquifer.flat(level: Height) -> Aquifer {
  Aquifer { levels: List.filled(plot_count, Int(level)), received: level * plot_count }
}

pub fn Aquifer.level(self, plot: Plot) -> Height { @levels[plot.index()] }

// Returns how far the water under a plot has fallen since the first well was dug. It's negative
// where wet years have raised it.
pub fn Aquifer.fall(self, plot: Plot) -> Int { untouched.level(plot) - @level(plot) }

// Returns the size of the pool, as a percentage of its size before the first well was dug.
pub fn Aquifer.pool_percent(self) -> Int { (@pool * 100 + untouched.pool / 2) / untouched.pool }

// Lifts up to `wanted` from a well that ends at `bottom`, and returns how much came up.
pub fn Aquifer.pump(edit self, plot: Plot, bottom: Height, wanted: Size) -> Size {
  // A well yields nothing once the level is below its bottom.
  claim if (old self).level(plot) <= bottom { result == 0 }

  // Otherwise it yields what's wanted, or all that stands in it.
  claim if (old self).level(plot) > bottom {
    result == min(wanted, (old self).level(plot) - bottom)
  }

  claim @level(plot) == (old self).level(plot) - result and @pumped == old @pumped + result
  claim every at in 0..plot_count { at == plot.index() or @levels[at] == (old @levels)[at] }
  claim @received == old @received and @pool == old @pool and @evaporated == old @evaporated

  lifted = min(wanted, max(@level(plot) - bottom, 0))
  @levels[plot.index()] -= lifted
  @pumped += lifted
  lifted
}

pub fn Aquifer.pass_week(edit self, hill_level: Height) {
  // Water flows between neighbors, and then seeps in from the hills and wells up at the spring.
  claim is_week_later(old @levels, @levels, hill_level)

  // Whatever the rates are, water never piles up above all that could have fed it.
  claim every high: Int {
    if hill_level <= high and every level in old @levels { level <= high } {
      every level in @levels { level <= high }
    }
  }

  // Nor does it sink below all that it could have run to.
  claim every low: Int {
    if low <= spring_lip and every level in old @levels { low <= level } {
      every level in @levels { low <= level }
    }
  }

  // Water comes in only through the hills, and the pool gets only what rises through its bed.
  claim @received == old @received + plots.sum(plot => seepage(old @levels, plot, hill_level))
  claim @pool + @evaporated
    == old @pool + old @evaporated + plots.sum(plot => upwelling(old @levels, plot))

  // A fortieth of the pool evaporates, rounded up.
  claim @evaporated - old @evaporated == (@pool + @evaporated - old @evaporated).ceil_div(40)
  claim @pumped == old @pumped

  @levels = spread(@levels)
  spec flowed = @levels
  for done, plot in plots {
    invariant every at in done..plot_count { @levels[at] == flowed[at] }

    prove plot.index() == done
    match plot.terrain() {
      :hills => @seep_in(plot.index(), hill_level)
      :pool_bed => @well_up(plot.index())
      :gravel | :silt => {}
    }
  }

  vapor = @pool.ceil_div(pool_evaporation)
  @pool -= vapor
  @evaporated += vapor
}

fn Aquifer.seep_in(edit self, at: PlotIndex, hill_level: Height) {
  // The hills only feed ground whose water is lower than theirs.
  claim (old @levels)[at] <= @levels[at] <= max((old @levels)[at], hill_level)
  claim @received - old @received == @levels[at] - (old @levels)[at]

  inflow = max(hill_level - @levels[at], 0) / hill_resistance
  @levels[at] += inflow
  @received += inflow
}

fn Aquifer.well_up(edit self, at: PlotIndex) {
  // The spring only takes water that stands above its lip.
  claim min((old @levels)[at], spring_lip) <= @levels[at] <= (old @levels)[at]
  claim @pool - old @pool == (old @levels)[at] - @levels[at]

  outflow = max(@levels[at] - spring_lip, 0) / spring_resistance
  @levels[at] -= outflow
  @pool += outflow
}

// Returns what passes in a week from a plot to its neighbor. It's negative if it goes the other
// way.
fn flow(from: Height, to: Height) -> Int {
  // Water moves toward the lower level, and never so far that the two change places.
  claim if from >= to { 0 <= 2 * result <= from - to } else { from - to <= 2 * result <= 0 }

  (from - to) / neighbor_resistance
}

// Returns the levels after a week's flow between neighbors. Every flow is worked out from the
// levels at the start of the week, so that no direction is favored.
fn spread(levels: [Int]) -> List<Int> {
  proved require levels.size == plot_count, every level in levels { 0 <= level <= highest }
  claim result.size == plot_count and result.sum() == levels.sum()

  // Each plot gains what comes from its higher neighbors, and loses what goes to its lower ones.
  claim every at in 0..plot_count { result[at] == levels[at] + gain(levels, at, plot_count) }

  // So the flow never digs a hollow deeper than the deepest, or piles water above the highest.
  claim every low: Int, high: Int {
    if every level in levels { low <= level <= high } {
      every level in result { low <= level <= high }
    }
  }

  var next = copy levels
  for at in 0..plot_count {
    invariant next.size == plot_count and next.sum() == levels.sum()
    invariant every each in 0..plot_count { next[each] == levels[each] + gain(levels, each, at) }

    if at % columns < columns - 1 {
      eastward = flow(levels[at], levels[at + 1])
      next[at] -= eastward
      next[at + 1] += eastward
    }

    if at + columns < plot_count {
      southward = flow(levels[at], levels[at + columns])
      next[at] -= southward
      next[at + columns] += southward
    }
  }

  next
}

// Says that `after` has the levels that a week with no pumping makes of those `before`.
pub spec fn is_week_later(before: [Int], after: [Int], hill_level: Int) -> Bool {
  after.size == plot_count
    and every at in 0..plot_count { after[at] == level_next_week(before, plots[at], hill_level) }
}

spec fn level_next_week(levels: [Int], plot: Plot, hill_level: Int) -> Int {
  level_after_flow(levels, plot) + seepage(levels, plot, hill_level) - upwelling(levels, plot)
}

spec fn level_after_flow(levels: [Int], plot: Plot) -> Int {
  (levels.get(plot.index()) else 0) + gain(levels, plot.index(), plot_count)
}

// The hills feed only their own plots, and only where the water is lower than theirs.
spec fn seepage(levels: [Int], plot: Plot, hill_level: Int) -> Int {
  if plot.terrain() != :hills { return 0 }
  max(hill_level - level_after_flow(levels, plot), 0) / 240
}

// The spring takes only from under the pool, and only water that stands above its lip.
spec fn upwelling(levels: [Int], plot: Plot) -> Int {
  if plot.terrain() != :pool_bed { return 0 }
  max(level_after_flow(levels, plot) - spring_lip, 0) / 9
}

// What a plot gains from its four neighbors, once the first `done` plots have passed water on.
spec fn gain(levels: [Int], at: Int, done: Int) -> Int {
  west = if at % columns > 0 and at - 1 < done { pull(levels, at - 1, at) } else { 0 }
  north = if at >= columns and at - columns < done { pull(levels, at - columns, at) } else { 0 }
  east = if at % columns < columns - 1 and at < done { pull(levels, at + 1, at) } else { 0 }
  south = if at + columns < plot_count and at < done { pull(levels, at + columns, at) } else { 0 }
  west + north + east + south
}

// A plot draws a fifth of the difference from a higher neighbor, and gives as much to a lower one.
spec fn pull(levels: [Int], neighbor: Int, at: Int) -> Int {
  ((levels.get(neighbor) else 0) - (levels.get(at) else 0)) / 5
}
