// The lie of the land, which never changes. Heights are in millimeters above the bedrock.

pub const columns = 24
pub const rows = 10
pub const plot_count = columns * rows
pub const meter = 1000

// Groundwater above this height comes up through the bed of the pool.
pub const spring_lip = 14 * meter

// Nothing is higher than this, not even the water in the distant hills.
pub const highest = 60 * meter

pub type Height = Int where 0 <= it <= highest
pub type Column = Int where 0 <= it < columns
pub type Row = Int where 0 <= it < rows
pub type PlotIndex = Int where 0 <= it < plot_count

// Columns run from west to east, and rows from north to south.
pub data Plot { column: Column, row: Row }

// `full_crop` is the baskets of dates that a grown and healthy grove bears there.
pub table Terrain | title: Str | full_crop: Size {
  hills           | "Hills"    | 0
  gravel          | "Gravel"   | 10
  silt            | "Silt"     | 12
  pool_bed        | "The pool" | 0
}

pub const spring = Plot { column: 16, row: 6 }

// Every plot, in the order of their indexes.
pub const plots: List<Plot> =
  List.filled_by(plot_count, index => Plot { column: index % columns, row: index / columns })

pub fn Plot.index(self) -> PlotIndex { @row * columns + @column }

pub proof fn plots_are_in_order() {
  claim plots.size == plot_count and every at, plot in plots { plot.index() == at }
}

// Returns the square of the distance between two plots.
pub fn Plot.squared_distance(self, other: Plot) -> Int {
  (@column - other.column).pow(2) + (@row - other.row).pow(2)
}

pub fn Plot.terrain(self) -> Terrain {
  if @column == 0 or @row == 0 { return :hills }
  match @squared_distance(spring) {
    0..=2 => :pool_bed
    3..=28 => :silt
    else => :gravel
  }
}

// The ground is a bowl around the pool, with low dunes, and is steeper near the hills.
pub fn Plot.ground(self) -> Height {
  if @terrain() == :pool_bed { return spring_lip }
  bowl = (@squared_distance(spring) * meter * meter).isqrt()
  foothills = max(6 - min(@column, 2 * @row), 0) * meter / 2
  dunes = (@column * 7 + @row * 3) % 5 * meter / 10
  17 * meter + bowl + foothills + dunes
}

test "each plot is listed at its index" {
  for index, plot in plots { expect plot.index() == index }
}

test "hills line the north and the west, and silt surrounds the pool" {
  expect Plot { column: 0, row: 5 }.terrain() == :hills
  expect Plot { column: 9, row: 0 }.terrain() == :hills
  expect Plot { column: 4, row: 4 }.terrain() == :gravel
  expect Plot { column: 14, row: 6 }.terrain() == :silt
  expect plots.count(plot => plot.terrain() == :pool_bed) == 9
}

test "the silt ends five plots from the spring, and only the edges are hills" {
  terrains = plots.map(plot => plot.terrain())
  expect Terrain.all.map(kind => terrains.count(each => each == kind)) == [33, 128, 70, 9]
  expect Plot { column: 11, row: 5 }.terrain() == :silt
  expect Plot { column: 11, row: 4 }.terrain() == :gravel
  expect plots.all(plot => (plot.terrain() == :hills) == (plot.column == 0 or plot.row == 0))
}
