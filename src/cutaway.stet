// A slice through the ground from west to east, drawn so that it lines up with the map above it.
import extra/tui { Frame, Run, Style }
import ./aquifer
import ./land { Plot, Row, meter }
import ./map { gutter }
import ./oasis { Oasis }
import ./paint { Tint, eighths }
import ./soil
import ./well

// The depth of the pool at its first size.
const full_pool_depth = 3 * meter

// Brackish water is drawn with grains of salt, which can be seen on any terminal. These fill a
// cell's lower quarters, from none to all.
const grains: List<Text> = [" ", "⣀", "⣤", "⣶", "⣿"]

type Layer = sky | earth | hollow | fresh | brackish | pool

fn Layer.tint(self) -> Tint {
  match self {
    :sky => paint.sky
    :earth => paint.silt
    :hollow => paint.hollow
    :fresh => paint.water
    :brackish => paint.brine
    :pool => paint.water.toward(paint.chalk, 35)
  }
}

// The character for a cell that's all one layer. These tell the layers apart on a terminal without
// color. With color, each is drawn in its background's own tint and so can't be seen, apart from
// the grains, which are white.
fn Layer.fill(self) -> Str {
  match self {
    :sky => " "
    :earth => "."
    :hollow => "░"
    :fresh | :pool => "█"
    :brackish => grains[4]
  }
}

// Draws a cell that has this layer in its lowest `split` eighths, and `upper` in the rest.
fn Layer.under(self, upper: Layer, split: Size) -> (Text, Style) {
  if self == :brackish {
    behind = if split > 4 { self } else { upper }
    return (grains[split.ceil_div(2)], paint.chalk.on(behind.tint()))
  }

  glyph: Str = if split == 8 { @fill() } else { eighths[split] }
  (glyph, @tint().on(upper.tint()))
}

fn Layer.is_wet(self) -> Bool { self is :fresh | :brackish | :pool }

// The heights at which the layers meet, in one column of the screen.
data Core { ground: Int, first_level: Int, level: Int, pool_surface: Int }

fn Core.layer(self, height: Int) -> Layer {
  if height > @ground {
    return if height < @pool_surface { :pool } else { :sky }
  }

  if height < @level {
    return if height < well.brackish_level { :brackish } else { :fresh }
  }

  if height < @first_level { :hollow } else { :earth }
}

// The heights that the picture covers. Its rows are counted from the top.
data Window { floor: Int, row_height: Int, rows: Int }

fn Window.base_of(self, row: Int) -> Int { @floor + (@rows - 1 - row) * @row_height }
fn Window.row_at(self, height: Int) -> Int { @rows - 1 - (height - @floor).floor_div(@row_height) }

// Shows all that matters in this row, and leaves a row of sky for the palms.
fn window_for(place: Oasis, slice: [Plot], rows: Int) -> Window {
  var lowest = land.spring_lip, highest = 0
  for plot in slice {
    lowest = min(lowest, place.aquifer.level(plot))
    if place.site(plot) is :well(shaft) { lowest = min(lowest, shaft.bottom) }
    if plot.column > 0 { highest = max(highest, plot.ground()) }
  }

  // The floor moves in steps, so that the picture holds still from one season to the next.
  floor = max(lowest - meter, 0) / (4 * meter) * 4 * meter
  Window { floor, row_height: (highest + 1 - floor).ceil_div(rows - 1), rows }
}

pub fn draw(edit frame: Frame, place: Oasis, row: Row, plot_width: Size) {
  if frame.rows < 2 { return }  // Layout may try the canvas at a size that it won't be shown at.
  slice = land.plots.filter(plot => plot.row == row)
  window = window_for(place, slice, frame.rows)
  for y in reverse 0..window.rows {
    if (window.rows - 1 - y) % 2 == 0 {
      frame.put(0, y, "{(window.base_of(y) + meter / 2) / meter}".pad_start(2), Style { dim: true })
    }
  }

  for x in 0..land.columns * plot_width {
    core = core_at(place, slice, window, x, plot_width)
    for y in 0..window.rows {
      (glyph, style) = cell(core, window.base_of(y), window.row_height)
      frame.put(gutter + x, y, glyph, style)
    }
  }

  for plot in slice {
    x = plot.column * plot_width + (plot_width - 2) / 2
    draw_site(edit frame, place, plot, window, core_at(place, slice, window, x, plot_width), x)
  }
}

fn core_at(place: Oasis, slice: [Plot], window: Window, x: Int, plot_width: Size) -> Core {
  plot = slice[x / plot_width]
  first_level = smoothed(slice, x, plot_width, near => aquifer.untouched.level(near))
  level = smoothed(slice, x, plot_width, near => place.aquifer.level(near))
  if plot.terrain() == :pool_bed {
    pool_surface = land.spring_lip + full_pool_depth * place.aquifer.pool_percent() / 100
    return Core { ground: pool_floor(x, plot_width), first_level, level, pool_surface }
  }

  // A cell has only two colors, and the water needs both. So the ground is drawn in whole rows.
  terrace = window.base_of(window.row_at(plot.ground()) - 1)
  Core { ground: terrace, first_level, level, pool_surface: 0 }
}

// The bed is drawn as a dish, so that the pool narrows as it falls.
fn pool_floor(x: Int, plot_width: Size) -> Int {
  from_middle = 2 * x + 1 - (2 * land.spring.column + 1) * plot_width
  land.spring_lip + full_pool_depth * from_middle.pow(2) / (3 * plot_width).pow(2)
}

// Returns the height at a column of the screen, on a line between the middles of the nearest plots.
fn smoothed(slice: [Plot], x: Int, plot_width: Size, height: fn(Plot) -> Int) -> Int {
  span = 2 * plot_width
  position = (2 * x + 1 - plot_width).clamp(0, (slice.size - 1) * span)
  (west, east) = (height(slice[position / span]), height(slice[position.ceil_div(span)]))
  west + (east - west) * (position % span) / span
}

// Splits a cell at the top of the water if that's in it, and otherwise at its lowest boundary.
fn cell(core: Core, base: Int, height: Int) -> (Text, Style) {
  // The layer at the middle of each eighth of the cell, from the bottom up.
  layers = List.filled_by(8, at => core.layer(base + (2 * at + 1) * height / 16))
  bottom = layers[0]
  water_top = if bottom.is_wet() { layers.find_where(layer => not layer.is_wet()) } else { none }
  boundary = water_top else layers.find_where(layer => layer != bottom)
  split = boundary else return bottom.under(bottom, 8)
  middle(layers[..split]).under(middle(layers[split..]), split)
}

// A cell has only two colors, so each side of its split can show only one layer. That's the one at
// its middle, which is the commoner if it has two, or the lower if they tie.
fn middle(layers: [Layer]) -> Layer { layers[(layers.size - 1) / 2] }

fn draw_site(edit frame: Frame, place: Oasis, plot: Plot, window: Window, core: Core, x: Int) {
  (column, surface) = (gutter + x, window.row_at(plot.ground()) - 1)
  field = place.soil(plot)
  if field.salt > soil.harmless_salt {
    heap = (field.salt_damage() * 7 / 100) + 1
    frame.put(column + 1, surface, eighths[heap], paint.chalk.on(paint.sky))
  }

  match place.site(plot) {
    :bare => {}
    :dead_palms => frame.put(column, surface, "†", paint.gravel.on(paint.sky))
    :grove(palms) => {
      frame.put(column, surface, map.palm_glyph(palms), Style {
        ..paint.frond.on(paint.sky),
        bold: true,
      })
    }
    :well(shaft) => {
      is_dry = shaft.condition(place.aquifer.level(plot)) == :dry
      frame.put(
        column,
        surface,
        "╥",
        (if is_dry { paint.alarm } else { paint.chalk }).on(paint.sky),
      )
      last = window.row_at(shaft.bottom)
      for y in surface + 1..=last {
        around = core.layer(window.base_of(y) + window.row_height / 2).tint()
        frame.put(column, y, if y == last { "╨" } else { "║" }, around.with_text())
      }
    }
  }
}

pub fn legend() -> List<Run> {
  var runs: List<Run> = [Run { text: "Cutaway (m)", style: Style { bold: true } }]
  for layer in [Layer.fresh, :brackish, :hollow] {
    (text, style) = layer.under(layer, 8)
    runs.extend([Run { text: " " }, Run { text, style }, Run { text: " {layer.name}" }])
  }

  runs + [Run { text: " ■", style: Style { color: paint.chalk.color() } }, Run { text: " salt" }]
}
