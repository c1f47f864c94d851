// The oasis from above. The ground reddens where the water under it has fallen, and fields whiten
// with salt.
import extra/tui { Frame, Run, Style }
import ./app { Lens }
import ./grove { Grove }
import ./land { Plot, meter }
import ./oasis { Oasis }
import ./paint { Tint }
import ./soil { Soil }
import ./well { Condition }

// The columns to the left of the map, which the cutaway uses for its scale.
pub const gutter = 3

// The hollow is shaded in bands, like contours. These are the falls at which each begins.
const contours = [300, 600, 1000, 1500, 2000, 3000, 4000, 6000, 8000, 11_000, 14_000, 18_000]

// How many columns and rows of the screen a plot takes.
pub data Scale { width: Size, height: Size } where width >= 2 and height >= 1

// Up to two characters, and the style of the whole plot.
data Tile { glyph: Text, style: Style }

// A grove's turns count too, and so does the ++ that stands for a number over 99.
fn Tile.has_number(self) -> Bool { @glyph.bytes.any(byte => byte is '0'..='9' | '+') }

pub fn draw(edit frame: Frame, place: Oasis, cursor: Plot, lens: Lens, scale: Scale) {
  // Narrow plots leave no gap between numbers, so every other column of them is set off in a way
  // that needs no color.
  is_crowded = lens != :picture and scale.width == 2
  for plot in land.plots {
    var tile = through(lens, place, plot, tile_for(place, plot, cursor))
    if is_crowded and plot.column % 2 == 1 and tile.has_number() {
      tile.style = Style { ..tile.style, bold: true, underline: true }
    }

    style = if plot == cursor { cursor_style() } else { tile.style }
    (left, top) = (gutter + plot.column * scale.width, plot.row * scale.height)
    for row in 0..scale.height { frame.put(left, top + row, " ".repeat(scale.width), style) }
    frame.put(left + (scale.width - 2) / 2, top + scale.height / 2, tile.glyph, style)
  }

  draw_pool(edit frame, place.aquifer.pool_percent(), cursor, scale)
  frame.put(1, cursor.row * scale.height + scale.height / 2, "▸", Style { bold: true })
}

// Reversed, so that it shows on a terminal without color too.
fn cursor_style() -> Style {
  Style { ..paint.gold.on(paint.ink), reverse: true, bold: true }
}

fn tile_for(place: Oasis, plot: Plot, cursor: Plot) -> Tile {
  match plot.terrain() {
    :hills => return Tile { glyph: hill_glyph(plot), style: paint.gravel.on(paint.rock) }
    :pool_bed => return Tile { glyph: "", style: paint.mud.with_text() }
    :gravel | :silt => {}
  }

  ground = salted(ground_tint(place, plot), place.soil(plot))
  match place.site(plot) {
    :grove(palms) => grove_tile(palms, place.soil(plot))
    :well(shaft) => well_tile(shaft.condition(place.aquifer.level(plot)))
    :dead_palms => Tile { glyph: "†", style: ground.with_text() }
    :bare if place.site(cursor) is :well(_) and well.reaches(cursor, plot) => {
      Tile { glyph: "∘", style: ground.with_text() }
    }
    :bare => Tile { glyph: texture(plot), style: ground.toward(paint.ink, 35).on(ground) }
  }
}

// A lens writes a number over a plot's picture, wherever there's something to count.
fn through(lens: Lens, place: Oasis, plot: Plot, tile: Tile) -> Tile {
  (amount, tint) = match lens {
    :picture => return tile
    :fall => ((place.aquifer.fall(plot) + meter / 2) / meter, ground_tint(place, plot))
    :salt => (place.soil(plot).salt / 100, salted(paint.leaf, place.soil(plot)))
  }

  if amount <= 0 or place.site(plot) is :well(_) { return tile }
  Tile { glyph: if amount > 99 { "++" } else { "{amount}".pad_start(2) }, style: tint.with_text() }
}

fn hill_glyph(plot: Plot) -> Str {
  if (plot.column + plot.row) % 3 == 1 { "^^" } else { "/\\" }
}

fn texture(plot: Plot) -> Str {
  if plot.terrain() != :gravel { return "" }
  if (plot.column + plot.row) % 2 == 0 { "." } else { "" }
}

fn ground_tint(place: Oasis, plot: Plot) -> Tint {
  base = if plot.terrain() == :silt { paint.silt } else { paint.gravel }
  shaded(base, place.aquifer.fall(plot))
}

// The first seven bands turn the ground red, and the rest darken it.
fn shaded(base: Tint, fall: Int) -> Tint {
  band = contours.count(contour => fall >= contour)
  base.toward(paint.hollow, band * 100 / 7).toward(paint.abyss, (band - 7) * 100 / 5)
}

pub fn salted(base: Tint, field: Soil) -> Tint {
  base.toward(paint.chalk, (field.salt - soil.harmless_salt / 2) * 100 / (soil.barren_salt * 2 / 3))
}

pub fn palm_glyph(palms: Grove) -> Str {
  if palms.maturity() == 0 { "v" } else { "Ψ" }
}

fn well_tile(condition: Condition) -> Tile {
  (glyph, tint) = match condition {
    :sound => ("()", paint.water)
    :low => ("(!", paint.warning)
    :dry => ("><", paint.alarm)
  }

  Tile { glyph, style: Style { ..paint.chalk.on(tint), bold: true } }
}

fn grove_tile(palms: Grove, field: Soil) -> Tile {
  Tile {
    glyph: palm_glyph(palms) + if palms.is_short() { "!" } else { "{palms.turns}" },
    style: Style { ..salted(paint.leaf, field).with_text(), bold: true },
  }
}

// The pool covers its share of the cells of its bed, from the middle outward. Reeds grow in the
// corners, and wither as it shrinks.
fn draw_pool(edit frame: Frame, percent: Int, cursor: Plot, scale: Scale) {
  (width, height) = (3 * scale.width, 3 * scale.height)
  var cells = List.filled_by(width * height, at => (at % width, at / width))
  cells.sort_by(
    ((x, y)) => ((2 * x + 1 - width) * height).pow(2) + ((2 * y + 1 - height) * width).pow(2)
  )

  bed_cells = cells.size * 4 / 5
  wet_cells = (bed_cells * min(percent, 100)).ceil_div(100)
  for rank, (x, y) in cells {
    column = (land.spring.column - 1) * scale.width + x
    row = (land.spring.row - 1) * scale.height + y
    (glyph, style) = if rank < wet_cells {
      ("≈", paint.water.toward(paint.chalk, 60).on(paint.water))
    } else if rank < bed_cells {
      ("╳", paint.mud.toward(paint.ink, 30).on(paint.mud))
    } else {
      ("\"", paint.mud.toward(paint.leaf, percent).on(paint.silt))
    }

    is_cursor = column / scale.width == cursor.column and row / scale.height == cursor.row
    frame.put(gutter + column, row, glyph, if is_cursor { cursor_style() } else { style })
  }
}

pub fn legend(lens: Lens) -> List<Run> {
  title = Run { text: "Map  ", style: Style { bold: true } }
  match lens {
    :picture => [title] + color_key()
    :fall => [title, Run { text: "meters that the water has fallen" }]
    :salt => [title, Run { text: "salt in hundreds (over {soil.harmless_salt / 100} does harm)" }]
  }
}

fn color_key() -> List<Run> {
  var runs: List<Run> = [Run { text: "water fallen 0 " }]
  for fall in [0, 600, 1500, 3 * meter, 6 * meter, 11 * meter, 18 * meter] {
    runs.push(Run { text: " ", style: shaded(paint.gravel, fall).with_text() })
  }

  runs.push(Run { text: " 18 m   salt " })
  for step in 0..5 {
    runs.push(Run { text: "Ψ", style: paint.leaf.toward(paint.chalk, step * 25).with_text() })
  }

  runs
}
