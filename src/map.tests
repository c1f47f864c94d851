import ./grove { Turns }
import ./helpers { pass_years_of }
import ./oasis { Site }
import ./well { Well, turn_water }

const spot = Plot { column: 6, row: 5 }
const far_corner = Plot { column: 23, row: 9 }

fn drawn(place: Oasis, lens: Lens = :picture, cursor: Plot = far_corner) -> List<List<Run>> {
  var frame = Frame.new((gutter + 2 * land.columns + 1, land.rows))
  draw(edit frame, place, cursor, lens, Scale { width: 2, height: 1 })

  // This keeps the blank plots at the end of each row.
  for row in 0..land.rows { frame.put(frame.columns - 1, row, "|", Style {}) }
  helpers.cells(frame)
}

fn tile_at(picture: [List<Run>], plot: Plot) -> Tile {
  (left, right) =
    (picture[plot.row][gutter + 2 * plot.column], picture[plot.row][gutter + 2 * plot.column + 1])
  Tile { glyph: left.text + right.text, style: left.style }
}

fn background_at(picture: [List<Run>], plot: Plot) -> Tint {
  :rgb(red, green, blue) = tile_at(picture, plot).style.background else panic("a plot has a tint")
  Tint { red, green, blue }
}

fn with_site(site: Site) -> Oasis {
  var place = Oasis.new()
  place.set_site(spot, site)
  place
}

// Six groves around one well, with three turns each.
fn farmed(years: Int) -> Oasis {
  var place = with_site(:well(Well { bottom: 13 * meter }))
  for row in 2..8 {
    place.set_site(Plot { column: 5, row }, :grove(Grove.new(10)))
  }

  pass_years_of(edit place, :spring, years)
  place
}

test "a well is drawn as low under a meter, and as dry just when it can't give a whole turn" {
  (water, glyph, tint) = each(
    (-meter, "><", paint.alarm),
    (turn_water - 1, "><", paint.alarm),
    (turn_water, "(!", paint.warning),
    (meter - 1, "(!", paint.warning),
    (meter, "()", paint.water),
  )

  // A well that has no share is only idle.
  shaft = Well { bottom: Oasis.new().aquifer.level(spot) - water, share: each(0, 24) }
  picture = drawn(with_site(:well(shaft)), each(Lens.all))
  expect tile_at(picture, spot).glyph == glyph and background_at(picture, spot) == tint
}

test "a well turns dry on the map when the water falls below it" {
  var place = farmed(5)
  neighbor = Plot { column: 7, row: 5 }
  place.set_site(neighbor, :well(Well { bottom: Oasis.new().aquifer.level(neighbor) - meter }))
  expect tile_at(drawn(place), neighbor).glyph == "><" and tile_at(drawn(place), spot).glyph == "()"
}

test "the ground reddens over the hollow, and most where it's deepest" {
  (untouched, pumped) = (drawn(Oasis.new()), drawn(farmed(5)))
  east: List<Plot> = [
    Plot { column: 7, row: 5 },
    Plot { column: 10, row: 5 },
    Plot { column: 22, row: 1 },
  ]
  expect east.all(plot => background_at(untouched, plot) == paint.gravel)

  [near, farther, farthest] =
    east.map(plot => background_at(pumped, plot)) else panic("there are three")
  expect farthest == paint.gravel
  expect near.red - near.green > farther.red - farther.green > farthest.red - farthest.green
}

test "every plot of open ground is shaded by its own fall" {
  place = helpers.drained_oasis()
  picture = drawn(place)
  for plot in land.plots.filter(plot => plot.terrain() is :gravel | :silt and plot != far_corner) {
    base = if plot.terrain() == :silt { paint.silt } else { paint.gravel }
    expect background_at(picture, plot)
      == salted(shaded(base, place.aquifer.fall(plot)), place.soil(plot))
  }
}

test "the shading begins at 0.3 m, is red at 4 m, and is darkest from 18 m" {
  expect shaded(paint.gravel, each(-2000, 0, 299)) == paint.gravel
  expect shaded(paint.gravel, 300) != paint.gravel and shaded(paint.gravel, 3999) != paint.hollow
  expect shaded(paint.gravel, 4000) == paint.hollow
  expect shaded(paint.gravel, 17_999) != paint.abyss and shaded(paint.gravel, 18_000) == paint.abyss
}

test "a field whitens with salt, and stays white when its palms are gone" {
  field = Plot { column: 5, row: 5 }
  expect background_at(drawn(farmed(1)), field) == paint.leaf
  expect paint.leaf.blue
    < background_at(drawn(farmed(5)), field).blue
    < background_at(drawn(farmed(10)), field).blue

  var place = farmed(15)
  place.set_site(field, each(Site.bare, Site.dead_palms))
  expect background_at(drawn(place), field) == paint.chalk
}

test "palms are drawn as young, grown or dead" {
  expect tile_at(drawn(with_site(:grove(Grove.new(2)))), spot).glyph == "v3"
  expect tile_at(drawn(with_site(:grove(Grove.new(3).with_turns(5)))), spot).glyph == "Ψ5"
  expect tile_at(drawn(with_site(:dead_palms)), spot).glyph == "† "
}

test "the cursor is marked, and on a well it shows the plots in reach" {
  picture = drawn(with_site(:well(Well { bottom: 0 })), cursor: spot)
  for plot in land.plots {
    expect tile_at(picture, plot).style.reverse == (plot == spot)
    expect (tile_at(picture, plot).glyph == "∘ ") == (plot != spot and well.reaches(spot, plot))
  }
}

test "the lenses give the fall to the nearest meter, and the salt in hundreds" {
  place = helpers.drained_oasis()
  picture = drawn(place, :fall)
  for plot in land.plots.filter(plot => plot.terrain() == :silt) {
    meters = tile_at(picture, plot).glyph.trim().to_int() else panic("it has fallen everywhere")
    expect (meters * meter - place.aquifer.fall(plot)).abs() <= meter / 2
  }

  // A year brings 288 units.
  (years, glyph) = each((1, " 2"), (34, "97"), (35, "++"))
  expect tile_at(drawn(farmed(years), :salt), Plot { column: 5, row: 5 }).glyph == glyph
}

// Without color, a number is all in one style, which differs from that of any digit that it
// touches. Only the cursor is reversed.
fn check_numbers_stand_apart(place: Oasis, lens: Lens, cursor: Plot) {
  picture = drawn(place, lens, cursor).map(row => row.map(helpers.without_color))
  for plot in land.plots {
    [left, right, next, ..] =
      picture[plot.row][gutter + 2 * plot.column..] else panic("a row ends in |")
    expect left.style == right.style and left.style.reverse == (plot == cursor)
    if [right, next].all(cell => "0123456789+".contains(cell.text)) {
      expect right.style != next.style
    }
  }
}

type Years = Int where 0 <= it <= 20

test "no number runs into its neighbor, whatever was farmed and whatever stands there now" (
  fields: [(Turns, Site); 7],
  years: Years,
  cursor: Plot,
) {
  row = land.plots.filter(plot => plot.row == spot.row - 1 and well.reaches(spot, plot))
  var place = with_site(:well(Well { bottom: 0 }))
  for at, (turns, _) in fields {
    place.set_site(row[at], :grove(Grove.new().with_turns(turns)))
  }

  pass_years_of(edit place, :spring, years)
  for at, (_, site) in fields { place.set_site(row[at], site) }
  for lens in [Lens.fall, Lens.salt] { check_numbers_stand_apart(place, lens, cursor) }
}

test "the numbers of a deep hollow stand apart" {
  place = helpers.drained_oasis()
  expect place.aquifer.fall(Plot { column: each(18, 19), row: 6 }) >= 10 * meter
  check_numbers_stand_apart(place, :fall, far_corner)
}

test "a new grove's turns are set off from the number beside it by more than bold" {
  var place = farmed(each(10, 35))
  (west, field) = (Plot { column: 4, row: 4 }, Plot { column: 5, row: 4 })
  farther = Plot { column: 3, row: 4 }
  for plot in [farther, west] { place.set_site(plot, :grove(Grove.new())) }
  picture = drawn(place, :salt)
  expect [farther, west, field].map(plot => tile_at(picture, plot).style.underline)
    == [true, false, true]
}

test "a dry pool has no water on the map" {
  expect not drawn(helpers.drained_oasis()).any(row => row.any(cell => cell.text == "≈"))
}
