import colors { ColorSupport }
import ./helpers { pass_years }
import ./village { Village }
import ./well { Well }

fn drawn(place: Oasis, rows: Int = 9) -> Frame {
  var frame = Frame.new((gutter + 2 * land.columns, rows))
  draw(edit frame, place, village.first_well.row, 2)
  frame
}

fn picture(place: Oasis) -> Text { drawn(place).text() }

// Returns how many cells of a tall picture are all hollow, under each of these columns of plots.
fn hollow_cells(place: Oasis, columns: [Int]) -> List<Int> {
  rows = helpers.cells(drawn(place, 60))
  columns.map(column => rows.count(row => row.get(gutter + 2 * column + 1)?.text == "░"))
}

test "a new village has a well and palms, but no hollow" {
  text = picture(Village.new(1).oasis)
  expect text.count("╥") == 1 and text.count("╨") == 1 and text.count("Ψ") == 2
  expect not text.contains("░")
}

test "a well that's dug to the bedrock is shown to its bottom" {
  var place = Oasis.new()
  place.set_site(village.first_well, :well(Well { bottom: 0 }))
  expect picture(place).lines()[8].starts_with(" 0") and picture(place).lines()[8].contains("╨")
}

test "the hollow is drawn deepest at the well, and spreads as the years pass" {
  var game = Village.new(1)
  _ = game.order(village.first_well, :dig)
  game.set_all_turns(6)
  pass_years(edit game, 1)
  early = hollow_cells(game.oasis, [11, 9, 22])
  pass_years(edit game, 9)
  late = hollow_cells(game.oasis, [11, 9, 22])
  expect early[0] > early[1] and late[0] > late[1] > early[1] and early[2] == 0
}

test "the head of a well is red when it can't give a whole turn" {
  (water, tint) = each((-meter, paint.alarm), (31, paint.alarm), (32, paint.chalk))
  var place = Oasis.new()
  bottom = place.aquifer.level(village.first_well) - water
  place.set_site(village.first_well, :well(Well { bottom }))
  heads = helpers.cells(drawn(place)).flat_map(row => row.filter(cell => cell.text == "╥"))
  expect heads.map(head => head.style.color) == [tint.color()]
}

test "dead palms are shown, and only those in the cutaway's own row" {
  var place = Oasis.new()
  place.set_site(Plot { column: 4, row: 6 }, :dead_palms)
  for column in 4..7 { place.set_site(Plot { column, row: 5 }, :dead_palms) }
  expect picture(place).count("†") == 1
}

test "a well's shaft ends at the row of its bottom" {
  var place = Oasis.new()
  shaft = Well { bottom: each(13, 16, 19) * meter }
  place.set_site(village.first_well, :well(shaft))
  window = window_for(place, land.plots.filter(plot => plot.row == village.first_well.row), 60)
  row = drawn(place, 60).text().lines().find_where(line => line.contains("╨"))
    else panic("it has a bottom")
  expect window.base_of(row) <= shaft.bottom < window.base_of(row) + window.row_height
}

test "the pool's depth follows its size" {
  var game = Village.new(1)
  pass_years(edit game, 5)
  slice = land.plots.filter(plot => plot.row == land.spring.row)
  core = core_at(game.oasis, slice, window_for(game.oasis, slice, 9), 2 * land.spring.column, 2)
  percent = game.oasis.aquifer.pool_percent()
  expect 0 < percent < 100 and core.pool_surface == 14 * meter + 30 * percent
}

test "the pool is drawn until it dries up" {
  pool = Layer.pool.tint().color()
  (place, has_pool) = each((Oasis.new(), true), (helpers.drained_oasis(), false))
  expect helpers.cells(drawn(place, 20)).any(row => row.any(cell => cell.style.color == pool))
    == has_pool
}

test "salt piles up beside palms that are watered sparingly" {
  var game = Village.new(1)
  pass_years(edit game, 12)
  expect game.oasis.soil(Plot { column: 12, row: 6 }).salt_damage() == 44
  expect picture(game.oasis).count("Ψ▄") == 2
  expect picture(Village.new(1).oasis).count("Ψ▁") == 0
}

test "a cell shows the top of the water to an eighth, with the hollow above it" {
  core = Core { ground: 30_000, first_level: 25_000, level: 20_750, pool_surface: 0 }
  expect cell(core, 18_000, 2000) == ("█", paint.water.on(paint.water))
  expect cell(core, 20_000, 2000) == ("▃", paint.water.on(paint.hollow))
  expect cell(core, 22_000, 2000) == ("░", paint.hollow.on(paint.hollow))
  expect cell(core, 24_000, 2000) == ("▄", paint.hollow.on(paint.silt))
}

test "grains fill the part of a cell that's brackish, to a quarter" {
  core = Core { ground: 30_000, first_level: 25_000, level: 20_750, pool_surface: 0 }
  expect cell(core, 11_000, 2000) == ("⣿", paint.chalk.on(paint.brine))
  expect cell(core, 11_500, 2000) == ("⣶", paint.chalk.on(paint.brine))
  expect cell(core, 12_000, 2000) == ("⣤", paint.chalk.on(paint.water))
  expect cell(Core { ..core, level: 10_500 }, 10_000, 2000) == ("⣀", paint.chalk.on(paint.hollow))
}

fn look(core: Core, base: Int, height: Int, palette: ColorSupport) -> Run {
  (glyph, style) = cell(core, base, height)
  var frame = Frame.new((2, 1))
  frame.put(0, 0, "{glyph}|", style)
  helpers.cells_seen(frame, palette)[0][0]
}

test "on any terminal, no cell of brackish water looks like one without any, however full it is" {
  palette = each(ColorSupport.all)
  var salty = List<Run>(), sweet = List<Run>()
  for base in 11_000..=13_400 by 200 {
    for level in 11_000..=15_200 by 200 {
      for first_level in [level, 20_000] {
        water = (level - base).clamp(0, 1600)
        brackish = (13_000 - base).clamp(0, water)
        seen =
          look(Core { ground: 30_000, first_level, level, pool_surface: 0 }, base, 1600, palette)
        if brackish == 0 { sweet.push_unique(seen) }

        // A cell can't show three layers. So at the top of the water, it has the commoner kind.
        if 2 * brackish > water or (brackish > 0 and water == 1600) { salty.push_unique(seen) }
      }
    }
  }

  expect not salty.is_empty() and salty.filter(seen => sweet.has(seen)) == []
}

test "on any terminal, the legend shows each layer just as the cutaway does" {
  palette = each(ColorSupport.all)
  var frame = Frame.new((gutter + 2 * land.columns, 1))
  for run in legend() { frame.append(run.text, run.style) }

  core = Core { ground: 30_000, first_level: 25_000, level: 20_000, pool_surface: 0 }
  for (name, base) in [(" brackish", 11_000), (" fresh", 13_000), (" hollow", 20_000)] {
    column = frame.text().cut_text(name).0.char_count() - 1
    expect helpers.cells_seen(frame, palette)[0][column] == look(core, base, 2000, palette)
  }
}
