import ./village { Village }
import ./well { Well }

fn picture(place: Oasis) -> Text {
  var frame = Frame.new((gutter + 2 * land.columns, 9))
  draw(edit frame, place, village.first_well.row, 2)
  frame.text()
}

test "a new village has a well and palms, but no hollow" {
  text = picture(Village.new(1).oasis)
  expect text.count("╥") == 1 and text.count("╨") == 1 and text.count("Ψ") == 2
  expect not text.contains("░")
}

test "a well that's dug to the bedrock is shown to its bottom" {
  var place = Oasis.new()
  place.set_site(village.first_well, :well(Well { bottom: 0 }))
  expect picture(place).lines()[8].starts_with(" 0") and picture(place).lines()[8].contains("╨")
}

test "salt piles up beside palms that are watered sparingly" {
  var game = Village.new(1)
  for _ in 0..4 * 12 { game.pass_season() }
  expect game.oasis.soil(Plot { column: 12, row: 6 }).salt_damage() == 44
  expect picture(game.oasis).count("Ψ▄") == 2
  expect picture(Village.new(1).oasis).count("Ψ▁") == 0
}

test "a cell shows the top of the water to an eighth, with the hollow above it" {
  core = Core { ground: 30_000, first_level: 25_000, level: 20_750, pool_surface: 0 }
  expect cell(core, 18_000, 2000) == ("█", paint.water.on(paint.water))
  expect cell(core, 20_000, 2000) == ("▃", paint.water.on(paint.hollow))
  expect cell(core, 22_000, 2000) == ("░", paint.hollow.on(paint.hollow))
  expect cell(core, 24_000, 2000) == ("▄", paint.hollow.on(paint.silt))
  expect cell(core, 12_000, 2000) == ("▄", paint.brine.on(paint.water))
}
