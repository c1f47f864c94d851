import extra/tui { Frame }
import ./app { Lens }
import ./map { Scale }
import ./well { Share }

// The millimeters of water in a well. It's negative if the level is below the well's bottom.
type Depth = Int where -500 <= it <= 2000

test "the map marks just the wells that are counted as low or dry" (
  wells: List<(Plot, Depth, Share)>,
) {
  var place = Oasis.new()
  for (plot, depth, share) in wells {
    if plot.terrain() is :hills | :pool_bed { continue }
    place.set_site(plot, :well(Well { bottom: place.aquifer.level(plot) - depth, share }))
  }

  var frame = Frame.new((map.gutter + 2 * land.columns, land.rows))
  map.draw(edit frame, place, land.spring, each(Lens.all), Scale { width: 2, height: 1 })
  lines = frame.text().lines().map(line => line.char_list())
  var marked = 0
  for (plot, shaft) in place.wells() {
    mark = lines[plot.row][map.gutter + 2 * plot.column..][..2]
    expect mark == match place.aquifer.level(plot) - shaft.bottom {
      1000..=2000 => ['(', ')']
      32..=999 => ['(', '!']
      else => ['>', '<']
    }

    if mark != ['(', ')'] { marked += 1 }
  }

  expect warnings(place).join("")
    == if marked == 0 { "" } else { "! {marked.with_noun("well", "wells")} low or dry" }
}

// Reads "Water in it" off a well's facts. The game and its visits both show these.
fn reading(place: Oasis, plot: Plot, shaft: Well) -> Text {
  var session = ui.Session.new((width, 8))
  frame = session.render((edit provider) => with ui.View = edit provider {
    well_facts(place, plot, shaft)
  })

  frame.text().lines()[1].trim_prefix("Water in it").trim()
}

test "a well never reads more than it holds, and reads a meter or more just when it's sound" {
  (place, plot) = (Oasis.new(), village.first_well)
  level = place.aquifer.level(plot)
  for depth in -100..=2100 {
    shaft = Well { bottom: level - depth }
    shown = reading(place, plot, shaft)
    expect (shown == "dry") == (shaft.condition(level) == :dry)
    if shown == "dry" { continue }

    tenths = shown.trim_suffix(" m").replace(".", "").to_int() else panic("it isn't a figure")
    expect (tenths >= 10) == (shaft.condition(level) == :sound)
    expect 100 * tenths <= depth < 100 * (tenths + 1)
  }
}
