import ./helpers { hard_year }

fn entry(year: Size, harvest: Size, pool_percent: Size) -> Entry {
  Entry { ..hard_year, year, harvest, pool_percent }
}

fn chart(entries: [Entry], years: Int, coming: Size = 0) -> List<Text> {
  var frame = Frame.new((years + 2 * margin, 5))
  draw_chart(edit frame, entries, coming)
  frame.text().lines().map(text => Text(text.trim_end()))
}

test "harvests are bars, and the pool is a line across them" {
  entries = [entry(1, 25, 104), entry(2, 60, 66), entry(3, 100, 33), entry(4, 0, 0)]
  expect chart(entries, 6) == [
    "100 ● █   100%",
    "     ●█",
    "     █●",
    "  0 ███●  0%",
    "    1   5",
  ]
}

test "coming years have shaded bars and hollow dots, even with no harvest" {
  entries = [entry(1, 25, 104), entry(2, 60, 66), entry(3, 90, 33), entry(4, 0, 0)]
  expect chart(entries, 6, coming: 2) == [
    "100 ● ▅   100%",
    "     ●▒",
    "     █○",
    "  0 ██▒○  0%",
    "    1   5",
  ]
  expect chart(entries, 3, coming: 2)[3] == "  0 █▒○0%"
}

test "a narrow chart shows the latest years" {
  entries = List.filled_by(12, at => entry(at + 1, if at == 11 { 50 } else { 0 }, 0))
  expect chart(entries, 4)[0] == " 50    █100%" and chart(entries, 4)[4] == "     10"
}

test "a year's line has its numbers and its news" {
  expect entry_line(entry(7, 96, 81)).words().list().join(" ") == "7 dry 96 81% 12 1,500 20,000"
  expect entry_line(entry(7, 96, 104)).contains("104%")
  expect words.events(entry(7, 96, 81)) == "2 families left. 1 grove died."
}

test "a goal is ticked from exactly its number" {
  (families, mark) = each((27, "✗"), (28, "✓"))
  var session = ui.Session.new((40, 2))
  screen = session.render((edit provider) => with ui.View = edit provider {
    goal_line("Families", families, 28, "")
  })

  expect screen.text().starts_with("{mark} Families {families}, goal 28")
}
