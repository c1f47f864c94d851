import ./helpers { hard_year }
import ./land { plot_count }

fn news(
  harvest: Size,
  arrivals: Int,
  groves_lost: Size,
  deepened: Size,
  passed_over: Size,
) -> Text {
  entry = Entry { ..hard_year, year: 39, harvest, arrivals, groves_lost }
  harvest_news(entry, Tally { deepened, passed_over })
}

test "a harvest's news has all that happened, and fits a line of 80 with its margin" {
  longest = news(100, -45, 100, 10, 0)
  expect longest
    == "Year 39 gave 100 baskets. 45 families left. 100 groves died. 10 wells deepened."
  expect longest.size < 80
}

test "news that's too long is worded more shortly" {
  expect news(54, 2, 0, 1, 2)
    == "Year 39 gave 54 baskets. 2 families came. 1 well deepened. 2 wells passed over."
  expect news(154, 2, 0, 1, 2)
    == "Year 39: 154 baskets. 2 families came. 1 well deepened. 2 wells passed over."
  expect news(54, -3, 4, 1, 2)
    == "Year 39: 54 baskets, -3 families, -4 groves, 1 deepened, 2 passed over."
}

test "whatever a year brings, its news fits and has every count, in order" {
  // No harvest is over 12 baskets a plot. At most half of 88 families leave, and two come.
  (harvest, arrivals) = (each(0, 1, 54, 154, 12 * plot_count), each(-44, -2, -1, 0, 1, 2))
  counts: List<Int> = [each(0, 1, 3, 40, 100), each(0, 1, 4, 41, 101), each(0, 1, 5, 42, 102)]

  // Each grove that dies, and each well, has a plot of its own.
  if counts.sum() > land.plots.count(plot => plot.terrain() is :gravel | :silt) { return }

  line = news(harvest, arrivals, counts[0], counts[1], counts[2])
  numbers = line.replace(",", "").replace(":", "").words().filter_map(word => word.to_int())
  expect line.char_count() < 80
  expect numbers.map(number => number.abs())
    == [39, harvest] + ([arrivals.abs()] + counts).filter(count => count > 0)
  expect line.ends_with(" passed over.") == (counts[2] > 0)
}
