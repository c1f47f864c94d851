import ./helpers { crowded_village, deepened, neighbors }
import ./land { Plot }

test "wells are deepened from north to south and then west to east, while the store can pay" {
  var game = crowded_village()
  expect game.oasis.low_or_dry_wells().size == 4 and game.store == 29

  paid_for = each(0..=3)
  for column in paid_for..3 { _ = game.order(Plot { column: 1 + column, row: 1 }, :plant) }
  before = game
  deepen_other_wells(edit game)
  expect deepened(before, game) == neighbors[..paid_for] and game.store == 5
}

test "a well with no share isn't deepened, but one with the smallest share is" {
  (cuts, first) = each((12, 1), (11, 0))
  var game = crowded_village()
  for _ in 0..cuts { _ = game.order(neighbors[0], :less) }
  before = game
  deepen_other_wells(edit game)
  expect deepened(before, game) == neighbors[first..first + 3]
}

test "standing orders go in that order too, however they were given, and pass other wells by" {
  (first, end) = each((0, 3), (1, 4), (3, 4), (4, 4))
  var game = crowded_village()
  for plot in neighbors[first..].reversed() { _ = game.order(plot, :keep_deep) }
  before = game
  expect keep_wells_deep(edit game) == Tally { deepened: end - first, passed_over: 4 - end }
  expect deepened(before, game) == neighbors[first..end]
}

test "a well with no share isn't counted as passed over, though the store is empty" {
  var game = crowded_village()
  for column in 1..=3 { _ = game.order(Plot { column, row: 1 }, :plant) }
  for plot in neighbors { _ = game.order(plot, :keep_deep) }
  for _ in 0..12 { _ = game.order(neighbors[0], :less) }
  expect keep_wells_deep(edit game) == Tally { passed_over: 3 }
}
