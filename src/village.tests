fn Village.pass_years(edit self, years: Int) {
  for _ in 0..4 * years { @pass_season() }
}

test "the first harvest comes after autumn, and goes into the record" {
  var village = Village.new(1)
  for _ in 0..3 { village.pass_season() }
  expect village.season() == :autumn and village.record.is_empty() and village.store == 80

  village.pass_season()
  expect village.year() == 2 and village.season() == :winter
  expect village.record == [
    Entry {
      year: 1,
      weather: :usual,
      harvest: 48,
      pool_percent: 99,
      families: 11,
      arrivals: 1,
      groves_lost: 0,
      turns_pumped: 4 * 3 * 48,
      salt_in_fields: 4 * 3 * 48 * 2,
    },
  ]
  expect village.store == 80 - 8 + 48 + 19 - 60
}

test "orders are paid for from the store, down to the last basket" {
  var village = Village.new(1)
  for column in 1..=10 { expect village.order(Plot { column, row: 2 }, :plant) == 8 }
  expect village.store == 0 and village.oasis.groves().size == 14
  expect village.order(Plot { column: 11, row: 2 }, :plant) fails Refusal.too_dear
  expect village.order(Plot { column: 1, row: 2 }, :more) == 0
}

test "every grove can be given the same turns" {
  var village = Village.new(1)
  village.set_all_turns(5)
  expect village.oasis.groves().map(((_, palms)) => palms.turns) == [5, 5, 5, 5]
}

test "time stops at the end of the term" {
  var village = Village.new(1)
  village.pass_years(39)
  expect not village.is_over()
  village.pass_years(5)
  expect village.is_over() and village.record.size == 40
}

type Near = Int where 0 <= it < 5
type Step = give(Order, Near, Near) | all_turns(Turns) | wait

test "whatever is ordered, fields get whole turns, and only from wells in reach" (
  seed: Int,
  steps: List<Step>,
) {
  var village = Village.new(seed)
  for step in steps {
    match step {
      :give(order, east, south) => _ = village.order(
        Plot { column: 10 + east, row: 4 + south },
        order,
      ) catch _ {
        0
      }
      :all_turns(turns) => village.set_all_turns(turns)
      :wait => {
        before = village.oasis
        village.pass_season()
        for plot in land.plots {
          water = village.oasis.soil(plot).water_received - before.soil(plot).water_received
          allowed = if before.site(plot) is :grove(palms) { palms.turns } else { 0 }
          expect water % well.turn_water == 0 and water <= allowed * 12 * well.turn_water
          expect water == 0 or before.wells().any(((from, _)) => well.reaches(from, plot))
        }
      }
    }
  }
}
