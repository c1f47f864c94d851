// What a year's dates mean for the families of the village. Amounts are in baskets.

// What a family eats in a year.
pub const ration = 6

// What caravans pay in a year to water at the pool, if it's at its first size.
const full_tolls = 20

// One part in this many of the dates that are kept over a year goes bad.
const spoilage = 10

// In a hungry year the village still sets this much aside for its works. Otherwise one whose wells
// had failed could never pay to deepen them.
const works_reserve = 16

const max_arrivals = 2

pub data Reckoning { store: Size, families: Size }

pub fn tolls(pool_percent: Size) -> Size { full_tolls * pool_percent / 100 }

// Feeds the families from the year's `income` and the store, and says who's there afterward.
pub fn reckon(store: Size, families: Size, income: Size) -> Reckoning {
  // Dates don't come from nowhere.
  claim result.store <= max(store + income - families * ration, min(store + income, works_reserve))

  // A village that loses families has something left to mend matters with.
  claim if result.families < families { result.store >= min(income, works_reserve) }

  // Nobody leaves while the year's income feeds everyone.
  claim if income >= families * ration { result.families >= families }

  // Nobody settles unless it would have fed them too.
  claim if result.families > families { result.families * ration <= income }

  // Two come at most, and at most half leave, rounded up.
  claim families / 2 <= result.families <= families + 2

  // While there's enough, a tenth of the store goes bad, each family eats 6, and the rest is kept.
  claim if store - store / 10 + income >= 6 * families {
    result.store == store - store / 10 + income - 6 * families and result.families >= families
  } else {
    result.families < families
  }

  food = store - store / spoilage + income
  need = families * ration
  if food < need {
    reserve = min(food, works_reserve)

    // Half of the hungry families hold on for another year.
    hungry = families - (food - reserve) / ration
    return Reckoning { store: reserve, families: families - hungry.ceil_div(2) }
  }

  left = food - need
  room = if left >= need / 2 { max(income - need, 0) / ration } else { 0 }
  Reckoning { store: left, families: families + min(room, max_arrivals) }
}

test "families settle when there's food to spare, and half a year's in the store" {
  expect reckon(30, 10, 66) == Reckoning { store: 33, families: 11 }
  expect reckon(30, 10, 200) == Reckoning { store: 167, families: 12 }
  expect reckon(30, 10, 65) == Reckoning { store: 32, families: 10 }
  expect reckon(0, 10, 80) == Reckoning { store: 20, families: 10 }
  expect reckon(0, 10, 89) == Reckoning { store: 29, families: 10 }
  expect reckon(0, 10, 90) == Reckoning { store: 30, families: 12 }
}

test "the store covers a bad year, and after that families leave" {
  expect reckon(50, 10, 15) == Reckoning { store: 0, families: 10 }
  expect reckon(0, 10, 59) == Reckoning { store: 16, families: 8 }
  expect reckon(0, 10, 40) == Reckoning { store: 16, families: 7 }
  expect reckon(0, 10, 9) == Reckoning { store: 9, families: 5 }
  expect reckon(0, 1, 0) == Reckoning { store: 0, families: 0 }
}

test "caravans pay by the size of the pool" {
  expect tolls(100) == 20 and tolls(50) == 10 and tolls(0) == 0 and tolls(110) == 22
}
